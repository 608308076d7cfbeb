import ./helpers { catalog_of, lines_of }

// For each line of the log, the source lines of its best candidates.
fn chosen(source: Str, log: [Str]) -> List<List<Int>> {
  catalog = catalog_of(source)
  lines = lines_of(log)
  explain(catalog, lines).map(finding => finding.best.map(each => each.found.site.statement.line))
}

test "the statement with the most fixed wording wins" {
  source = """
    log.info("Payment %s", state)
    log.info("Payment %s was declined", id)
    """
  expect chosen(source, ["Payment 7 was declined", "Payment 7", "Other", ""]) == [[2], [1], [], []]
}

test "equally good candidates are all chosen" {
  source = """
    def wire(): log.info("Sent %s", id)
    def card(): log.info("Lost %s", id)
    def check(): log.info(f"Sent \{number}")
    """
  expect chosen(source, ["Sent 7"]) == [[1, 3]]
}
