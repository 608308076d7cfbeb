// Words what was found for the operator. Each line of the log starts at the margin, and all that's
// said about it is indented, or in a brief report is on the same row.
import io
import ./catalog { Site }
import ./entry { Content }
import ./escaping { escaped, escaped_with_names, is_printable, quoted, unquoted }
import ./matching { Match }
import ./ranking { Candidate, Finding }
import ./template { with_values }
import ./wording { is_vague }

// The text is whole rows, and none starts at the margin, where it would pass for a line of the log.
spec fn is_indented(text: [u8]) -> Bool {
  text.is_empty()
    or (text[0] == ' ' and text.last() == '\n' and every at in 1..text.size {
      if text[at - 1] == '\n' { text[at] == ' ' }
    })
}

fn location(site: Site) -> Text {
  claim is_printable(result.bytes)

  escaped_with_names("{site.file}:{site.statement.line} in {site.statement.function}")
}

data ShownValue { name: Text, text: Text }

// A match's template and values, as they're printed.
data ShownMatch { template: Text, values: List<ShownValue> }

// The message that a reader gets by taking off the quotes, and putting the values into the
// template.
spec fn ShownMatch.message(self) -> List<u8>? {
  if @values.any(value => unquoted(value.text.bytes) is none) { return none }
  with_values(
    try unquoted(@template.bytes),
    @values.map(value => unquoted(value.text.bytes) else []),
  )
}

spec fn ShownMatch.rows(self) -> [u8] {
  "      template  {@template}\n".bytes
    + @values.flat_map(value => "      value     {value.name} = {value.text}\n".bytes)
}

fn ShownMatch.of(found: Match) -> ShownMatch {
  // Putting the values that are shown into the template that's shown gives the message exactly.
  claim result.message() == found.message

  claim is_printable(result.template.bytes)
  claim every value in result.values {
    is_printable(value.name.bytes) and is_printable(value.text.bytes)
  }

  template = found.site.statement.template
  var values = List<ShownValue>()
  for at, blank in template.blanks {
    invariant values.size == at
    invariant every done, value in values {
      unquoted(value.text.bytes) == found.recovered.values[done]
        and is_printable(value.name.bytes)
        and is_printable(value.text.bytes)
    }

    values.push(ShownValue { name: escaped(blank.name), text: quoted(found.recovered.values[at]) })
  }

  prove values.map(value => unquoted(value.text.bytes) else []) == found.recovered.values
  ShownMatch { template: quoted(template.display()), values }
}

fn match_text(found: Match) -> Text {
  claim result.bytes == "    {location(found.site)}\n".bytes + ShownMatch.of(found).rows()
  claim is_indented(result.bytes)

  shown = ShownMatch.of(found)
  var text = "    {location(found.site)}\n      template  {shown.template}\n"
  spec start = text.bytes
  for at, value in shown.values {
    invariant text.bytes
      == start
        + shown.values[..at].flat_map(each => "      value     {each.name} = {each.text}\n".bytes)

    text.add("      value     {value.name} = {value.text}\n")
  }

  text
}

fn remarks_text(candidate: Candidate) -> Text {
  claim is_indented(result.bytes)

  found = candidate.found
  var text = ""
  if is_vague(found.site.statement.template) {
    text.add("      caution   the template has so few fixed words that it may fit by chance\n")
  }

  if found.has_other_start {
    text.add(
      "      caution   the message may begin elsewhere in the line, which would change its values\n"
    )
  }

  if found.recovered.is_ambiguous {
    text.add("      caution   the message can be split into values in more than one way\n")
  }

  for condition in found.site.statement.conditions {
    invariant is_indented(text.bytes)

    text.add("      when      {escaped(condition)}\n")
  }

  if not candidate.neighbors.is_empty() {
    numbers = candidate.neighbors.map(number => "line {number}").join(" and ")
    text.add("      order     fits with {numbers} of the log\n")
  }

  text
}

const max_others_shown = 3

// Names the best few of the statements that lost, since the ranking is only evidence.
fn others_text(finding: Finding) -> Text {
  claim is_indented(result.bytes)

  var seen = Set.of(finding.best.map(candidate => location(candidate.found.site)))
  var others = copy finding.others, places = List<Text>(), text = ""
  others.sort_with((a, b) => a.rank > b.rank)
  for other in others {
    invariant every each in places { is_printable(each.bytes) }

    place = location(other.found.site)
    if not seen.has(place) { places.push(place) }
    seen.add(place)
  }

  for place in places.first_items(max_others_shown) { text.add("    less likely: {place}\n") }
  if places.size > max_others_shown {
    text.add("    less likely: {places.size - max_others_shown} more\n")
  }

  text
}

// Says so if what was matched isn't the message that the format gives.
fn content_text(content: Content) -> Text {
  claim is_indented(result.bytes)

  match content {
    :misfit => "    doesn't fit the format\n"
    :record(record) if record.later_lines != :absent =>
      "    only the message's first line is matched\n"
    :record(_) | :unknown => ""
  }
}

// All that's said about a line's candidates.
fn notes_text(finding: Finding) -> Text {
  claim is_indented(result.bytes)

  // Equally good candidates are all shown, each with its location, its template and its values.
  claim every candidate in finding.best { result.bytes.contains(match_text(candidate.found).bytes) }
  claim if finding.best.is_empty() { result == "    no match\n" }

  if finding.best.is_empty() { return "    no match\n" }

  var text = ""
  if finding.best.size > 1 {
    text.add("    {finding.best.size} equally good candidates:\n")
  }

  for candidate in finding.best {
    add_rows(edit text, match_text(candidate.found))
    add_rows(edit text, remarks_text(candidate))
  }

  add_rows(edit text, others_text(finding))
  text
}

fn add_rows(edit text: Text, rows: Str) {
  claim if is_indented((old text).bytes) and is_indented(rows.bytes) { is_indented(text.bytes) }
  claim text.bytes.contains(rows.bytes)
  claim every part: Text {
    if (old text).bytes.contains(part.bytes) { text.bytes.contains(part.bytes) }
  }

  text.add(rows)
}

// The best candidates' locations, each with whether a template there may fit by chance.
fn best_places(finding: Finding) -> Map<Text, Bool> {
  claim every candidate in finding.best { result.has(location(candidate.found.site)) }
  claim every place, _ in result {
    any candidate in finding.best { location(candidate.found.site) == place }
  }

  claim every place, has_vague_template in result {
    has_vague_template == any candidate in finding.best {
      location(candidate.found.site) == place and is_vague(candidate.found.site.statement.template)
    }
  }

  var places = Map<Text, Bool>()
  for candidate in finding.best {
    site = candidate.found.site
    edit has_vague_template = places.get_or_insert(location(site), false)
    if is_vague(site.statement.template) { has_vague_template = true }
  }

  places
}

// A tie names every place, since any of them may be the true one.
fn places_text(places: Map<Text, Bool>) -> Text {
  claim if (every place, _ in places { is_printable(place.bytes) }) { is_printable(result.bytes) }
  claim every place, _ in places { result.bytes.contains(place.bytes) }

  var text = ""
  for place, has_vague_template in places {
    if not text.is_empty() { text.add(" or ") }
    text.add(place)
    if has_vague_template { text.add(" ?") }
  }

  text
}

// Where a line came from, in a brief report.
fn origin_text(finding: Finding) -> Text {
  claim is_printable(result.bytes)

  // Equally good candidates are all shown.
  claim every candidate in finding.best {
    result.bytes.contains(location(candidate.found.site).bytes)
  }

  claim if finding.best.is_empty() { result == "no match" }

  if finding.best.is_empty() { "no match" } else { places_text(best_places(finding)) }
}

// Prints each line with its number, and what was found for it.
pub fn print(findings: [Finding], is_brief: Bool) {
  claim if succeeds {
    io.printed() == range_list(0, findings.size)
      .flat_map(at => finding_text(at + 1, findings[at], is_brief).bytes)
  }

  io.with_stdout(
    add => for at, finding in findings { add(finding_text(at + 1, finding, is_brief)) }
  )
}

pub fn finding_text(line_number: Int, finding: Finding, is_brief: Bool) -> Text {
  claim result
    == if is_brief { brief_text(line_number, finding) } else { full_text(line_number, finding) }

  if is_brief { brief_text(line_number, finding) } else { full_text(line_number, finding) }
}

fn brief_text(line_number: Int, finding: Finding) -> Text {
  // It's one row, so nothing in a log or an application can pass for another line.
  claim result.bytes.cut('\n') is (row, some(rest))
    and row == "{line_number} | {origin_text(finding)} | {escaped(finding.entry.line)}".bytes
    and rest.is_empty()

  "{line_number} | {origin_text(finding)} | {escaped(finding.entry.line)}\n"
}

fn full_text(line_number: Int, finding: Finding) -> Text {
  // The first row is the line, and the rest are its notes.
  claim result.bytes.cut('\n') is (first, some(rest))
    and first == "{line_number} | {escaped(finding.entry.line)}".bytes
    and rest == content_text(finding.entry.content).bytes + notes_text(finding).bytes

  entry = finding.entry
  "{line_number} | {escaped(entry.line)}\n{content_text(entry.content)}{notes_text(finding)}"
}
