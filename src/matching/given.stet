// Matches a line that fits --format or --json, whose message is known.
part of matching

// The statement fits the record's message, and isn't of another level.
spec fn fits_record(statement: Statement, record: Record) -> Bool {
  fits(statement.template, record.message)
    and (statement.level is none or record.level is none or statement.level == record.level)
}

// A print may have written all of a line that only looks like a logger's.
spec fn prints_whole(statement: Statement, line: [u8], record: Record) -> Bool {
  statement.is_print and record.origin is :in_line(_) and fits(statement.template, line)
}

fn record_match(site: Site, line: [u8], record: Record) -> Match? {
  from site, line, record
  claim (result is not none)
    == (fits_record(site.statement, record) or prints_whole(site.statement, line, record))
  claim if result is some(found) {
    found.site == site
      and found.message
        == if fits_record(site.statement, record) { record.message[..] } else { line }
  }

  reading = Reading { start: 0, logger: record.logger, level: record.level }
  if is_plausible(site.statement, reading)
      and Match.of(site, record.message, reading) is some(found) {
    return found
  }

  if not site.statement.is_print { return none }
  :in_line(header_size) = record.origin else return none
  Match.of(site, line, Reading { start: 0, overlap: header_size })
}

// Returns, in order, the positions of the sites that may fit the record's message or its line.
fn record_positions(catalog: Catalog, line: [u8], record: Record) -> List<Size> {
  claim every position, site in catalog.sites {
    if is_searchable(site.statement.template)
        and (fits_record(site.statement, record) or prints_whole(site.statement, line, record)) {
      result.has(position)
    }
  }

  // The message is looked up by itself, since a field may run into its first or last word.
  var positions = catalog.index.lookup(record.message)
  if record.origin is :in_line(_) { positions.append(catalog.index.lookup(line)) }
  positions.sort()
  positions.dedup()
  positions
}
