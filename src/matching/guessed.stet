// Matches a line whose header has to be guessed, by trying each way to read it.
part of matching

// The statement could have written the line, if that's read in this way.
pub spec fn could_write(statement: Statement, line: [u8], reading: Reading) -> Bool {
  if statement.level is some(own) and reading.level is some(named) and own != named { return false }

  0 <= reading.start <= line.size
    and fits(statement.template, line[reading.start..])
    and (statement.level is none or not swallows_header(statement.template, reading))
}

fn first_match(site: Site, line: [u8], readings: [Reading]) -> Match? {
  from site, line
  claim (result is not none)
    == any reading in readings { could_write(site.statement, line, reading) }
  claim if result is some(found) {
    found.site == site and any reading in readings {
      could_write(site.statement, line, reading) and found.message == line[reading.start..]
    }
  }

  for at, reading in readings {
    if not is_plausible(site.statement, reading) { continue }
    found = Match.of(site, line, reading) else continue
    has_other_start = readings[at + 1..].any(other => {
      is_plausible(site.statement, other) and Match.of(site, line, other) is not none
    })

    return Match { ..found, has_other_start }
  }

  none
}

// Returns every statement that could have written a line whose header has to be guessed, in the
// order of their places.
pub fn guessed_matches(catalog: Catalog, line: [u8]) -> List<Match> {
  claim every site in catalog.sites {
    every reading in header.readings(line, catalog.logger_endings) {
      if is_searchable(site.statement.template) and could_write(site.statement, line, reading) {
        any found in result { found.site == site }
      }
    }
  }

  // Nothing else is returned, and each message is the end of this line.
  claim every found in result {
    catalog.sites.has(found.site) and any reading in header.readings(line, catalog.logger_endings) {
      could_write(found.site.statement, line, reading) and found.message == line[reading.start..]
    }
  }

  claim every found in result { line.ends_with(found.message) }

  // No wrong guess at a header can hide a statement that has a word before any blank, and fits the
  // whole line.
  claim every site in catalog.sites {
    if site.statement.template.lead.bytes.any(is_word_byte)
        and fits(site.statement.template, line) {
      any found in result { found.site == site }
    }
  }

  // Nor can one hide a call with no level, such as a print, which may write all of a line itself.
  claim every site in catalog.sites {
    if site.statement.level is none
        and is_searchable(site.statement.template)
        and fits(site.statement.template, line) {
      any found in result { found.site == site }
    }
  }

  readings = header.readings(line, catalog.logger_endings)
  catalog.index.lookup(line)
    .filter_map(position => first_match(catalog.sites[position], line, readings))
}
