// Finds the statements that could have written a line. There are two ways to do it, since the
// line's header is either guessed, or read by a format that was given.
part matching/given, matching/guessed

import ./catalog { Catalog, Site }
import ./entry { Entry, Record }
import ./extractor { Statement }
import ./header { Reading }
import ./index { is_searchable }
import ./loggers { Naming }
import ./template { Recovered, Template, fits, reproduces }
import ./wording { is_word_byte }

// A statement whose template fits a message.
pub type Match {
  pub readonly site: read Site,
  pub readonly message: [u8],
  pub readonly recovered: Recovered,
  pub readonly naming: Naming,
  pub readonly is_level_named: Bool,           // The line's header names the statement's level.
  pub readonly has_header_in_value: Bool,      // Only a call with no level can.
  pub readonly has_other_start: Bool = false,  // It also fits under a less likely reading.
}
  // Putting the recovered values into the template reproduces the message exactly.
  claim reproduces(@site.statement.template, @recovered.values, @message)
  claim if @site.statement.logger is :named(_) { @naming is :named | :other }

fn Match.of(site: Site, line: [u8], reading: Reading) -> Match? {
  from site, line
  claim (result is not none) == fits(site.statement.template, line[reading.start..])
  claim if result is some(found) {
    found.site == site and found.message == line[reading.start..]
  }

  // A name that the source spells out is named by that whole name, and no other.
  claim if result is some(found) and site.statement.logger is :named(own) {
    (found.naming is :named) == (reading.logger is some(named) and named == own.bytes)
  }

  message = line[reading.start..]
  recovered = try site.statement.template.recover(message)
  has_header_in_value = swallows_header(site.statement.template, reading)
  is_level_named = reading.level is not none and reading.level == site.statement.level
  naming = site.statement.logger.naming(site.module_path, reading.logger)
  Match { site, message, recovered, naming, is_level_named, has_header_in_value }
}

// The first blank would hold some of the header. A template that begins with a word is taken to
// spell the header out.
fn swallows_header(template: Template, reading: Reading) -> Bool {
  template.lead.size < reading.overlap and not template.lead.bytes.any(is_word_byte)
}

fn is_plausible(statement: Statement, reading: Reading) -> Bool {
  if statement.level is none { return true }  // A print may have written the header too.
  if swallows_header(statement.template, reading) { return false }

  reading.level is none or statement.level == reading.level
}

pub spec fn could_write_entry(catalog: Catalog, statement: Statement, entry: Entry) -> Bool {
  match entry.content {
    :unknown => any reading in header.readings(entry.line, catalog.logger_endings) {
      could_write(statement, entry.line, reading)
    }
    :misfit => fits(statement.template, entry.line)
    :record(record) => fits_record(statement, record) or prints_whole(statement, entry.line, record)
  }
}

// Returns every statement that could have written the entry, in the order of their places.
pub fn entry_matches(catalog: Catalog, entry: Entry) -> List<Match> {
  claim every site in catalog.sites {
    if is_searchable(site.statement.template)
        and could_write_entry(catalog, site.statement, entry) {
      any found in result { found.site == site }
    }
  }

  claim every found in result {
    catalog.sites.has(found.site) and could_write_entry(catalog, found.site.statement, entry)
  }

  claim every found in result { entry.has_message(found.message) }

  match entry.content {
    :unknown => guessed_matches(catalog, entry.line)
    :misfit => catalog.index.lookup(entry.line)
      .filter_map(position => Match.of(catalog.sites[position], entry.line, Reading { start: 0 }))
    :record(record) => record_positions(catalog, entry.line, record)
      .filter_map(position => record_match(catalog.sites[position], entry.line, record))
  }
}
