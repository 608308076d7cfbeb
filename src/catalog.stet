// All of an application's logging statements, and the search for those that fit a message.
import ./entry { Entry, Record }
import ./extractor { Function, Module, Statement }
import ./flow { Folded, Order }
import ./header { Reading }
import ./index { Index, is_searchable }
import ./level { Level }
import ./loggers { Endings, Naming }
import ./template { Recovered, Template, fits, reproduces }
import ./wording { is_word_byte }

pub data SourceFile { name: Text, module: Module }

// A function's position in the catalog, and a statement's in that function.
pub data Place { function: Size, statement: Size }

// A statement, and where it is. `module_path` stands for its file's `__name__`.
pub data Site { file: Text, module_path: Text?, place: Place, statement: Statement }

// What logging calls `module`, which is the file's name without its folder or its extension.
pub fn Site.is_in_module(self, module: [u8]) -> Bool {
  (folder, name) = @file.cut_last('/')
  (name else folder).cut_last('.').0.bytes == module
}

// What logging calls `funcName`, which leaves out the classes and functions around it.
pub fn Site.is_in_function(self, function: [u8]) -> Bool {
  (outer, name) = @statement.function.cut_last('.')
  (name else outer).bytes == function
}

pub type Catalog {
  functions: List<Function>,
  pub readonly sites: List<Site>,
  index: Index,
  pub readonly logger_endings: Endings,
}
  claim @index.templates == @sites.map(site => site.statement.template)

// A statement whose template fits a message.
pub type Match {
  pub readonly site: read Site,
  pub readonly message: [u8],
  pub readonly recovered: Recovered,
  pub readonly naming: Naming,
  pub readonly is_level_named: Bool,           // The line's header names the statement's level.
  pub readonly has_header_in_value: Bool,      // Only a call with no level can.
  pub readonly has_other_start: Bool = false,  // It also fits under a less likely reading.
}
  // Putting the recovered values into the template reproduces the message exactly.
  claim reproduces(@site.statement.template, @recovered.values, @message)
  claim if @site.statement.logger is :named(_) { @naming is :named | :other }

fn Match.of(site: Site, line: [u8], reading: Reading) -> Match? {
  from site, line
  claim (result is not none) == fits(site.statement.template, line[reading.start..])
  claim if result is some(found) {
    found.site == site and found.message == line[reading.start..]
  }

  // A name that the source spells out is named by that whole name, and no other.
  claim if result is some(found) and site.statement.logger is :named(own) {
    (found.naming is :named) == (reading.logger is some(named) and named == own.bytes)
  }

  message = line[reading.start..]
  recovered = try site.statement.template.recover(message)
  has_header_in_value = swallows_header(site.statement.template, reading)
  is_level_named = reading.level is not none and reading.level == site.statement.level
  naming = site.statement.logger.naming(site.module_path, reading.logger)
  Match { site, message, recovered, naming, is_level_named, has_header_in_value }
}

pub spec fn has_site(sites: [Site], file: Text, statement: Statement) -> Bool {
  any site in sites { site.file == file and site.statement == statement }
}

spec fn is_in_its_file(site: Site, files: [SourceFile]) -> Bool {
  any file in files {
    file.name == site.file
      and any function in file.module.functions { function.statements.has(site.statement) }
  }
}

pub fn Catalog.new(files: [SourceFile]) -> Catalog {
  // Every statement that was extracted is searched, and under the name of its own file.
  claim every file in files {
    every function in file.module.functions {
      every statement in function.statements { has_site(result.sites, file.name, statement) }
    }
  }

  claim every site in result.sites { is_in_its_file(site, files) }

  var functions = List<Function>(), sites = List<Site>(), logger_endings = Endings()
  for file in files {
    logger_endings.add_file(file.name, file.module.loggers)
    module_path = loggers.module_path(file.name)
    for function in file.module.functions {
      for position, statement in function.statements {
        place = Place { function: functions.size, statement: position }
        sites.push(Site { file: file.name, module_path, place, statement })
      }

      functions.push(function)
    }
  }

  index = Index(sites.map(site => site.statement.template))
  Catalog { functions, sites, index, logger_endings }
}

// The first blank would hold some of the header. A template that begins with a word is taken to
// spell the header out.
fn swallows_header(template: Template, reading: Reading) -> Bool {
  template.lead.size < reading.overlap and not template.lead.bytes.any(is_word_byte)
}

// The statement could have written the line, if that's read in this way.
pub spec fn could_write(statement: Statement, line: [u8], reading: Reading) -> Bool {
  if statement.level is some(own) and reading.level is some(named) and own != named { return false }

  0 <= reading.start <= line.size
    and fits(statement.template, line[reading.start..])
    and (statement.level is none or not swallows_header(statement.template, reading))
}

fn is_plausible(statement: Statement, reading: Reading) -> Bool {
  if statement.level is none { return true }  // A print may have written the header too.
  if swallows_header(statement.template, reading) { return false }

  reading.level is none or statement.level == reading.level
}

fn first_match(site: Site, line: [u8], readings: [Reading]) -> Match? {
  from site, line
  claim (result is not none)
    == any reading in readings { could_write(site.statement, line, reading) }
  claim if result is some(found) {
    found.site == site and any reading in readings {
      could_write(site.statement, line, reading) and found.message == line[reading.start..]
    }
  }

  for at, reading in readings {
    if not is_plausible(site.statement, reading) { continue }
    found = Match.of(site, line, reading) else continue
    has_other_start = readings[at + 1..].any(other => {
      is_plausible(site.statement, other) and Match.of(site, line, other) is not none
    })

    return Match { ..found, has_other_start }
  }

  none
}

// Returns every statement that could have written a line whose header has to be guessed, in the
// order of their places.
pub fn Catalog.matches(self, line: [u8]) -> List<Match> {
  claim every site in @sites {
    every reading in header.readings(line, @logger_endings) {
      if is_searchable(site.statement.template) and could_write(site.statement, line, reading) {
        any found in result { found.site == site }
      }
    }
  }

  // Nothing else is returned, and each message is the end of this line.
  claim every found in result {
    @sites.has(found.site) and any reading in header.readings(line, @logger_endings) {
      could_write(found.site.statement, line, reading) and found.message == line[reading.start..]
    }
  }

  claim every found in result { line.ends_with(found.message) }

  // No wrong guess at a header can hide a statement that has a word before any blank, and fits the
  // whole line.
  claim every site in @sites {
    if site.statement.template.lead.bytes.any(is_word_byte)
        and fits(site.statement.template, line) {
      any found in result { found.site == site }
    }
  }

  // Nor can one hide a call with no level, such as a print, which may write all of a line itself.
  claim every site in @sites {
    if site.statement.level is none
        and is_searchable(site.statement.template)
        and fits(site.statement.template, line) {
      any found in result { found.site == site }
    }
  }

  readings = header.readings(line, @logger_endings)
  @index.lookup(line).filter_map(position => first_match(@sites[position], line, readings))
}

// The statement fits the record's message, and isn't of another level.
spec fn fits_record(statement: Statement, record: Record) -> Bool {
  fits(statement.template, record.message)
    and (statement.level is none or record.level is none or statement.level == record.level)
}

// A print may have written all of a line that only looks like a logger's.
spec fn prints_whole(statement: Statement, line: [u8], record: Record) -> Bool {
  statement.is_print and record.header_size is not none and fits(statement.template, line)
}

fn record_match(site: Site, line: [u8], record: Record) -> Match? {
  from site, line, record
  claim (result is not none)
    == (fits_record(site.statement, record) or prints_whole(site.statement, line, record))
  claim if result is some(found) {
    found.site == site
      and found.message
        == if fits_record(site.statement, record) { record.message[..] } else { line }
  }

  reading = Reading { start: 0, logger: record.logger, level: record.level }
  if is_plausible(site.statement, reading)
      and Match.of(site, record.message, reading) is some(found) {
    return found
  }

  if not site.statement.is_print { return none }
  Match.of(site, line, Reading { start: 0, overlap: try record.header_size })
}

// Returns, in order, the positions of the sites that may fit the record's message or its line.
fn Catalog.record_positions(self, line: [u8], record: Record) -> List<Size> {
  claim every position, site in @sites {
    if is_searchable(site.statement.template)
        and (fits_record(site.statement, record) or prints_whole(site.statement, line, record)) {
      result.has(position)
    }
  }

  // The message is looked up by itself, since a field may run into its first or last word.
  var positions = @index.lookup(record.message)
  if record.header_size is not none { positions.append(@index.lookup(line)) }
  positions.sort()
  positions.dedup()
  positions
}

pub spec fn Catalog.could_write_entry(self, statement: Statement, entry: Entry) -> Bool {
  match entry.content {
    :unknown => any reading in header.readings(entry.line, @logger_endings) {
      could_write(statement, entry.line, reading)
    }
    :misfit => fits(statement.template, entry.line)
    :record(record) => fits_record(statement, record) or prints_whole(statement, entry.line, record)
  }
}

// Returns every statement that could have written the entry, in the order of their places.
pub fn Catalog.entry_matches(self, entry: Entry) -> List<Match> {
  claim every site in @sites {
    if is_searchable(site.statement.template) and @could_write_entry(site.statement, entry) {
      any found in result { found.site == site }
    }
  }

  claim every found in result {
    @sites.has(found.site) and @could_write_entry(found.site.statement, entry)
  }

  claim every found in result { entry.has_message(found.message) }

  match entry.content {
    :unknown => @matches(entry.line)
    :misfit => @index.lookup(entry.line)
      .filter_map(position => Match.of(@sites[position], entry.line, Reading { start: 0 }))
    :record(record) => @record_positions(entry.line, record)
      .filter_map(position => record_match(@sites[position], entry.line, record))
  }
}

// Says how each statement of the same function can follow the one at this place, in a log that
// shows nothing below the `quietest` level.
pub fn Catalog.orders_after(self, place: Place, quietest: Level, folded: Folded) -> List<Order> {
  function = @functions[place.function]
  is_silent = function.statements.map(statement => {
    is_off = statement.level is some(level) and Int(level) < Int(quietest)
    is_off or not is_searchable(statement.template)
  })

  flow.orders_after(function.steps, place.statement, is_silent, folded)
}
