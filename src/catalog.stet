// All of an application's logging statements, and the search for those that fit a message.
import ./extractor { Function, Logger, Module, Statement }
import ./flow { Order }
import ./header { Reading }
import ./index { Index }
import ./level { Level }
import ./template { Recovered, reproduces }

pub data SourceFile { name: Text, module: Module }

// A function's position in the catalog, and a statement's in that function.
pub data Place { function: Size, statement: Size }

// A statement, and where it is.
pub data Site { file: Text, place: Place, logger: Text?, statement: Statement }

pub type Catalog {
  functions: List<Function>,
  sites: List<Site>,
  index: Index,
  loggers: Set<List<u8>>,
}

// A statement whose template fits a message.
pub type Match {
  pub readonly site: read Site,
  pub readonly message: [u8],
  pub readonly recovered: Recovered,
  pub readonly is_logger_named: Bool,  // The line's header names the statement's logger.
}
  // Putting the recovered values into the template reproduces the message exactly.
  claim reproduces(@site.statement.template, @recovered.values, @message)

fn Match.of(site: Site, line: [u8], reading: Reading) -> Match? {
  from site, line

  message = line[reading.start..]
  recovered = try site.statement.template.recover(message)
  is_logger_named = site.logger is some(own)
    and reading.logger is some(named)
    and (is_tail(own, named) or is_tail(named, own))
  Match { site, message, recovered, is_logger_named }
}

// The folder that was given may be above or below the one that Python imports from, so a module's
// name may have more leading parts than the log shows, or fewer.
fn is_tail(part: [u8], name: [u8]) -> Bool {
  name.strip_suffix(part) is some(head) and (head.is_empty() or head.ends_with("."))
}

fn logger_name(file: Str, logger: Logger) -> Text? {
  match logger {
    :unknown => none
    :named(name) => name
    :of_module if file == "__init__.py" => none
    :of_module => file.trim_suffix(".py").trim_suffix("/__init__").replace("/", ".")
  }
}

// The words that a logger's name may end in. A package's name is one, for `getLogger(__package__)`.
fn logger_words(files: [SourceFile]) -> Set<List<u8>> {
  var words = Set<List<u8>>()
  words.add("root".bytes)
  words.add("__main__".bytes)
  for file in files {
    if file.name.cut_last('/') is (folders, some(_)) {
      for folder in folders.split('/') {
        if not folder.is_empty() { words.add(folder.bytes) }
      }
    }

    for logger in file.module.loggers {
      if logger_name(file.name, logger) is some(name) { words.add(header.last_part(name)) }
    }
  }

  words
}

pub fn Catalog.new(files: [SourceFile]) -> Catalog {
  var functions = List<Function>(), sites = List<Site>()
  for file in files {
    for function in file.module.functions {
      for position, statement in function.statements {
        place = Place { function: functions.size, statement: position }
        logger = logger_name(file.name, statement.logger)
        sites.push(Site { file: file.name, place, logger, statement })
      }

      functions.push(function)
    }
  }

  loggers = logger_words(files)
  Catalog { index: Index(sites.map(site => site.statement.template)), functions, sites, loggers }
}

fn is_plausible(statement: Statement, reading: Reading) -> Bool {
  if reading.overlaps_header and not statement.template.lead.bytes.any(index.is_word_byte) {
    return false
  }

  statement.level is none or reading.level is none or statement.level == reading.level
}

fn first_match(site: Site, line: [u8], readings: [Reading]) -> Match? {
  from site, line

  for reading in readings {
    if not is_plausible(site.statement, reading) { continue }
    if Match.of(site, line, reading) is some(found) { return found }
  }

  none
}

// Returns every statement that could have written the line, in the order of their places.
pub fn Catalog.matches(self, line: [u8]) -> List<Match> {
  readings = header.readings(line, @loggers)
  @index.lookup(line).filter_map(position => first_match(@sites[position], line, readings))
}

// Says how each statement of the same function can follow the one at this place, in a log that
// shows nothing below the `quietest` level.
pub fn Catalog.orders_after(self, place: Place, quietest: Level) -> List<Order> {
  function = @functions[place.function]
  is_silent = function.statements.map(statement => {
    is_off = statement.level is some(level) and Int(level) < Int(quietest)
    is_off or not index.is_searchable(statement.template)
  })

  flow.orders_after(function.steps, place.statement, is_silent)
}
