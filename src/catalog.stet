// All of an application's logging statements, and the search for those that fit a message.
import ./extractor { Function, Module, Statement }
import ./flow { Order }
import ./header { Reading }
import ./index { Index }
import ./level { Level }
import ./template { Recovered, reproduces }

pub data SourceFile { name: Text, module: Module }

// A function's position in the catalog, and a statement's in that function.
pub data Place { function: Size, statement: Size }

// A statement, and where it is.
pub data Site { file: Text, place: Place, statement: Statement }

pub type Catalog { functions: List<Function>, sites: List<Site>, index: Index }

// A statement whose template fits a message.
pub type Match {
  pub readonly site: read Site,
  pub readonly message: [u8],
  pub readonly recovered: Recovered,
}
  // Putting the recovered values into the template reproduces the message exactly.
  claim reproduces(@site.statement.template, @recovered.values, @message)

fn Match.of(site: Site, message: [u8]) -> Match? {
  Match { site, message, recovered: try site.statement.template.recover(message) }
}

pub fn Catalog.new(files: [SourceFile]) -> Catalog {
  var functions = List<Function>(), sites = List<Site>()
  for file in files {
    for function in file.module.functions {
      for position, statement in function.statements {
        place = Place { function: functions.size, statement: position }
        sites.push(Site { file: file.name, place, statement })
      }

      functions.push(function)
    }
  }

  Catalog { index: Index(sites.map(site => site.statement.template)), functions, sites }
}

fn is_plausible(statement: Statement, reading: Reading) -> Bool {
  if reading.overlaps_header and not statement.template.lead.bytes.any(index.is_word_byte) {
    return false
  }

  statement.level is none or reading.level is none or statement.level == reading.level
}

fn first_match(site: Site, line: [u8], readings: [Reading]) -> Match? {
  from site, line

  for reading in readings {
    if not is_plausible(site.statement, reading) { continue }
    if Match.of(site, line[reading.start..]) is some(found) { return found }
  }

  none
}

// Returns every statement that could have written the line, in the order of their places.
pub fn Catalog.matches(self, line: [u8]) -> List<Match> {
  readings = header.readings(line)
  @index.lookup(line).filter_map(position => first_match(@sites[position], line, readings))
}

// Says how each statement of the same function can follow the one at this place, in a log that
// shows nothing below the `quietest` level.
pub fn Catalog.orders_after(self, place: Place, quietest: Level) -> List<Order> {
  function = @functions[place.function]
  is_silent = function.statements.map(statement => {
    is_off = statement.level is some(level) and Int(level) < Int(quietest)
    is_off or not index.is_searchable(statement.template)
  })

  flow.orders_after(function.steps, place.statement, is_silent)
}
