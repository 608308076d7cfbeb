// Works out the quietest level that a log surely shows. A quieter statement may be switched off, so
// its absence means nothing.
import ./level { Level }
import ./matching { Match }
import ./wording { is_vague }

// `log` has each line's matches. A traceback's line may happen to fit a quieter call, so this goes
// by the lines that name their levels, and only by their wording if there are none.
pub fn quietest_level(log: [List<Match>]) -> Level {
  shown = if log.any(line => names_level(line)) {
    log.filter_map(line => shown_by_header(line))
  } else {
    log.filter_map(line => shown_by_wording(line))
  }

  // The loudest level is never taken to be switched off, even if no line shows any.
  shown.min_by(level => Int(level)) else Level.critical
}

fn names_level(line: [Match]) -> Bool { line.any(found => found.is_level_named) }

fn shown_by_header(line: [Match]) -> Level? {
  if not names_level(line) { return none }
  surely_shown(line.map(found => found.site.statement.level))
}

// A template that may fit by chance is left out.
fn shown_by_wording(line: [Match]) -> Level? {
  var levels = List<Level?>()
  for found in line {
    statement = found.site.statement
    if not is_vague(statement.template) { levels.push(statement.level) }
  }

  surely_shown(levels)
}

// A line may have come from any of the calls that have these levels, so it only shows the loudest.
// If it may have come from a call with no level, such as a print, it shows none.
fn surely_shown(levels: [Level?]) -> Level? {
  var loudest = try (try levels.first())
  for each in levels {
    level = try each
    if Int(level) > Int(loudest) { loudest = level }
  }

  loudest
}
