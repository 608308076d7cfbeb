// Decides, for each line of a log, which of the statements that fit it are the best candidates.
import ./catalog { Catalog, Place, Site }
import ./entry { Content, Entry }
import ./extractor { Statement }
import ./header
import ./index { is_searchable }
import ./level
import ./loggers { narrowed_by_logger }
import ./matching { Match, could_write_entry, entry_matches }
import ./neighbors { Neighborhood, Support }
import ./quietest { quietest_level }
import ./wording { fixed_word_bytes, is_word_byte, wording_size }

// How good a candidate is. Greater is better, and an earlier field outweighs the later ones.
pub data Rank {
  is_close: Bool,
  spares_header: Bool,  // It fits without taking the line's header for a value.
  unbroken: Int,
  in_order: Int,
  credited_wording: Int,
}

pub Rank is Ordered

// `neighbors` has the numbers of the nearest lines that support it, if there was a choice to make.
pub data Candidate { found: Match, rank: Rank, neighbors: List<Int> }

// What's known about one line of the log.
pub type Finding {
  pub readonly entry: read Entry,
  pub readonly best: List<Candidate>,
  pub readonly others: List<Candidate>,
}
  // A candidate is only passed over for one that's strictly better.
  claim @others.is_empty() or not @best.is_empty()
  claim every shown in @best {
    every other in @others { other.rank < shown.rank }
  }
  claim every shown in @best { shown.rank == @best[0].rank }
  // Each candidate's values reproduce this line's message.
  claim every candidate in @best + @others { @entry.has_message(candidate.found.message) }

// The statement is among the best, or else it lost to them by its rank.
pub spec fn Finding.has_candidate(self, site: Site) -> Bool {
  any candidate in @best + @others { candidate.found.site == site }
}

// The candidates are these matches, and no others.
spec fn Finding.weighs(self, matches: [Match]) -> Bool {
  candidates = @best + @others
  (every found in matches {
    any candidate in candidates { candidate.found == found }
  }) and every candidate in candidates { matches.has(candidate.found) }
}

spec fn Finding.has_vague_winner(self) -> Bool {
  any shown in @best {
    any other in @best + @others { is_much_vaguer(shown.found, other.found) }
  }
}

fn Finding.new(entry: Entry, take candidates: List<Candidate>) -> Finding {
  proved require every candidate in candidates { entry.has_message(candidate.found.message) }
  claim result.entry == entry

  // Equally good candidates are all shown, and none is lost or made up.
  claim every candidate in old candidates {
    if (old candidates).all(other => other.rank <= candidate.rank) { result.best.has(candidate) }
  }

  claim result.best.size + result.others.size == (old candidates).size
  claim every candidate in old candidates { (result.best + result.others).has(candidate) }
  claim every candidate in result.best + result.others { (old candidates).has(candidate) }

  top = candidates.max_by(candidate => candidate.rank)
    else return Finding { entry, best: [], others: [] }

  Finding {
    entry,
    best: candidates.filter(candidate => candidate.rank == top.rank),
    others: candidates.filter(candidate => candidate.rank != top.rank),
  }
}

// A logger leaves its level to the header, so a print gets no credit for spelling one out.
fn printed_level_size(statement: Statement) -> Int {
  claim 0 <= result <= min(fixed_word_bytes(statement.template), level.max_word_size)
  claim statement.is_print or result == 0

  if not statement.is_print { return 0 }

  template = statement.template
  if template.lead.bytes.any(is_word_byte) { return header.opening_level_size(template.lead) }

  blank = template.blanks.first_where(each => each.after.bytes.any(is_word_byte)) else return 0
  header.opening_level_size(blank.after)
}

// How much of its template's wording counts toward a match's rank.
fn credited_wording(found: Match) -> Int {
  wording_size(found.site.statement.template) - printed_level_size(found.site.statement)
}

// A match has less than three quarters of the other's fixed letters and digits, without a level
// that either prints first.
spec fn is_much_vaguer(found: Match, other: Match) -> Bool {
  (own, rival) = (found.site.statement, other.site.statement)
  4 * (fixed_word_bytes(own.template) - printed_level_size(own))
    < 3 * (fixed_word_bytes(rival.template) - printed_level_size(rival))
}

// The match's logger is spelled otherwise than the line names it, and a close match's is spelled
// just so.
spec fn has_wrong_logger(found: Match, matches: [Match]) -> Bool {
  found.site.statement.logger is :named(_) and found.naming is not :named and any right in matches {
    right.site.statement.logger is :named(_)
      and right.naming is :named
      and every other in matches { not is_much_vaguer(right, other) }
  }
}

// Says which matches are close to the best. Neighbors only choose among those, so that they can't
// make "Failed {reason}" win over a template that spells out the whole line, or overrule a header
// that names the logger, the module or the function.
fn closeness(matches: [Match], content: Content) -> List<Bool> {
  claim result.size == matches.size and (matches.is_empty() or result.has(true))
  claim every at, found in matches {
    every other in matches { not (result[at] and is_much_vaguer(found, other)) }
  }

  claim every at, found in matches { not (result[at] and has_wrong_logger(found, matches)) }

  best = matches.map(credited_wording).max() else return []
  least = (best * 3).ceil_div(4)
  var close = matches.map(found => credited_wording(found) >= least)
  close = narrowed_by_logger(close, matches.map(found => found.naming))
  :record(record) = content else return close
  if not record.module.is_empty() {
    close = narrowed(close, matches.map(found => found.site.is_in_module(record.module)))
  }

  if not record.function.is_empty() {
    close = narrowed(close, matches.map(found => found.site.is_in_function(record.function)))
  }

  close
}

// Keeps only the close matches that are named, if there are any.
fn narrowed(close: [Bool], named: [Bool]) -> List<Bool> {
  both = List.filled_by(close.size, at => close[at] and named[at])
  if both.has(true) { both } else { copy close }
}

fn close_places(matches: [Match], content: Content) -> List<Place> {
  var places = List<Place>()
  for at, is_close in closeness(matches, content) {
    if is_close { places.push(matches[at].site.place) }
  }

  places
}

fn ranked(
  take fitting: List<Match>,
  entry: Entry,
  line_number: Int,
  around: Neighborhood,
) -> List<Candidate> {
  from fitting
  claim result.size == (old fitting).size
  claim every at in 0..result.size { result[at].found == (old fitting)[at] }
  claim result.is_empty() or result.any(candidate => candidate.rank.is_close)
  claim every candidate in result {
    every other in result {
      not (candidate.rank.is_close and is_much_vaguer(candidate.found, other.found))
    }
  }

  claim every candidate in result {
    not (candidate.rank.is_close and has_wrong_logger(candidate.found, old fitting))
  }

  close = closeness(fitting, entry.content)
  has_choice = close.count(is_close => is_close) > 1
  var candidates = List<Candidate>()
  for at, found in take fitting {
    is_close = close[at]
    Support { unbroken, in_order, lines } = if has_choice and is_close {
      around.support(entry.group, line_number, found.site.place)
    } else {
      Support {}
    }

    spares_header = not found.has_header_in_value
    rank = Rank {
      is_close,
      spares_header,
      unbroken,
      in_order,
      credited_wording: credited_wording(found),
    }

    candidates.push(Candidate { found, rank, neighbors: lines })
  }

  candidates
}

pub fn explain(catalog: Catalog, entries: [Entry]) -> List<Finding> {
  // Every line appears once, in its original order.
  claim result.size == entries.size
    and every at in 0..entries.size { result[at].entry == entries[at] }

  // Every statement that could have written a line is one of its candidates.
  claim every at, entry in entries {
    every site in catalog.sites {
      if is_searchable(site.statement.template)
          and could_write_entry(catalog, site.statement, entry) {
        result[at].has_candidate(site)
      }
    }
  }

  // Every candidate is one of the matches for its own line.
  claim every at, entry in entries {
    every candidate in result[at].best + result[at].others {
      entry_matches(catalog, entry).has(candidate.found)
    }
  }

  // Whatever the neighbors say, the best candidates spell out nearly as much as any other does.
  claim every finding in result { not finding.has_vague_winner() }

  // Nor can they, or more wording, give a logger's line to one that's spelled otherwise.
  claim every at, entry in entries {
    every shown in result[at].best {
      not has_wrong_logger(shown.found, entry_matches(catalog, entry))
    }
  }

  matches = entries.map(entry => entry_matches(catalog, entry))
  places = List.filled_by(entries.size, at => close_places(matches[at], entries[at].content))
  around = Neighborhood(catalog, entries, places, quietest_level(matches))
  spec all_matches = matches
  var findings = List<Finding>()
  for at, fitting in take matches {
    invariant findings.size == at
    invariant every finding in findings { not finding.has_vague_winner() }
    invariant every done in 0..at {
      every shown in findings[done].best { not has_wrong_logger(shown.found, all_matches[done]) }
    }

    invariant every done in 0..at {
      findings[done].entry == entries[done] and findings[done].weighs(all_matches[done])
    }

    findings.push(Finding(entries[at], ranked(fitting, entries[at], at + 1, around)))
  }

  findings
}
