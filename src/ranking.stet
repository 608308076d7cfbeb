// Decides, for each line of a log, which of the statements that fit it are the best candidates.
import ./catalog { Catalog, Match }
import ./index

// How good a candidate is. Greater is better, and an earlier field outweighs the later ones.
pub data Rank { wording: Int }

pub Rank is Ordered

pub data Candidate { found: Match, rank: Rank }

// What's known about one line of the log.
pub type Finding {
  pub readonly line: [u8],
  pub readonly best: List<Candidate>,
  pub readonly others: List<Candidate>,
}
  // A candidate is only passed over for one that's strictly better.
  claim @others.is_empty() or not @best.is_empty()
  claim every shown in @best {
    every other in @others { other.rank < shown.rank }
  }
  claim every shown in @best { shown.rank == @best[0].rank }

fn Finding.new(line: [u8], take candidates: List<Candidate>) -> Finding {
  claim result.line == line

  // Equally good candidates are all shown, and none is lost or made up.
  claim every candidate in old candidates {
    if (old candidates).all(other => other.rank <= candidate.rank) { result.best.has(candidate) }
  }

  claim result.best.size + result.others.size == (old candidates).size

  top = candidates.max_by(candidate => candidate.rank)
    else return Finding { line, best: [], others: [] }

  Finding {
    line,
    best: candidates.filter(candidate => candidate.rank == top.rank),
    others: candidates.filter(candidate => candidate.rank != top.rank),
  }
}

pub fn explain(catalog: Catalog, lines: [List<u8>]) -> List<Finding> {
  // Every line appears once, in its original order.
  claim result.size == lines.size and every at in 0..lines.size { result[at].line == lines[at] }

  lines.map(line => {
    Finding(line, catalog.matches(line).map(found => {
      Candidate { rank: Rank { wording: index.wording(found.site.statement.template) }, found }
    }))
  })
}
