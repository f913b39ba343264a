// The grouped rankings for the counting program. This module is never given a ballot, so it has no
// identifier to leak.
import csv
import ./contest { Candidate, Contest }

pub data Group { ranking: List<Candidate>, ballots: Int }

fn count_each(rankings: [List<Candidate>]) -> Map<List<Candidate>, Int> {
  claim result.values().sum() == rankings.size
  claim every ranking, ballots in result { ballots == rankings.count_of(ranking) and ballots > 0 }

  var counts = Map<List<Candidate>, Int>()
  for at, ranking in rankings {
    invariant counts.values().sum() == at
    invariant every seen in rankings[..at] { counts.has(seen) }
    invariant every seen, ballots in counts {
      ballots == rankings[..at].count_of(seen) and ballots > 0
    }

    counts.increment(ranking)
  }

  counts
}

// The commonest ranking comes first. Equal counts go by the contest's list of candidates, so that
// the order says nothing about which ballot came first.
pub fn group(rankings: [List<Candidate>]) -> List<Group> {
  claim result.sum(each => each.ballots) == rankings.size
  claim every each in result {
    each.ballots == rankings.count_of(each.ranking) and each.ballots > 0
  }

  groups = count_each(rankings).map((ranking, ballots) => Group { ranking, ballots })
  groups.sorted_by(each => (-each.ballots, each.ranking.map(candidate => Int(candidate))))
}

pub fn to_csv(contest: Contest, groups: [Group]) -> Text {
  standing = contest.names.size - contest.withdrawn.size
  var out = csv.Writer.for_programs(',', line_ending: :lf)
  out.write_cell("ballots")
  for choice in 1..=standing { out.write_cell("choice_{choice}") }
  out.end_row()

  for each in groups {
    out.write_cell("{each.ballots}")
    for candidate in each.ranking { out.write_cell(contest.name(candidate)) }
    for _ in each.ranking.size..standing { out.write_cell("") }
    out.end_row()
  }

  out.take_text()
}

// BLT has no way to escape a double quote.
fn blt_name(name: Str) -> Text { "\"{name.replace("\"", "'")}\"\n" }

// BLT numbers the candidates from 1. A leadership contest fills one seat.
pub fn to_blt(contest: Contest, groups: [Group]) -> Text {
  var out = "{contest.names.size} 1\n"
  if not contest.withdrawn.is_empty() {
    out.add(contest.withdrawn.map(candidate => "-{Int(candidate) + 1}").join(" ") + "\n")
  }

  for each in groups {
    out.add("{each.ballots}")
    for candidate in each.ranking { out.add(" {Int(candidate) + 1}") }
    out.add(" 0\n")
  }

  out.add("0\n")
  for name in contest.names { out.add(blt_name(name)) }
  out + blt_name(contest.title)
}
