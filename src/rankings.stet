// The grouped rankings for the counting program. This module is never given a ballot, so it has no
// identifier to leak.
import csv
import ./choices { MaxChoices }
import ./contest { Candidate, Contest, Name }

pub data Group { ranking: List<Candidate>, ballots: Int }

fn count_each(rankings: [List<Candidate>]) -> Map<List<Candidate>, Int> {
  claim result.values().sum() == rankings.size
  claim every ranking in rankings { result.has(ranking) }
  claim every ranking, ballots in result { ballots == rankings.count_of(ranking) and ballots > 0 }

  var counts = Map<List<Candidate>, Int>()
  for at, ranking in rankings {
    invariant counts.values().sum() == at
    invariant every seen in rankings[..at] { counts.has(seen) }
    invariant every seen, ballots in counts {
      ballots == rankings[..at].count_of(seen) and ballots > 0
    }

    counts.increment(ranking)
  }

  counts
}

// The commonest ranking comes first. Equal counts go by the contest's list of candidates, so that
// the order says nothing about which ballot came first.
spec fn goes_before(one: Group, other: Group) -> Bool {
  one.ballots > other.ballots
    or (one.ballots == other.ballots
      and one.ranking.map(candidate => Int(candidate))
        < other.ranking.map(candidate => Int(candidate)))
}

proof fn groups_never_tie(one: Group, other: Group) {
  require one.ranking != other.ranking
  claim goes_before(one, other) != goes_before(other, one)
}

fn in_order(groups: [Group]) -> List<Group> {
  proved require groups.all_distinct(each => each.ranking)
  claim is_permutation(result, groups) and result.strictly_sorted(goes_before)

  sorted = groups.sorted_by(each => (-each.ballots, each.ranking.map(candidate => Int(candidate))))
  prove sorted.all_distinct(each => each.ranking)
  prove every j in 1..sorted.size { not goes_before(sorted[j], sorted[j - 1]) }
  prove every j in 0..sorted.size {
    every i in 0..j { not goes_before(sorted[j], sorted[i]) }
  }

  prove every j in 0..sorted.size {
    every i in 0..j {
      goes_before(sorted[i], sorted[j]) != goes_before(sorted[j], sorted[i])
    }
  } by {
    groups_never_tie(sorted[i], sorted[j])
  }

  sorted
}

pub fn group(rankings: [List<Candidate>]) -> List<Group> {
  claim result.sum(each => each.ballots) == rankings.size
  claim every each in result {
    each.ballots == rankings.count_of(each.ranking) and each.ballots > 0
  }

  claim every ranking in rankings {
    any each in result { each.ranking == ranking }
  }

  claim result.all_distinct(each => each.ranking)
  claim result.strictly_sorted(goes_before)

  groups = count_each(rankings).map((ranking, ballots) => Group { ranking, ballots })
  in_order(groups)
}

pub proof fn order_is_ignored(rankings: [List<Candidate>], shuffled: [List<Candidate>]) {
  require is_permutation(rankings, shuffled)
  claim group(rankings) == group(shuffled)

  same_members_sorted(group(rankings), group(shuffled), goes_before)
}

// The row has the group's count, then its candidates' names in order, and then only empty cells.
spec fn is_csv_row(cells: [Text], contest: Contest, each: Group) -> Bool {
  cells.size > each.ranking.size
    and parsed_int(cells[0]) == each.ballots
    and (every at, candidate in each.ranking { contest.names.get(Int(candidate)) == cells[at + 1] })
    and every at in each.ranking.size + 1..cells.size { cells[at] == "" }
}

fn csv_row(contest: Contest, each: Group, choices: Int) -> List<Text> {
  claim is_csv_row(result, contest, each)

  var cells: List<Text> = ["{each.ballots}"]
  for candidate in each.ranking { cells.push(contest.name(candidate)) }
  for _ in each.ranking.size..choices { cells.push("") }
  cells
}

pub fn to_csv(contest: Contest, groups: [Group], max_choices: MaxChoices?) -> Text {
  // A CSV reader finds a header, and then one row for each group, whatever is in the names.
  claim csv.rows(result, ',').size == groups.size + 1
  claim every at, each in groups { is_csv_row(csv.rows(result, ',')[at + 1], contest, each) }

  standing = contest.names.size - contest.withdrawn.size
  columns = if max_choices is some(limit) { min(limit.count, standing) } else { standing }
  var header: List<Text> = ["ballots"]
  for choice in 1..=columns { header.push("choice_{choice}") }

  var out = csv.Writer.for_programs(',', line_ending: :lf)
  out.write_row(header)
  spec var table: List<List<Text>> = [header]
  proof csv.written_table_grows(out.pending_text(), "", table, 0, out)

  for at, each in groups {
    invariant table.size == at + 1 and csv.has_valid_row_sizes(table)
    invariant every done in 0..at { is_csv_row(table[done + 1], contest, groups[done]) }

    // The text so far reads back as `table`.
    invariant csv.is_written_table(out.pending_text(), table, ',', false)

    cells = csv_row(contest, each, columns)
    spec before = out.pending_text()
    out.write_row(cells)
    spec table += [cells]
    proof csv.written_table_grows(out.pending_text(), before, table, at + 1, out)
  }

  proof csv.written_table_reads_back(out.pending_text(), table, ',', false)
  out.take_text()
}

spec fn has_numbers(line: [u8], numbers: [Int]) -> Bool {
  words = line.parts(' ')
  words.size == numbers.size and every at, number in numbers { parsed_int(words[at]) == number }
}

proof fn joined_splits_back(pieces: [Text], separator: Str) {
  require pieces.size > 0,
    separator.size == 1,
    every piece in pieces { not piece.bytes.has(separator[0]) }
  claim pieces.join(separator).parts(separator[0]).size == pieces.size
  claim every at, piece in pieces { pieces.join(separator).parts(separator[0])[at] == piece }

  last = pieces.size - 1
  if last > 0 { joined_splits_back(pieces[..last], separator) }
}

fn number_line(numbers: [Int]) -> Text {
  proved require numbers.size > 0
  claim has_numbers(result, numbers) and not result.bytes.has('\n')

  words = numbers.map(number => "{number}")
  proof joined_splits_back(words, " ")
  words.join(" ")
}

fn blt_numbers(each: Group) -> List<Int> {
  [each.ballots] + each.ranking.map(candidate => Int(candidate) + 1) + [0]
}

// BLT has no way to escape a double quote.
fn blt_name(name: Name) -> Text {
  claim result.size >= 2 and result[0] == '"' and result[result.size - 1] == '"'
  claim not result.bytes[1..result.size - 1].has('"') and not result.bytes.has('\n')
  claim name.bytes.has('"') or result.bytes[1..result.size - 1] == name

  "\"{name.replace("\"", "'")}\""
}

// BLT numbers the candidates from 1. A leadership contest fills one seat.
pub fn to_blt(contest: Contest, groups: [Group]) -> Text {
  spec written = result.parts('\n')
  spec first = if contest.withdrawn.size == 0 { 1 } else { 2 }
  spec end = first + groups.size
  claim written.size == end + contest.names.size + 3
  claim has_numbers(written[0], [contest.names.size, 1])
  claim first == 1 or has_numbers(written[1], contest.withdrawn.map(each => -(Int(each) + 1)))
  claim every at, each in groups {
    has_numbers(
      written[first + at],
      [each.ballots] + each.ranking.map(candidate => Int(candidate) + 1) + [0],
    )
  }

  claim written[end] == "0"
  claim every at, name in contest.names { written[end + 1 + at] == blt_name(name) }

  var lines: List<Text> = [number_line([contest.names.size, 1])]
  if not contest.withdrawn.is_empty() {
    lines.push(number_line(contest.withdrawn.map(candidate => -(Int(candidate) + 1))))
  }

  lines += groups.map(each => number_line(blt_numbers(each)))
  lines.push("0")
  lines += contest.names.map(name => blt_name(name))
  lines += [blt_name(contest.title), ""]
  proof joined_splits_back(lines, "\n")
  lines.join("\n")
}
