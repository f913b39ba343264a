// The contest file: who is standing, how the ballots were printed, and the rules.
import json { Json }
import unicode
import ./input { bad_input }
import ./reading { Rules }

// A position in the contest's list of names, which isn't a row on any ballot.
pub type Candidate = distinct Int

// One printing of the ballot, with its candidates from top to bottom.
pub data Layout { ranks: Int, rows: List<Candidate> }
  where every i in 0..rows.size {
    every j in 0..i { rows[i] != rows[j] }
  }

pub data Contest {
  title: Name,
  names: List<Name>,
  withdrawn: List<Candidate>,
  layouts: Map<Text, Layout>,
  rules: Rules,
}

fn is_one_line(text: Str) -> Bool {
  not text.bytes.any(b => b < ' ')
    and not text.char_list().any(symbol => symbol is '\u{85}' | '\u{2028}' | '\u{2029}')
}

pub type Name = Text
  where not unicode.trim(it).is_empty() and unicode.trim(it) == it and is_one_line(it),
    "must be one line of text, with no space at either end"

type RankCount = Int where it >= 1

data LayoutEntry { ranks: RankCount, rows: List<Name> }

data ContestFile {
  title: Name,
  candidates: List<Name>,
  withdrawn: List<Name> = [],
  layouts: Map<Text, LayoutEntry>,
  rules: Rules = Rules {},
}

ContestFile is Json

pub fn Contest.name(self, candidate: Candidate) -> Str { @names[Int(candidate)] }

// Returns none if there's no such layout, or it has no such row.
pub fn Contest.printed_name(self, layout_name: Str, row: Int) -> Str? {
  layout = try @layouts.get(layout_name)
  @name(try layout.rows.get(row - 1))
}

pub fn Contest.withdrawn_rows(self, layout: Layout) -> List<Int> {
  claim every at, candidate in layout.rows { result.has(at + 1) == @withdrawn.has(candidate) }

  var rows = List<Int>()
  for at, candidate in layout.rows {
    if @withdrawn.has(candidate) { rows.push(at + 1) }
  }

  rows
}

pub fn Layout.candidate(self, row: Int) -> Candidate { @rows[row - 1] }

spec fn are_named(candidates: [Candidate], listed: [Text], names: [Text]) -> Bool {
  candidates.size == listed.size
    and every at, candidate in candidates { names.get(Int(candidate)) == listed[at] }
}

fn find_candidates(listed: [Text], names: [Text], place: Str) -> List<Candidate> {
  claim if succeeds { are_named(result, listed, names) }

  var found = List<Candidate>()
  for name in listed {
    at = names.find(name) else fail bad_input("{place} has \"{name}\", who isn't a candidate")
    if found.has(Candidate(at)) { fail bad_input("{place} has \"{name}\" twice") }
    found.push(Candidate(at))
  }

  found
}

pub fn parse(text: Str) -> Contest {
  // The rules are the file's own, and each row stands for the candidate that the file prints there.
  claim if succeeds {
    json.decode_strict<ContestFile>(text) returns file
      and result.rules == file.rules
      and are_named(result.withdrawn, file.withdrawn, result.names)
      and every label, layout in result.layouts {
        file.layouts.get(label) is some(entry)
          and layout.ranks == entry.ranks
          and are_named(layout.rows, entry.rows, result.names)
      }
  }

  // A misspelled rule is refused, so that it isn't mistaken for a missing one.
  file = json.decode_strict<ContestFile>(text) catch e { fail bad_input("{e}") }
  if file.layouts.is_empty() { fail bad_input("there are no layouts") }

  var keys = Set<Text>()
  for name in file.candidates {
    if not keys.add(unicode.name_key(name)) { fail bad_input("candidates has \"{name}\" twice") }
  }

  names = file.candidates
  withdrawn = find_candidates(file.withdrawn, names, "withdrawn")
  standing = names.filter(name => not file.withdrawn.has(name))
  if standing.is_empty() { fail bad_input("no candidate is standing") }

  var layouts = Map<Text, Layout>()
  for label, entry in file.layouts {
    rows = find_candidates(entry.rows, names, "layout \"{label}\"")
    if standing.first_where(name => not entry.rows.has(name)) is some(name) {
      fail bad_input("layout \"{label}\" leaves out \"{name}\", who hasn't withdrawn")
    }

    layouts[label] = Layout { ranks: entry.ranks, rows }
  }

  Contest { title: file.title, names, withdrawn, layouts, rules: file.rules }
}
