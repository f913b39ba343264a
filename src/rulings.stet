// The returning officer's rulings, and which corrections they overrule.
import ./ballots { Ballot }
import ./changes { Change }
import ./entries { Entry }
import ./input { Sheet, mistake_at }
import ./matching { Finder }

// One row of a file of rulings.
pub data Ruling {
  entry: Entry,
  first_match: Int,  // the position of the first ballot that it matches
  copies: Int,       // how many it matches, which are all alike
  candidate: Text,   // as it was written, and may be empty
}

pub data Rulings {
  by_copy: Map<Ballot, List<Change>> = Map(),  // copies that are alike share their rulings
  entries: List<Ruling> = [],
}

pub fn Rulings.of(self, ballot: Ballot) -> [Change] {
  if @by_copy.get(ballot) is some(found) { found } else { [] }
}

// The table of rulings, from the correction's side.
pub spec fn is_overruled(correction: Change, rulings: [Change]) -> Bool {
  rulings.has(:invalid) or match correction {
    :mark(place) | :erase(place) => rulings.has(:mark(place))
      or rulings.has(:erase(place))
      or any ruling in rulings { ruling is :grid(_) }
    :layout(_) => any ruling in rulings { ruling is :layout(_) }
    :invalid | :hold => rulings.has(:count)
    :grid(_) | :count => false
  }
}

pub fn overrule(rulings: [Change], correction: Change) -> Bool {
  claim result == is_overruled(correction, rulings)

  rulings.any(ruling => match ruling {
    :mark(place) | :erase(place) => correction == :mark(place) or correction == :erase(place)
    :layout(_) => correction is :layout(_)
    :invalid => true
    :grid(_) => correction is :mark(_) | :erase(_)
    :count => correction is :hold | :invalid
    :hold => false
  })
}

pub fn in_force(corrections: [Change], rulings: [Change]) -> List<Change> {
  claim every change: Change {
    result.has(change)
      == (rulings.has(change) or (corrections.has(change) and not is_overruled(change, rulings)))
  }

  claim if rulings.size == 0 { result == corrections }

  corrections.filter(correction => not overrule(rulings, correction)) + rulings
}

pub const needed_columns: List<Text> = ["ballot", "action", "by"]

fn Ruling.voids_several(self) -> Bool { @entry.change is :invalid and @copies > 1 }

// With fewer `invalid` rows than copies, the officer may have meant to leave the voter one.
fn check_invalid_rows(in_one_file: [Ruling]) {
  var rows = Map<Int, Int>()  // by the position of the first copy
  for ruling in in_one_file {
    if ruling.voids_several() { rows.increment(ruling.first_match) }
  }

  for ruling in in_one_file {
    if ruling.voids_several() and rows[ruling.first_match] < ruling.copies {
      fail mistake_at(
        ruling.entry.line,
        "\"{ruling.entry.ballot_id}\" has {ruling.copies} copies that are alike, and invalid would "
          + "void them all. Give each an invalid row in this file, or rule count alone to keep one "
          + "copy",
      )
    }
  }
}

pub fn Rulings.add_file(edit self, file: Str, text: Str, edit finder: Finder) {
  earlier = @entries.size
  var sheet = Sheet.open(text, needed_columns)
  while sheet.next() {
    if sheet.cell("action").is_empty() { continue }
    found = finder.match_row(sheet)
    ballot = finder.ballots[found.first]
    entry = Entry.parse(sheet, :ruling, file, ballot.id)
    @by_copy.get_or_insert(ballot, []).push_unique(entry.change)
    candidate = sheet.cell("candidate")
    @entries.push(Ruling { entry, first_match: found.first, copies: found.count, candidate })
  }

  check_invalid_rows(@entries[earlier..])
}
