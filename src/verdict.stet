// What became of a ballot and of each of its marks, and why.
import ./grid { Mark }

pub type Outcome = exported | blank | invalid | held

// Everything that can affect a ballot. The reports use these names.
pub table Reason       | meaning: Str {
  tie                  | "several candidates share a rank"
  skipped_rank         | "a rank is empty and a later one is marked"
  two_skipped_ranks    | "two or more ranks in a row are skipped"
  repeated_name        | "a candidate who is already ranked is marked again"
  withdrawal           | "a withdrawn candidate is marked"
  order_of_rules       | "the result depends on which rule goes first"
  no_preference_left   | "the rules discarded every mark"
  duplicate_id         | "another ballot has the same identifier"
  unknown_layout       | "the contest has no such layout"
  wrong_shape          | "the grid doesn't have its layout's rows and ranks"
  unclear_mark         | "a box is neither clearly marked nor empty"
  reviewer_mark        | "a reviewer added or confirmed a mark"
  reviewer_erase       | "a reviewer erased a mark"
  reviewer_layout      | "a reviewer set the layout"
  reviewer_invalid     | "a reviewer ruled the ballot invalid"
  reviewer_hold        | "a reviewer held the ballot"
  corrections_conflict | "the corrections contradict each other"
  correction_misfit    | "a correction is outside the grid or erases an empty box"
  reviewer_grid        | "a ruling replaced the grid"
  superseded           | "another ballot with the same identifier stands"
  ruling               | "a ruling of the returning officer matches the ballot"
  max_choices          | "the ranking has more preferences than --max-choices allows"
}

pub data Discard { mark: Mark, reason: Reason }

pub data Verdict {
  outcome: Outcome,
  ranked: List<Mark> = [],  // the exported marks, first preference first
  discards: List<Discard> = [],
  held: List<Mark> = [],
  reasons: List<Reason> = [],  // what affected the ballot, each once
  held_for: Reason? = none,    // the one of those that holds it
}

pub spec fn times_discarded(discards: [Discard], mark: Mark) -> Int {
  discards.count(discard => discard.mark == mark)
}

pub spec fn Verdict.times_listed(self, mark: Mark) -> Int {
  @ranked.count_of(mark) + times_discarded(@discards, mark) + @held.count_of(mark)
}

pub spec fn Verdict.says_why_held(self) -> Bool {
  (@outcome is :held) == (@held_for is not none)
    and if @held_for is some(reason) { @reasons.has(reason) }
}

pub proof fn Verdict.sizes_add_up(self, marks: [Mark]) {
  require every mark: Mark { @times_listed(mark) == marks.count_of(mark) }
  claim @ranked.size + @discards.size + @held.size == marks.size

  permutation_size(@ranked + @discards.map(discard => discard.mark) + @held, marks)
}

pub fn hold(marks: [Mark], reason: Reason) -> Verdict {
  Verdict { outcome: :held, held: copy marks, reasons: [reason], held_for: reason }
}

pub fn invalidate(marks: [Mark], reason: Reason) -> Verdict {
  Verdict { outcome: :invalid, discards: discard_all(marks, reason), reasons: [reason] }
}

pub fn discard_all(marks: [Mark], reason: Reason) -> List<Discard> {
  claim every mark: Mark { times_discarded(result, mark) == marks.count_of(mark) }

  marks.map(mark => Discard { mark, reason })
}
