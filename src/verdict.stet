// What became of a ballot and of each of its marks, and why.
import ./grid { Mark }

pub type Outcome = exported | blank | invalid | held

// Everything that can affect a ballot. The reports use these names.
pub type Reason =
  | tie
  | skipped_rank
  | two_skipped_ranks
  | repeated_name
  | withdrawal
  | order_of_rules
  | no_preference_left
  | duplicate_id
  | unknown_layout
  | wrong_shape
  | unclear_mark

pub data Discard { mark: Mark, reason: Reason }

pub data Verdict {
  outcome: Outcome,
  ranked: List<Mark> = [],  // the exported marks, first preference first
  discards: List<Discard> = [],
  held: List<Mark> = [],
  reasons: List<Reason> = [],  // what affected the ballot, each once
}

pub fn hold(marks: [Mark], reason: Reason) -> Verdict {
  Verdict { outcome: :held, held: copy marks, reasons: [reason] }
}

pub fn invalidate(marks: [Mark], reason: Reason) -> Verdict {
  Verdict { outcome: :invalid, discards: discard_all(marks, reason), reasons: [reason] }
}

pub fn discard_all(marks: [Mark], reason: Reason) -> List<Discard> {
  marks.map(mark => Discard { mark, reason })
}
