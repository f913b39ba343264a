// Inputs that several modules' tests share.
import ./ballots { Ballot }
import ./contest { Contest }
import ./corrections { Corrections }
import ./job { Job }
import ./rulings { Rulings }

pub const contest_json: Str = embed "../example/contest.json"

pub fn sample_contest() -> Contest { contest.parse(contest_json) }

// The example's contest, with no corrections, rulings or limit.
pub fn sample_job() -> Job {
  Job {
    contest: sample_contest(),
    corrections: Corrections {},
    rulings: Rulings {},
    max_choices: none,
  }
}

pub fn ballot(id: Str, layout: Str, grid: Str, batch: Str = "north") -> Ballot {
  Ballot { batch, id, layout, grid }
}
