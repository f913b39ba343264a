// Inputs that several modules' tests share.
import ./ballots { Ballot }
import ./contest { Contest }

pub const contest_json: Str = embed "../example/contest.json"

pub fn sample_contest() -> Contest { contest.parse(contest_json) }

pub fn ballot(id: Str, layout: Str, grid: Str, batch: Str = "north") -> Ballot {
  Ballot { batch, id, layout, grid }
}
