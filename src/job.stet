// All that one run is asked to settle, as it was read.
import ./ballots { Ballot }
import ./choices { MaxChoices }
import ./contest { Contest }
import ./corrections { Corrections }
import ./rulings { Rulings }

pub data Job {
  contest: Contest,
  ballots: List<Ballot>,
  corrections: Corrections,
  rulings: Rulings,
  max_choices: MaxChoices?,
}
