// How one run is to settle its ballots. The ballots themselves are kept apart, so that their memory
// is freed once each has a decision.
import ./choices { MaxChoices }
import ./contest { Contest }
import ./corrections { Corrections }
import ./rulings { Rulings }

pub data Job {
  contest: Contest,
  corrections: Corrections,
  rulings: Rulings,
  max_choices: MaxChoices?,
}
