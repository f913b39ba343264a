// What the readers of the input files share.

// A mistake that stops the whole run, since it can't be pinned on one ballot.
pub data BadInput { message: Text }

pub fn bad_input(take message: Text) -> BadInput { BadInput { message } }
