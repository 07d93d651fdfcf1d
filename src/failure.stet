// How a run fails, with the message for its user.

pub type Failure =
  | bad_input(Text)  // The run stopped before it changed anything.
  | not_saved(Text)  // Saving the batch or latest.txt failed.
