// What can be left out of a show to shorten it.

// A bit is numbered by the theft that it goes with, from 0.
pub type Bit =
  | opening
  | feint(Int)     // with the wait that follows it. The first is the whole routine.
  | decoy(Int)     // the shop that's passed on the way to that theft
  | reaction(Int)  // the keeper's, with the pauses around that theft
