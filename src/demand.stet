// The planning problem, with no names or dates left in it.

// A bundle that isn't aboard yet.
pub data Want {
  files: List<Size>,  // each file that it lacks, once, as a position in the demand's sizes
  worth: Int,
  room: Int,  // the bytes that can be copied before its deadline
}

pub data Demand {
  sizes: List<Size>,  // the bytes of each file that are still to be copied
  wants: List<Want>,  // the most urgent first, so no want has less room than an earlier one
}
