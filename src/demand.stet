// The planning problem, with no names or dates left in it.

pub type Files = List<Size> where it.size > 0

// A bundle that isn't aboard yet.
pub data Want {
  files: Files,  // each file that it lacks, once, as a position in the demand's sizes
  worth: Int,
  room: Int,  // the bytes that can be copied before its deadline

  // The one night that it can use, as a position in the demand's nights, if earlier ones are no use
  // to it. Such a want shares no file.
  night: Size? = none,
}

pub data Demand {
  sizes: List<Size>,  // the bytes of each file that are still to be copied
  wants: List<Want>,
  nights: List<Int> = [],  // the bytes that can be copied in each night that a want is tied to
}

// For each file, how many of these wants need it.
pub fn Demand.users(self, wants: [Size]) -> List<Int> {
  var users = List.filled(@sizes.size, 0)
  for want in wants {
    for file in @wants[want].files { users[file] += 1 }
  }

  users
}

// What a want would cost if no other were chosen.
pub fn Demand.bytes_alone(self, want: Want) -> Int { want.files.sum(file => Int(@sizes[file])) }
