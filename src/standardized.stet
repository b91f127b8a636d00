// Hashes and compares names by their standardized characters, without making a standardized copy.

import splitmix
import ./characters { Character, characters }
import ./equivalences { Standard }

// Each character is mixed in fully, so which names collide depends on the seed.
pub fn hash(name: Str, seed: u64, standard: fn(Character) -> Standard) -> u32 {
  var state = seed
  for character in characters(name) {
    state = splitmix.mix((state +% splitmix.increment) ^ u64(standard(character)))
  }

  u32(state >> 32)
}

pub fn are_equal(first: Str, second: Str, standard: fn(Character) -> Standard) -> Bool {
  var others = characters(second)
  for character in characters(first) {
    other = others.next() else return false
    if character != other and standard(character) != standard(other) { return false }
  }

  others.next() is none
}
