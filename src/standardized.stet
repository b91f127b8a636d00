// Hashes and compares names by their standardized characters, without making a standardized copy.

import splitmix
import ./characters { Character, characters, characters_of }
import ./equivalences { Standard }

// Names with the same standard forms have the same hash, since it depends on nothing else of
// theirs.
pub spec fn hash_of(forms: [Standard], seed: u64) -> u32 { u32(mixed(forms, seed) >> 32) }

spec fn mixed(forms: [Standard], seed: u64) -> u64 {
  first = forms.first() else return seed
  mixed(forms[1..], mix(seed, first))
}

// Each character is mixed in fully, so which names collide depends on the seed.
fn mix(state: u64, form: Standard) -> u64 {
  splitmix.mix((state +% splitmix.increment) ^ u64(form))
}

pub fn hash(name: Str, seed: u64, standard: fn(Character) -> Standard) -> u32 {
  claim result == hash_of(characters_of(name).map(standard), seed)

  var state = seed
  for character in characters(name) {
    invariant mixed(_rest.remaining().map(standard), state)
      == mixed(characters_of(name).map(standard), seed)

    state = mix(state, standard(character))
  }

  u32(state >> 32)
}

pub fn are_equal(first: Str, second: Str, standard: fn(Character) -> Standard) -> Bool {
  spec are_same = characters_of(first).map(standard) == characters_of(second).map(standard)

  claim result == are_same

  var others = characters(second)
  for character in characters(first) {
    invariant are_same == (_rest.remaining().map(standard) == others.remaining().map(standard))

    other = others.next() else return false
    if character != other and standard(character) != standard(other) { return false }
  }

  others.next() is none
}
