// Hashes and compares names by their standardized characters, without making a standardized copy.

import splitmix
import ./characters { Character, characters, characters_of }
import ./equivalences { Standard }

// Names with the same standard forms have the same hash, since it depends on nothing else of
// theirs.
pub spec fn hash_of(forms: [Standard], seed: u64) -> u32 { u32(state_after(forms, seed) >> 32) }

spec fn state_after(forms: [Standard], seed: u64) -> u64 {
  first = forms.first() else return seed
  state_after(forms[1..], next_state(seed, first))
}

// Each character scrambles the whole state, so which names collide depends on the seed.
fn next_state(state: u64, form: Standard) -> u64 {
  splitmix.mix((state +% splitmix.increment) ^ u64(form))
}

// Works out a hash one standard form at a time.
pub type Hasher { state: u64 }

// The hash that it would finish with, if it were given these too.
pub spec fn Hasher.hash_after(self, forms: [Standard]) -> u32 { hash_of(forms, @state) }

pub fn Hasher.new(seed: u64) -> Hasher { Hasher { state: seed } }
pub fn Hasher.add(edit self, form: Standard) { @state = next_state(@state, form) }
pub fn Hasher.finish(self) -> u32 { u32(@state >> 32) }

pub fn hash(name: Str, seed: u64, standard: fn(Character) -> Standard) -> u32 {
  spec whole = hash_of(characters_of(name).map(standard), seed)

  claim result == whole

  var hasher = Hasher.new(seed)
  for character in characters(name) {
    invariant hasher.hash_after(_rest.remaining().map(standard)) == whole

    hasher.add(standard(character))
  }

  hasher.finish()
}

pub fn are_equal(first: Str, second: Str, standard: fn(Character) -> Standard) -> Bool {
  spec are_same = characters_of(first).map(standard) == characters_of(second).map(standard)

  claim result == are_same

  var others = characters(second)
  for character in characters(first) {
    invariant are_same == (_rest.remaining().map(standard) == others.remaining().map(standard))

    other = others.next() else return false
    if character != other and standard(character) != standard(other) { return false }
  }

  others.next() is none
}
