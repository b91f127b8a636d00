// Hashes and compares names by their standardized characters, without making a standardized copy.

import splitmix
import ./characters { Character, characters, characters_of }
import ./equivalences { Standard }

// Names with the same standard forms have the same hash, since it depends on nothing else of
// theirs.
pub spec fn hash_of(forms: [Standard], seed: u64) -> u32 { u32(mixed(forms, seed) >> 32) }

spec fn mixed(forms: [Standard], seed: u64) -> u64 {
  first = forms.first() else return seed
  mixed(forms[1..], mix(seed, first))
}

// Each character is mixed in fully, so which names collide depends on the seed.
fn mix(state: u64, form: Standard) -> u64 {
  splitmix.mix((state +% splitmix.increment) ^ u64(form))
}

pub fn hash(name: Str, seed: u64, standard: fn(Character) -> Standard) -> u32 {
  claim result == hash_of(characters_of(name).map(standard), seed)

  digest(name, seed, standard).hash
}

// `may_mix` is true of every name that has two different characters with one standard form, and of
// few others. It's worked out beside the hash, since reading each name again would slow the index.
pub data Digest { hash: u32, may_mix: Bool }

pub spec fn mixes_nothing(name: [Character], standard: fn(Character) -> Standard) -> Bool {
  every first in name {
    every second in name { first == second or standard(first) != standard(second) }
  }
}

pub fn digest(name: Str, seed: u64, standard: fn(Character) -> Standard) -> Digest {
  claim result.hash == hash_of(characters_of(name).map(standard), seed)
  claim result.may_mix or mixes_nothing(characters_of(name), standard)

  var state = seed, sieve = Sieve {}
  spec var done: List<Character> = []
  for character in characters(name) {
    invariant characters_of(name) == done + _rest.remaining()
    invariant every next in done { sieve.has(next, standard(next)) }
    invariant sieve.may_mix() or mixes_nothing(done, standard)
    invariant mixed(_rest.remaining().map(standard), state)
      == mixed(characters_of(name).map(standard), seed)

    form = standard(character)
    state = mix(state, form)
    sieve.add(character, form)
    spec done = done + [character]
  }

  Digest { hash: u32(state >> 32), may_mix: sieve.may_mix() }
}

// Each mask is a rough set of standard forms. Two different characters can't both have their own
// code as their form, so a form that's mixed is seen twice, and is `adopted` by one of them.
data Sieve { seen: u64 = 0, twice: u64 = 0, adopted: u64 = 0 }

// With 64, the form that the first withdrawal makes would share a bit with U+3000, which most names
// have.
fn bit_for(form: Standard) -> u64 { u64(1) << (u64(form) % 61) }

spec fn Sieve.has(self, character: Character, form: Standard) -> Bool {
  (@seen & bit_for(form)) != 0
    and (form == Standard(character.code) or (@adopted & bit_for(form)) != 0)
}

fn Sieve.add(edit self, character: Character, form: Standard) {
  claim @has(character, form)
  claim every other: Character {
    every its_form: Standard {
      if (old self).has(other, its_form) { @has(other, its_form) }
    }
  }

  claim if (old self).may_mix() { @may_mix() }
  claim every other: Character {
    if other != character and (old self).has(other, form) { @may_mix() }
  }

  bit = bit_for(form)
  @twice |= @seen & bit
  @seen |= bit
  if form != Standard(character.code) { @adopted |= bit }
}

fn Sieve.may_mix(self) -> Bool { (@twice & @adopted) != 0 }

pub fn are_equal(first: Str, second: Str, standard: fn(Character) -> Standard) -> Bool {
  spec are_same = characters_of(first).map(standard) == characters_of(second).map(standard)

  claim result == are_same

  var others = characters(second)
  for character in characters(first) {
    invariant are_same == (_rest.remaining().map(standard) == others.remaining().map(standard))

    other = others.next() else return false
    if character != other and standard(character) != standard(other) { return false }
  }

  others.next() is none
}
