// Lists the records that have a double, which is two characters of one class anywhere in a name.
// With these, a lookup of `寿々*` needn't try everyone who has one 寿.
//
// A double is *plain* if it's the same character twice, as in 寿寿子, and *mixed* if it's two
// different ones, as in 寿壽子 once 寿 = 壽 is approved. For speed, each kind has its own lists. No
// change alters a plain double, so it's listed just once, when its record is added. Only mixed ones
// have to be found again when a record moves, and a `Sieve` cheaply rules those out for most names.

part lemmas/doubles

import ./characters { Character, characters, characters_of }
import ./equivalences { Class, Equivalences, Plan, Regrouping, Standard, total_cost }
import ./names { Names, RecordId }
import ./occurrences { Occurrences }
import ./pairs
import ./standardized { Hasher, hash_of }

pub spec fn has_double(name: [Character], class: Class) -> Bool {
  name.count(character => class.has(character)) >= 2
}

pub spec fn has_plain_double(name: [Character], character: Character) -> Bool {
  name.count(next => next == character) >= 2
}

pub spec fn has_mixed_double(
  name: [Character],
  standard: Standard,
  variants: Equivalences,
) -> Bool {
  any first in name {
    any second in name {
      first != second
        and variants.standard(first) == standard
        and variants.standard(second) == standard
    }
  }
}

pub type Doubles { plain: Map<Character, List<RecordId>>, mixed: Map<Standard, Set<RecordId>> }

pub spec fn Doubles.plain_under(self, character: Character) -> [RecordId] {
  @plain.get(character) else []
}

pub spec fn Doubles.lists_mixed(self, standard: Standard, id: RecordId) -> Bool {
  @mixed.get(standard) is some(ids) and ids.has(id)
}

// Each record is listed under its plain doubles, and no others. A removed one may stay listed.
pub spec fn Doubles.has_right_plain(self, stored: Names) -> Bool {
  every id: RecordId {
    every character: Character {
      is_listed = @plain_under(character).has(id)
      match stored.get(id) {
        some(name) => is_listed == has_plain_double(characters_of(name), character)
        none => not is_listed or Int(id) < stored.ids_used()
      }
    }
  }
}

// The same goes for its mixed doubles, by these equivalences.
pub spec fn Doubles.has_right_mixed(self, stored: Names, variants: Equivalences) -> Bool {
  every id: RecordId {
    every standard: Standard {
      is_listed = @lists_mixed(standard, id)
      match stored.get(id) {
        some(name) => is_listed == has_mixed_double(characters_of(name), standard, variants)
        none => not is_listed or Int(id) < stored.ids_used()
      }
    }
  }
}

pub fn Doubles.new() -> Doubles {
  claim every character: Character { result.plain_under(character).is_empty() }
  claim every standard: Standard {
    every id: RecordId { not result.lists_mixed(standard, id) }
  }

  Doubles { plain: Map(), mixed: Map() }
}

// Returns the records that have a double of either kind, once for each list that they're on.
pub fn Doubles.records(self, class: Class) -> List<RecordId> {
  claim every id: RecordId { result.has(id) == @lists(class, id) }

  var ids = @mixed.get(class.standard)?.keys() else []
  for at, character in class.characters {
    invariant every id: RecordId {
      ids.has(id)
        == (@lists_mixed(class.standard, id)
          or class.characters[..at].any(done => @plain_under(done).has(id)))
    }

    ids.extend(@plain.get(character) else [])
  }

  ids
}

pub spec fn Doubles.lists(self, class: Class, id: RecordId) -> Bool {
  @lists_mixed(class.standard, id)
    or class.characters.any(character => @plain_under(character).has(id))
}

// Counts what `records` would return, without reading the lists.
pub fn Doubles.count(self, class: Class) -> i128 {
  total_cost(class.characters, character => @plain.get(character)?.size else 0)
    + (@mixed.get(class.standard)?.size else 0)
}

// Lists a new record under its plain doubles, and in `occurrences` once under each of its
// characters. Doing the second shows which characters come twice, at no extra cost.
pub fn Doubles.list_plain_and_occurrences(
  edit self,
  id: RecordId,
  name: Str,
  edit occurrences: Occurrences,
) {
  proved require every character: Character {
    not occurrences.listed(character).has(id) and not @plain_under(character).has(id)
  }

  claim every character: Character {
    earlier = (old occurrences).listed(character)
    occurrences.listed(character)
      == if characters_of(name).has(character) { [id] + earlier } else { earlier }
  }

  claim every character: Character {
    earlier = (old self).plain_under(character)
    @plain_under(character)
      == if has_plain_double(characters_of(name), character) { earlier + [id] } else { earlier }
  }

  spec var done: List<Character> = []
  for character in characters(name) {
    invariant characters_of(name) == done + _rest.remaining()
    invariant every other: Character {
      earlier = (old occurrences).listed(other)
      occurrences.listed(other) == if done.has(other) { [id] + earlier } else { earlier }
    }

    invariant every other: Character {
      earlier = (old self).plain_under(other)
      @plain_under(other) == if has_plain_double(done, other) { earlier + [id] } else { earlier }
    }

    if not occurrences.list_once(id, character) {
      edit ids = @plain.get_or_insert(character, [])
      if ids.last() != id { ids.push(id) }
    }

    spec done = done + [character]
  }
}

// Lists a record under its mixed doubles, and returns its name's hash. Both are due whenever a
// record is added or moves, and reading each name once for each would slow the index.
pub inline fn Doubles.list_mixed_and_hash(
  edit self,
  id: RecordId,
  name: Str,
  variants: Equivalences,
  seed: u64,
) -> u32 {
  claim result == hash_of(variants.forms(name), seed)
  claim @adds_mixed(old self, id, characters_of(name), variants)

  (hash, may_be_mixed) = hash_and_sift(name, seed, character => variants.standard(character))
  if may_be_mixed { @list_mixed(id, name, variants) }
  hash
}

// True if the mixed lists are the earlier ones and this record's mixed doubles.
pub spec fn Doubles.adds_mixed(
  self,
  earlier: Doubles,
  id: RecordId,
  name: [Character],
  variants: Equivalences,
) -> Bool {
  every standard: Standard {
    every other: RecordId {
      @lists_mixed(standard, other)
        == (earlier.lists_mixed(standard, other)
          or (other == id and has_mixed_double(name, standard, variants)))
    }
  }
}

fn Doubles.list_mixed(edit self, id: RecordId, name: Str, variants: Equivalences) {
  claim @adds_mixed(old self, id, characters_of(name), variants)

  var firsts = Map<Standard, Character>()
  spec var done: List<Character> = []
  for character in characters(name) {
    invariant characters_of(name) == done + _rest.remaining()
    invariant every next in done { firsts.has(variants.standard(next)) }
    invariant every standard: Standard {
      if firsts.get(standard) is some(first) {
        done.has(first) and variants.standard(first) == standard
      }
    }

    invariant @adds_mixed(old self, id, done, variants)

    standard = variants.standard(character)
    if firsts.get_or_insert(standard, character) != character {
      @mixed.get_or_insert(standard, Set()).add(id)
    }

    spec done = done + [character]
  }
}

// Takes the records that have a regrouped character off the mixed list for its old standard form.
// That includes removed records, or they'd go on making a double look common.
pub fn Doubles.unlist_mixed(edit self, regrouping: Regrouping, occurrences: Occurrences) {
  claim every standard: Standard {
    every id: RecordId {
      @lists_mixed(standard, id)
        == ((old self).lists_mixed(standard, id)
          and not (standard == regrouping.before and any character: Character {
            regrouping.characters.has(character) and occurrences.listed(character).has(id)
          }))
    }
  }

  edit ids = @mixed.get(regrouping.before) else return
  moved = occurrences.under_any(regrouping.characters)
  spec before = ids
  for at, id in moved {
    invariant every other: RecordId {
      ids.has(other) == (before.has(other) and not moved[..at].has(other))
    }

    ids.swap_remove(id)
  }

  if ids.is_empty() { _ = @mixed.swap_remove(regrouping.before) }
}

// Returns a name's hash, and whether it may have a mixed double. That's true of every name that has
// one, and of few others.
fn hash_and_sift(name: Str, seed: u64, standard_of: fn(Character) -> Standard) -> (u32, Bool) {
  claim result.0 == hash_of(characters_of(name).map(standard_of), seed)
  claim result.1 or has_no_mixed_double(characters_of(name), standard_of)

  var hasher = Hasher.new(seed), sieve = Sieve {}
  spec var done: List<Character> = []
  for character in characters(name) {
    invariant characters_of(name) == done + _rest.remaining()
    invariant every next in done { sieve.has(next, standard_of(next)) }
    invariant sieve.may_be_mixed() or has_no_mixed_double(done, standard_of)
    invariant hasher.hash_after(_rest.remaining().map(standard_of))
      == hash_of(characters_of(name).map(standard_of), seed)

    standard = standard_of(character)
    hasher.add(standard)
    sieve.add(character, standard)
    spec done = done + [character]
  }

  (hasher.finish(), sieve.may_be_mixed())
}

spec fn has_no_mixed_double(name: [Character], standard_of: fn(Character) -> Standard) -> Bool {
  every first in name {
    every second in name { first == second or standard_of(first) != standard_of(second) }
  }
}

// Each mask is a rough set of standard forms. Two different characters can't both have their own
// code as their standard form, so that of a mixed double is seen twice, and one of them `adopted`
// it.
data Sieve { seen: u64 = 0, twice: u64 = 0, adopted: u64 = 0 }

// With 64, the standard form that the first withdrawal makes would share a bit with U+3000, which
// most names have.
fn bit_for(standard: Standard) -> u64 { u64(1) << (u64(standard) % 61) }

spec fn Sieve.has(self, character: Character, standard: Standard) -> Bool {
  (@seen & bit_for(standard)) != 0
    and (standard == Standard(character.code) or (@adopted & bit_for(standard)) != 0)
}

fn Sieve.add(edit self, character: Character, standard: Standard) {
  claim @has(character, standard)
  claim every other: Character {
    every its_standard: Standard {
      if (old self).has(other, its_standard) { @has(other, its_standard) }
    }
  }

  claim if (old self).may_be_mixed() { @may_be_mixed() }
  claim every other: Character {
    if other != character and (old self).has(other, standard) { @may_be_mixed() }
  }

  bit = bit_for(standard)
  @twice |= @seen & bit
  @seen |= bit
  if standard != Standard(character.code) { @adopted |= bit }
}

fn Sieve.may_be_mixed(self) -> Bool { (@twice & @adopted) != 0 }
