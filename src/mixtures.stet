// Lists the records that have two different characters with one standard form, as 寿壽子 has once
// 寿 = 壽 is approved. Unlike the second flat table, this changes with the equivalences.

part lemmas/mixtures

import ./characters { Character, characters, characters_of }
import ./equivalences { Equivalences, Plan, Regrouping, Standard }
import ./names { RecordId }
import ./occurrences { Occurrences }
import ./pairs

pub type Mixtures { records: Map<Standard, Set<RecordId>> }

pub spec fn mixes(name: [Character], form: Standard, variants: Equivalences) -> Bool {
  any first in name {
    any second in name {
      first != second and variants.standard(first) == form and variants.standard(second) == form
    }
  }
}

pub spec fn Mixtures.has(self, form: Standard, id: RecordId) -> Bool {
  @records.get(form) is some(ids) and ids.has(id)
}

pub fn Mixtures.new() -> Mixtures {
  claim every form: Standard {
    every id: RecordId { not result.has(form, id) }
  }

  Mixtures { records: Map() }
}

// Lists a record under each form that its name mixes.
pub fn Mixtures.add(edit self, id: RecordId, name: Str, variants: Equivalences) {
  claim every form: Standard {
    every other: RecordId {
      @has(form, other)
        == ((old self).has(form, other)
          or (other == id and mixes(characters_of(name), form, variants)))
    }
  }

  var firsts = Map<Standard, Character>()
  spec var done: List<Character> = []
  for character in characters(name) {
    invariant characters_of(name) == done + _rest.remaining()
    invariant every next in done { firsts.has(variants.standard(next)) }
    invariant every form: Standard {
      if firsts.get(form) is some(first) { done.has(first) and variants.standard(first) == form }
    }

    invariant every form: Standard {
      every other: RecordId {
        @has(form, other)
          == ((old self).has(form, other) or (other == id and mixes(done, form, variants)))
      }
    }

    form = variants.standard(character)
    if firsts.get_or_insert(form, character) != character {
      @records.get_or_insert(form, Set()).add(id)
    }

    spec done = done + [character]
  }
}

// Takes the records that have a regrouped character off the list for its old form. That includes
// removed records, or they'd go on making a double look common.
pub fn Mixtures.unlist(edit self, regrouping: Regrouping, occurrences: Occurrences) {
  claim every form: Standard {
    every id: RecordId {
      @has(form, id)
        == ((old self).has(form, id)
          and not (form == regrouping.before and any character: Character {
            regrouping.characters.has(character) and occurrences.listed(character).has(id)
          }))
    }
  }

  edit ids = @records.get(regrouping.before) else return
  moved = occurrences.under_any(regrouping.characters)
  spec before = ids
  for at, id in moved {
    invariant every other: RecordId {
      ids.has(other) == (before.has(other) and not moved[..at].has(other))
    }

    ids.swap_remove(id)
  }

  if ids.is_empty() { _ = @records.swap_remove(regrouping.before) }
}

pub fn Mixtures.count(self, form: Standard) -> Size { @records.get(form)?.size else 0 }

pub fn Mixtures.listed(self, form: Standard) -> List<RecordId> {
  claim every id: RecordId { result.has(id) == @has(form, id) }

  @records.get(form)?.keys() else []
}
