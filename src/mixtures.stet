// Lists the records that have two different characters with one standard form, as 寿壽子 has once
// 寿 = 壽 is approved. Unlike the second flat table, this changes with the equivalences.

import ./characters { Character, characters, characters_of }
import ./equivalences { Equivalences, Regrouping, Standard }
import ./names { RecordId }
import ./occurrences { Occurrences }

pub type Mixtures { records: Map<Standard, Set<RecordId>> }

pub spec fn mixes(name: [Character], form: Standard, variants: Equivalences) -> Bool {
  any first in name {
    any second in name {
      first != second and variants.standard(first) == form and variants.standard(second) == form
    }
  }
}

pub spec fn Mixtures.has(self, form: Standard, id: RecordId) -> Bool {
  @records.get(form) is some(ids) and ids.has(id)
}

pub fn Mixtures.new() -> Mixtures { Mixtures { records: Map() } }

// Lists a record under each form that its name mixes.
pub fn Mixtures.add(edit self, id: RecordId, name: Str, variants: Equivalences) {
  var firsts = Map<Standard, Character>()
  for character in characters(name) {
    form = variants.standard(character)
    if firsts.get_or_insert(form, character) != character {
      @records.get_or_insert(form, Set()).add(id)
    }
  }
}

// Takes the records that have a regrouped character off the list for its old form. That includes
// removed records, or they'd go on making a double look common.
pub fn Mixtures.unlist(edit self, regrouping: Regrouping, occurrences: Occurrences) {
  edit ids = @records.get(regrouping.before) else return
  for id in occurrences.under_any(regrouping.characters) { ids.swap_remove(id) }
  if ids.is_empty() { _ = @records.swap_remove(regrouping.before) }
}

pub fn Mixtures.count(self, form: Standard) -> Size { @records.get(form)?.size else 0 }

pub fn Mixtures.listed(self, form: Standard) -> List<RecordId> {
  @records.get(form)?.keys() else []
}
