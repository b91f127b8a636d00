// Hashes and groups the records as they'd be on one side of a change.

part of itaiji

// The index as it is on one side of a change, where the regrouped characters have this standard
// form and these pairs are approved.
type View {
  index: read NameIndex,
  regrouping: read Regrouping,
  standard: Standard,
  approved: ProofOnly<Pairs>,
}

// The view's standard forms stand for its pairs.
spec fn View.is_right(self) -> Bool {
  opaque

  every a: Character {
    every b: Character {
      (@standard_of(a) == @standard_of(b)) == @approved.links(a, b)
    }
  }
}

fn View.standard_of(self, character: Character) -> Standard {
  if @regrouping.characters.has(character) { return @standard }
  @index.equivalences.standard(character)
}

spec fn View.forms(self, id: RecordId) -> [Standard] {
  opaque

  name = @index.name(id) else return []
  characters_of(name).map(character => @standard_of(character))
}

spec fn View.hash_of(self, id: RecordId) -> u32 {
  opaque

  standardized.hash_of(@forms(id), @index.seed)
}

spec fn View.are_equal(self, a: RecordId, b: RecordId) -> Bool { @index.are_equal(@approved, a, b) }

fn View.hash(self, id: RecordId) -> u32 {
  proved require @index.names.has(id)
  claim result == @hash_of(id)

  standardized.hash(@index.filed_name(id), @index.seed, character => @standard_of(character))
}

// Splits records into groups whose names are equal, and keeps their order.
fn View.groups(self, ids: [RecordId]) -> List<List<RecordId>> {
  proved require @is_right() and ids.all(id => @index.names.has(id)) and ids.all_distinct(id => id)
  claim every group in result { group.size > 0 and group.all_distinct(id => id) }
  claim every group in result {
    every id in group { ids.has(id) }
  }

  claim every id in ids {
    any group in result { group.has(id) }
  }

  claim every at, group in result {
    every other_at, other in result {
      every a in group {
        every b in other { @are_equal(a, b) == (at == other_at) }
      }
    }
  }

  proof forms_decide(self)
  by_name = ids.group_by(id => @standard_name(id))
  prove every id in ids { @standard_name(id) == @forms(id) }
  prove every forms, group in by_name {
    identical(group, ids.filter(id => @standard_name(id) == forms))
  }

  prove every forms, group in by_name { group.all_distinct(id => id) } by {
    filter_repeats_nothing(ids, id => @standard_name(id) == forms)
  }

  prove every forms, group in by_name {
    every id in group { ids.has(id) and @forms(id) == forms }
  }

  prove by_name.entry_list().all_distinct(entry => entry.key)
  by_name.values()
}

fn View.standard_name(self, id: RecordId) -> List<Standard> {
  claim result == @forms(id)

  characters(@index.filed_name(id)).map(character => @standard_of(character))
}

fn View.by_hash(self, ids: [RecordId]) -> List<Hashed> {
  proved require @index.has_each_once(ids)
  claim result.sorted((first, second) => first.hash < second.hash)
  claim every record in result { ids.has(record.id) }
  claim every id in ids { result.has(Hashed { id, hash: @hash_of(id) }) }

  var hashed = ids.map(id => Hashed { id, hash: @hash(id) })
  hashed.sort_by_int(record => record.hash)
  hashed
}

// A record that isn't affected has the same standard forms in this view as it has now.
spec fn View.only_changes(self, affected: [RecordId]) -> Bool {
  every id: RecordId {
    if @index.name(id) is some(name) and not affected.has(id) {
      @forms(id) == @index.equivalences.forms(name) and @index.table.hashes.get(id) == @hash_of(id)
    }
  }
}
