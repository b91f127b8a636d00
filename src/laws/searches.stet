// Laws about what a whole-name search finds.

part of proved

// Whatever changes an index has been through, its searches give the same results as any other index
// with the same pairs and names, such as a freshly built one. A fresh index has no gaps where
// records were removed, so `ids` gives each of its records' ids in the first.
pub proof fn agrees_with_a_fresh_index(
  index: NameIndex,
  fresh: NameIndex,
  ids: [RecordId],
  query: Str,
) {
  require index.approved().is_same_as(fresh.approved())
  require ids.strictly_sorted((first, second) => first < second)
  require every id: RecordId { ids.has(id) == (index.name(id) is not none) }
  require ids.size <= 0xffff_ffff
  require every id: RecordId {
    fresh.name(id) == if Int(id) < ids.size { index.name(ids[Int(id)]) } else { none }
  }

  claim index.search(query) == fresh.search(query).map(found => renumbered(found, ids))

  prove every id: RecordId {
    fresh.is_match(id, query) == (Int(id) < ids.size and index.is_match(ids[Int(id)], query))
  } by {
    if fresh.name(id) is some(name) {
      pairs.same_pairs_equate_the_same(index.approved(), fresh.approved(), name, query)
    }
  }

  (matches, others) = (index.search(query), fresh.search(query))
  expected = others.map(found => renumbered(found, ids))

  prove every found in matches { expected.has(found) } by {
    prove index.is_match(found.id, query) and ids.has(found.id)
    if ids.find(found.id) is some(at) { prove fresh.is_match(RecordId(at), query) }
  }

  same_members_sorted(matches, expected, is_listed_before)
}

spec fn renumbered(found: Match, ids: [RecordId]) -> Match {
  Match { ..found, id: ids.get(Int(found.id)) else found.id }
}

// Whatever the clerks approve or withdraw, a search for my own spelling finds me.
pub proof fn nobody_is_lost(index: NameIndex, id: RecordId, name: Str) {
  require index.name(id) == name
  claim index.search(name).any(found => found.id == id and found.is_exact)

  prove every character: Character { index.approved().links(character, character) }
}

// With no pairs approved, as when they've all been withdrawn, only the very same text matches.
pub proof fn nothing_is_equal_without_approval(index: NameIndex, query: Str) {
  require index.approved().is_same_as(Pairs.empty())
  claim every found in index.search(query) { found.name == query }

  prove every a: Character {
    every b: Character {
      if index.approved().links(a, b) { a == b }
    }
  }

  prove every found in index.search(query) { found.name == query } by {
    prove index.is_match(found.id, query)
    characters.characters_tell_texts_apart(found.name, query)
  }
}
