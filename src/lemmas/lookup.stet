// Lemmas about the records that a lookup tries.

part of itaiji

// Choosing among some of the ids is enough, if those include all that would be chosen.
proof fn chooses_the_same(
  some_ids: [RecordId],
  all_ids: [RecordId],
  is_chosen: fn(RecordId) -> Bool,
) {
  require are_rising(some_ids), are_rising(all_ids)
  require every id: RecordId {
    if is_chosen(id) { some_ids.has(id) and all_ids.has(id) }
  }

  claim some_ids.filter(is_chosen) == all_ids.filter(is_chosen)

  same_members_sorted(
    some_ids.filter(is_chosen),
    all_ids.filter(is_chosen),
    (first, second) => first < second,
  )
}
