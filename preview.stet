// Shows what a change to the equivalences would do, without making it.

part of itaiji

// It owns its name, so that a preview can be kept after the index has changed.
pub data Record { id: RecordId, name: Text }

// Two or more groups of records that searches tell apart without the pair, and not with it. Within
// a group, the names are equal either way.
pub data Overlap { groups: List<List<Record>> }

// Overlaps and their groups are in order of their first records, and records are in order of id.
pub data Preview { effect: Effect, overlaps: List<Overlap> }

// True if both records exist, and these pairs make their names equal.
pub spec fn NameIndex.are_equal(self, approved: Pairs, a: RecordId, b: RecordId) -> Bool {
  opaque

  @name(a) is some(first) and @name(b) is some(second) and approved.equates(first, second)
}

// Lists the names that an approval would make indistinguishable in searches, or that a withdrawal
// would set apart. It refuses the same changes as `apply`.
pub fn NameIndex.preview(self, change: Change) -> Preview fails Refusal {
  plan = @plan(change)
  regrouping = plan.regrouping else return Preview { effect: :still_equal, overlaps: [] }
  before = View {
    index: self,
    regrouping,
    standard: regrouping.before,
    approved: proof_only(@approved()),
  }

  after = View {
    index: self,
    regrouping,
    standard: regrouping.after,
    approved: proof_only(plan.applied_to(@approved())),
  }

  prove before.is_right() by {
    pairs.more_pairs_link_more(@approved().setting(plan.first, plan.second, false), @approved())
    prove every character: Character {
      before.standard_of(character) == @equivalences.standard(character)
    }
  }

  prove after.is_right() by {
    prove every a: Character {
      every b: Character {
        (after.standard_of(a) == after.standard_of(b)) == after.approved.links(a, b)
      }
    } by {
      equivalences.regroups_rightly(@equivalences, plan, a, b)
    }
  }

  (joined, apart) = if plan.is_approval { (after, before) } else { (before, after) }

  // Every overlap has an affected record. Its others are affected too, or else they keep their hash
  // and so are in the table under it now.
  var affected = @affected_by(regrouping).map(id => Hashed { id, hash: joined.hash(id) })
  affected.sort_by_int(record => record.hash)

  var overlaps = List<Overlap>()
  for run in affected.chunks_by(record => record.hash) {
    var candidates = run.map(record => record.id)
    for id in @table.records(run[0].hash) { candidates.push(id) }
    overlaps.append(overlaps_among(in_order(candidates), run[0].hash, joined, apart))
  }

  overlaps.sort_by(overlap => overlap.groups[0][0].id)
  Preview { effect: :rehashed(affected.size), overlaps }
}

// The candidates share a hash, which may be by chance, so they're grouped by their whole names. Any
// that only have this hash until the change are left out, since their own new hash lists them.
fn overlaps_among(candidates: [RecordId], hash: u32, joined: View, apart: View) -> List<Overlap> {
  var overlaps = List<Overlap>()
  if candidates.size < 2 { return overlaps }

  for equal in joined.groups(candidates) {
    groups = apart.groups(equal)
    if groups.size > 1 and joined.hash(equal[0]) == hash {
      overlaps.push(Overlap { groups: groups.map(ids => apart.index.records(ids)) })
    }
  }

  overlaps
}

fn NameIndex.records(self, ids: [RecordId]) -> List<Record> {
  ids.map(id => Record { id, name: @filed_name(id) })
}

// The index as it is on one side of a change, where the regrouped characters have this standard
// form and these pairs are approved.
type View {
  index: read NameIndex,
  regrouping: read Regrouping,
  standard: Standard,
  approved: ProofOnly<Pairs>,
}

// The view's standard forms stand for its pairs.
spec fn View.is_right(self) -> Bool {
  opaque

  every a: Character {
    every b: Character {
      (@standard_of(a) == @standard_of(b)) == @approved.links(a, b)
    }
  }
}

fn View.standard_of(self, character: Character) -> Standard {
  if @regrouping.characters.has(character) { return @standard }
  @index.equivalences.standard(character)
}

spec fn View.forms(self, id: RecordId) -> [Standard] {
  opaque

  name = @index.name(id) else return []
  characters_of(name).map(character => @standard_of(character))
}

spec fn View.hash_of(self, id: RecordId) -> u32 {
  opaque

  standardized.hash_of(@forms(id), @index.seed)
}

spec fn View.are_equal(self, a: RecordId, b: RecordId) -> Bool { @index.are_equal(@approved, a, b) }

proof fn forms_decide(view: View) {
  require view.is_right()
  claim every a: RecordId {
    every b: RecordId {
      view.are_equal(a, b)
        == (view.index.names.has(a) and view.index.names.has(b) and view.forms(a) == view.forms(b))
    }
  }
}

fn View.hash(self, id: RecordId) -> u32 {
  proved require @index.names.has(id)
  claim result == @hash_of(id)

  standardized.hash(@index.filed_name(id), @index.seed, character => @standard_of(character))
}

// Splits records into groups whose names are equal, and keeps their order.
fn View.groups(self, ids: [RecordId]) -> List<List<RecordId>> {
  proved require @is_right() and ids.all(id => @index.names.has(id)) and ids.all_distinct(id => id)
  claim every group in result { group.size > 0 and group.all_distinct(id => id) }
  claim every group in result {
    every id in group { ids.has(id) }
  }

  claim every id in ids {
    any group in result { group.has(id) }
  }

  claim every at, group in result {
    every other_at, other in result {
      every a in group {
        every b in other { @are_equal(a, b) == (at == other_at) }
      }
    }
  }

  proof forms_decide(self)
  by_name = ids.group_by(id => @standard_name(id))
  prove every id in ids { @standard_name(id) == @forms(id) }
  prove every forms, group in by_name {
    identical(group, ids.filter(id => @standard_name(id) == forms))
  }

  prove every forms, group in by_name { group.all_distinct(id => id) } by {
    filter_repeats_nothing(ids, id => @standard_name(id) == forms)
  }

  prove every forms, group in by_name {
    every id in group { ids.has(id) and @forms(id) == forms }
  }

  prove by_name.entry_list().all_distinct(entry => entry.key)
  by_name.values()
}

proof fn filter_repeats_nothing(ids: [RecordId], keep: fn(RecordId) -> Bool) {
  require ids.all_distinct(id => id)
  claim ids.filter(keep).all_distinct(id => id)
}

fn View.standard_name(self, id: RecordId) -> List<Standard> {
  claim result == @forms(id)

  characters(@index.filed_name(id)).map(character => @standard_of(character))
}
