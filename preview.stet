// Shows what a change to the equivalences would do, without making it.

part of itaiji

// It owns its name, so that a preview can be kept after the index has changed.
pub data Record { id: RecordId, name: Text }

// Two or more groups of records that searches tell apart without the pair, and not with it. Within
// a group, the names are equal either way.
pub data Overlap { groups: List<List<Record>> }

// Overlaps and their groups are in order of their first records, and records are in order of id.
pub data Preview { effect: Effect, overlaps: List<Overlap> }

// True if both records exist, and these pairs make their names equal.
pub spec fn NameIndex.are_equal(self, approved: Pairs, a: RecordId, b: RecordId) -> Bool {
  opaque

  @name(a) is some(first) and @name(b) is some(second) and approved.equates(first, second)
}

pub spec fn Overlap.has(self, id: RecordId) -> Bool {
  opaque

  any group in @groups { group.any(record => record.id == id) }
}

// All of an overlap's names are equal by the `joined` pairs, and by the `apart` ones just if
// they're in the same group. Each record is listed once, with its own spelling.
pub spec fn NameIndex.is_overlap(self, overlap: Overlap, joined: Pairs, apart: Pairs) -> Bool {
  opaque

  groups = overlap.groups
  groups.size >= 2
    and (every group in groups { group.size > 0 and group.all_distinct(record => record.id) })
    and (every group in groups { group.all(record => @name(record.id) == record.name) })
    and every at, group in groups {
      every other_at, other in groups {
        every a in group {
          every b in other {
            @are_equal(joined, a.id, b.id) and @are_equal(apart, a.id, b.id) == (at == other_at)
          }
        }
      }
    }
}

pub spec fn are_listed_together(overlaps: [Overlap], a: RecordId, b: RecordId) -> Bool {
  any overlap in overlaps { overlap.has(a) and overlap.has(b) }
}

pub spec fn share_no_record(overlaps: [Overlap]) -> Bool {
  every id: RecordId { overlaps.count(overlap => overlap.has(id)) <= 1 }
}

// Lists the names that an approval would make indistinguishable in searches, or that a withdrawal
// would set apart. It refuses the same changes as `apply`.
pub fn NameIndex.preview(self, change: Change) -> Preview fails Refusal {
  spec is_approval = change is :approve(_, _)
  spec with_pair = if is_approval { change.applied_to(@approved()) } else { @approved() }
  spec without_pair = if is_approval { @approved() } else { change.applied_to(@approved()) }

  claim succeeds == change.is_valid(@approved())
  claim never panics
  claim if succeeds { result.effect == @effect_of(change) }
  claim if succeeds {
    result.overlaps.all(overlap => @is_overlap(overlap, with_pair, without_pair))
  }

  claim if succeeds { share_no_record(result.overlaps) }

  // No two names are ever joined, or set apart, without the preview showing it.
  claim if succeeds {
    every a: RecordId {
      every b: RecordId {
        if @are_equal(with_pair, a, b) and not @are_equal(without_pair, a, b) {
          are_listed_together(result.overlaps, a, b)
        }
      }
    }
  }

  plan = @plan(change)
  spec changed = plan.applied_to(@approved())
  prove every a: Character {
    every b: Character {
      (@equivalences.standard_after(plan, a) == @equivalences.standard_after(plan, b))
        == changed.links(a, b)
    }
  } by {
    equivalences.regroups_rightly(@equivalences, plan, a, b)
  }

  proof if plan.regrouping is none { same_links_equate_the_same(self, with_pair, without_pair) }

  regrouping = plan.regrouping else return Preview { effect: :still_equal, overlaps: [] }
  before = View {
    index: self,
    regrouping,
    standard: regrouping.before,
    approved: proof_only(@approved()),
  }

  after = View {
    index: self,
    regrouping,
    standard: regrouping.after,
    approved: proof_only(plan.applied_to(@approved())),
  }

  prove before.is_right() by {
    pairs.more_pairs_link_more(@approved().setting(plan.first, plan.second, false), @approved())
    prove every character: Character {
      before.standard_of(character) == @equivalences.standard(character)
    }
  }

  prove after.is_right()
  (joined, apart) = if plan.is_approval { (after, before) } else { (before, after) }

  affected = @affected_by(regrouping)
  proof {
    leaves_others_alone(joined, affected)
    leaves_others_alone(apart, affected)
  }

  var overlaps = @overlaps_of(affected, joined, apart)
  overlaps.sort_by(overlap => overlap.groups[0][0].id)
  Preview { effect: :rehashed(affected.size), overlaps }
}

proof fn same_links_equate_the_same(index: NameIndex, first: Pairs, second: Pairs) {
  require every a: Character {
    every b: Character { first.links(a, b) == second.links(a, b) }
  }

  claim every a: RecordId {
    every b: RecordId {
      index.are_equal(first, a, b) == index.are_equal(second, a, b)
    }
  }
}

// A record that isn't affected has the same standard forms in this view as it has now.
spec fn View.only_changes(self, affected: [RecordId]) -> Bool {
  every id: RecordId {
    if @index.name(id) is some(name) and not affected.has(id) {
      @forms(id) == @index.equivalences.forms(name) and @index.table.hashes.get(id) == @hash_of(id)
    }
  }
}

proof fn leaves_others_alone(view: View, affected: [RecordId]) {
  require every id: RecordId {
    affected.has(id) == view.index.is_affected(id, view.regrouping)
  }

  claim view.only_changes(affected)

  prove every id: RecordId {
    if view.index.name(id) is some(name) and not affected.has(id) {
      view.forms(id) == view.index.equivalences.forms(name)
    }
  }
}

spec fn NameIndex.has_views(self, joined: View, apart: View) -> Bool {
  joined.is_right()
    and apart.is_right()
    and identical(joined.index, self)
    and identical(apart.index, self)
}

spec fn NameIndex.has_each_once(self, ids: [RecordId]) -> Bool {
  ids.all(id => @names.has(id)) and ids.all_distinct(id => id)
}

spec fn differ(joined: View, apart: View, a: RecordId, b: RecordId) -> Bool {
  joined.are_equal(a, b) and not apart.are_equal(a, b)
}

// Every overlap has an affected record. Its others are affected too, or else they keep their hash
// and so are in the table under it now.
fn NameIndex.overlaps_of(self, affected: [RecordId], joined: View, apart: View) -> List<Overlap> {
  proved require @has_views(joined, apart) and @has_each_once(affected)
  proved require joined.only_changes(affected) and apart.only_changes(affected)
  claim result.all(overlap => @is_overlap(overlap, joined.approved, apart.approved))
  claim share_no_record(result)
  claim every a: RecordId {
    every b: RecordId {
      if differ(joined, apart, a, b) { are_listed_together(result, a, b) }
    }
  }

  hashed = joined.by_hash(affected)
  runs = hashed.chunks_by(record => record.hash)
  proof runs_have_a_hash_each(hashed)

  var overlaps = List<Overlap>()
  for done, run in runs {
    invariant every id: RecordId {
      overlaps.count(overlap => overlap.has(id))
        <= Int(any at in 0..done { runs[at][0].hash == joined.hash_of(id) })
    }

    invariant every a: RecordId {
      every b: RecordId {
        if differ(joined, apart, a, b)
            and (any at in 0..done { runs[at][0].hash == joined.hash_of(a) }) {
          are_listed_together(overlaps, a, b)
        }
      }
    }

    hash = run[0].hash
    candidates = @candidates(run)
    prove every id: RecordId {
      if affected.has(id) and joined.hash_of(id) == hash { run.has(Hashed { id, hash }) }
    }

    overlaps.append(@overlaps_among(candidates, hash, joined, apart))
  }

  proof {
    forms_decide(joined)
    forms_decide(apart)
  }

  prove every id in affected {
    any at in 0..runs.size { runs[at][0].hash == joined.hash_of(id) }
  }

  prove every a: RecordId {
    every b: RecordId {
      if differ(joined, apart, a, b) {
        (affected.has(a) or affected.has(b)) and joined.hash_of(a) == joined.hash_of(b)
      }
    }
  }

  overlaps
}

fn View.by_hash(self, ids: [RecordId]) -> List<Hashed> {
  proved require @index.has_each_once(ids)
  claim result.sorted((first, second) => first.hash < second.hash)
  claim every record in result { ids.has(record.id) }
  claim every id in ids { result.has(Hashed { id, hash: @hash_of(id) }) }

  var hashed = ids.map(id => Hashed { id, hash: @hash(id) })
  hashed.sort_by_int(record => record.hash)
  hashed
}

// In a sorted list, each hash has one run, which has all of that hash's records.
proof fn runs_have_a_hash_each(hashed: [Hashed]) {
  spec runs = hashed.chunks_by(record => record.hash)

  require hashed.sorted((first, second) => first.hash < second.hash)
  decreases hashed.size

  claim every run in runs {
    every record: Hashed {
      run.has(record) == (hashed.has(record) and record.hash == run[0].hash)
    }
  }

  claim every record in hashed {
    any run in runs { run[0].hash == record.hash }
  }

  claim every at in 0..runs.size {
    every earlier in 0..at { runs[earlier][0].hash != runs[at][0].hash }
  }

  if runs.first() is some(first) {
    rest = hashed[first.size..]
    runs_have_a_hash_each(rest)
    prove runs == [first] + rest.chunks_by(record => record.hash) and first == hashed[..first.size]
    prove every record in first { record.hash == hashed[0].hash }
    prove every record in rest { record.hash > hashed[0].hash }
  }
}

// Returns a run of records that would have one hash, and those that are filed under it now.
fn NameIndex.candidates(self, run: [Hashed]) -> List<RecordId> {
  proved require run.size > 0 and run.all(record => @names.has(record.id))
  claim @has_each_once(result)
  claim every record in run { result.has(record.id) }
  claim every id: RecordId {
    if @table.hashes.get(id) == run[0].hash { result.has(id) }
  }

  var ids = run.map(record => record.id)
  spec all = ids + @table.records(run[0].hash).remaining()
  for id in @table.records(run[0].hash) {
    invariant ids + _rest.remaining() == all
    decreases _rest.remaining().size

    ids.push(id)
  }

  in_order(ids)
}

// The candidates share a hash, which may be by chance, so they're grouped by their whole names. Any
// that only have this hash until the change are left out, since their own new hash lists them.
fn NameIndex.overlaps_among(
  self,
  candidates: [RecordId],
  hash: u32,
  joined: View,
  apart: View,
) -> List<Overlap> {
  proved require @has_views(joined, apart) and @has_each_once(candidates)
  proved require every id: RecordId {
    if @names.has(id) and joined.hash_of(id) == hash { candidates.has(id) }
  }

  claim result.all(overlap => @is_overlap(overlap, joined.approved, apart.approved))
  claim every id: RecordId {
    result.count(overlap => overlap.has(id)) <= Int(joined.hash_of(id) == hash)
  }

  claim every a: RecordId {
    every b: RecordId {
      if differ(joined, apart, a, b) and joined.hash_of(a) == hash {
        are_listed_together(result, a, b)
      }
    }
  }

  prove every a: RecordId {
    every b: RecordId {
      if joined.are_equal(a, b) {
        joined.hash_of(a) == joined.hash_of(b)
          and @names.has(a)
          and @names.has(b)
          and apart.are_equal(a, a)
      }
    }
  } by {
    forms_decide(joined)
    forms_decide(apart)
  }

  var overlaps = List<Overlap>()
  if candidates.size < 2 { return overlaps }

  groups = joined.groups(candidates)
  for done, equal in groups {
    invariant overlaps.all(overlap => @is_overlap(overlap, joined.approved, apart.approved))
    invariant every id: RecordId {
      overlaps.count(overlap => overlap.has(id))
        <= Int(joined.hash_of(id) == hash and any at in 0..done { groups[at].has(id) })
    }

    invariant every group in groups[..done] {
      every a in group {
        every b in group {
          if not apart.are_equal(a, b) and joined.hash_of(a) == hash {
            are_listed_together(overlaps, a, b)
          }
        }
      }
    }

    if @split(equal, joined, apart) is some(overlap) and joined.hash(equal[0]) == hash {
      overlaps.push(overlap)
    }
  }

  overlaps
}

// Groups records that are equal with the pair, or returns none if they're all equal without it too.
fn NameIndex.split(self, equal: [RecordId], joined: View, apart: View) -> Overlap? {
  proved require @has_views(joined, apart) and @has_each_once(equal)
  proved require every a in equal {
    every b in equal { joined.are_equal(a, b) }
  }

  claim if result is some(overlap) { @is_overlap(overlap, joined.approved, apart.approved) }
  claim if result is some(overlap) {
    every id: RecordId { overlap.has(id) == equal.has(id) }
  }

  claim if result is none {
    every a in equal {
      every b in equal { apart.are_equal(a, b) }
    }
  }

  groups = apart.groups(equal)
  if groups.size < 2 { return none }
  Overlap { groups: groups.map(ids => @records(ids)) }
}

fn NameIndex.records(self, ids: [RecordId]) -> List<Record> {
  claim result.size == ids.size
  claim every at, record in result { record.id == ids[at] and @name(record.id) == record.name }

  ids.map(id => Record { id, name: @filed_name(id) })
}

// The index as it is on one side of a change, where the regrouped characters have this standard
// form and these pairs are approved.
type View {
  index: read NameIndex,
  regrouping: read Regrouping,
  standard: Standard,
  approved: ProofOnly<Pairs>,
}

// The view's standard forms stand for its pairs.
spec fn View.is_right(self) -> Bool {
  opaque

  every a: Character {
    every b: Character {
      (@standard_of(a) == @standard_of(b)) == @approved.links(a, b)
    }
  }
}

fn View.standard_of(self, character: Character) -> Standard {
  if @regrouping.characters.has(character) { return @standard }
  @index.equivalences.standard(character)
}

spec fn View.forms(self, id: RecordId) -> [Standard] {
  opaque

  name = @index.name(id) else return []
  characters_of(name).map(character => @standard_of(character))
}

spec fn View.hash_of(self, id: RecordId) -> u32 {
  opaque

  standardized.hash_of(@forms(id), @index.seed)
}

spec fn View.are_equal(self, a: RecordId, b: RecordId) -> Bool { @index.are_equal(@approved, a, b) }

proof fn forms_decide(view: View) {
  require view.is_right()
  claim every a: RecordId {
    every b: RecordId {
      view.are_equal(a, b)
        == (view.index.names.has(a) and view.index.names.has(b) and view.forms(a) == view.forms(b))
    }
  }
}

fn View.hash(self, id: RecordId) -> u32 {
  proved require @index.names.has(id)
  claim result == @hash_of(id)

  standardized.hash(@index.filed_name(id), @index.seed, character => @standard_of(character))
}

// Splits records into groups whose names are equal, and keeps their order.
fn View.groups(self, ids: [RecordId]) -> List<List<RecordId>> {
  proved require @is_right() and ids.all(id => @index.names.has(id)) and ids.all_distinct(id => id)
  claim every group in result { group.size > 0 and group.all_distinct(id => id) }
  claim every group in result {
    every id in group { ids.has(id) }
  }

  claim every id in ids {
    any group in result { group.has(id) }
  }

  claim every at, group in result {
    every other_at, other in result {
      every a in group {
        every b in other { @are_equal(a, b) == (at == other_at) }
      }
    }
  }

  proof forms_decide(self)
  by_name = ids.group_by(id => @standard_name(id))
  prove every id in ids { @standard_name(id) == @forms(id) }
  prove every forms, group in by_name {
    identical(group, ids.filter(id => @standard_name(id) == forms))
  }

  prove every forms, group in by_name { group.all_distinct(id => id) } by {
    filter_repeats_nothing(ids, id => @standard_name(id) == forms)
  }

  prove every forms, group in by_name {
    every id in group { ids.has(id) and @forms(id) == forms }
  }

  prove by_name.entry_list().all_distinct(entry => entry.key)
  by_name.values()
}

proof fn filter_repeats_nothing(ids: [RecordId], keep: fn(RecordId) -> Bool) {
  require ids.all_distinct(id => id)
  claim ids.filter(keep).all_distinct(id => id)
}

fn View.standard_name(self, id: RecordId) -> List<Standard> {
  claim result == @forms(id)

  characters(@index.filed_name(id)).map(character => @standard_of(character))
}
