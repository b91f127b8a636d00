// Shows what a change to the equivalences would do, without making it.

part of itaiji

// It owns its name, so that a preview can be kept after the index has changed.
pub data Record { id: RecordId, name: Text }

// Two or more groups of records that searches tell apart without the pair, and not with it. Within
// a group, the names are equal either way.
pub data Overlap { groups: List<List<Record>> }

// Overlaps and their groups are in order of their first records, and records are in order of id.
pub data Preview { effect: Effect, overlaps: List<Overlap> }

// Lists the names that an approval would make indistinguishable in searches, or that a withdrawal
// would set apart. It refuses the same changes as `apply`.
pub fn NameIndex.preview(self, change: Change) -> Preview fails Refusal {
  plan = @plan(change)
  regrouping = plan.regrouping else return Preview { effect: :still_equal, overlaps: [] }
  before = View { index: self, regrouping, standard: regrouping.before }
  after = View { index: self, regrouping, standard: regrouping.after }
  (joined, apart) = if plan.is_approval { (after, before) } else { (before, after) }

  // Every overlap has an affected record. Its others are affected too, or else they keep their hash
  // and so are in the table under it now.
  var affected = @affected_by(regrouping).map(id => Hashed { id, hash: joined.hash(id) })
  affected.sort_by_int(record => record.hash)

  var overlaps = List<Overlap>()
  for run in affected.chunks_by(record => record.hash) {
    var candidates = run.map(record => record.id)
    for id in @table.records(run[0].hash) { candidates.push(id) }
    overlaps.append(overlaps_among(in_order(candidates), run[0].hash, joined, apart))
  }

  overlaps.sort_by(overlap => overlap.groups[0][0].id)
  Preview { effect: :rehashed(affected.size), overlaps }
}

// The candidates share a hash, which may be by chance, so they're grouped by their whole names. Any
// that only have this hash until the change are left out, since their own new hash lists them.
fn overlaps_among(candidates: [RecordId], hash: u32, joined: View, apart: View) -> List<Overlap> {
  var overlaps = List<Overlap>()
  if candidates.size < 2 { return overlaps }

  for equal in joined.groups(candidates) {
    groups = apart.groups(equal)
    if groups.size > 1 and joined.hash(equal[0]) == hash {
      overlaps.push(Overlap { groups: groups.map(ids => apart.index.records(ids)) })
    }
  }

  overlaps
}

fn NameIndex.records(self, ids: [RecordId]) -> List<Record> {
  ids.map(id => Record { id, name: @filed_name(id) })
}

// The index as it is on one side of a change, where the regrouped characters have this standard
// form.
type View { index: read NameIndex, regrouping: read Regrouping, standard: Standard }

fn View.standard_of(self, character: Character) -> Standard {
  if @regrouping.characters.has(character) { return @standard }
  @index.equivalences.standard(character)
}

fn View.hash(self, id: RecordId) -> u32 {
  standardized.hash(@index.filed_name(id), @index.seed, character => @standard_of(character))
}

// Splits records into groups whose names are equal, and keeps their order.
fn View.groups(self, ids: [RecordId]) -> List<List<RecordId>> {
  ids.group_by(id => @standard_name(id)).values()
}

fn View.standard_name(self, id: RecordId) -> List<Standard> {
  characters(@index.filed_name(id)).map(character => @standard_of(character))
}
