// Finds the overlaps that a preview lists.

part of itaiji

spec fn NameIndex.has_views(self, joined: View, apart: View) -> Bool {
  joined.is_right()
    and apart.is_right()
    and identical(joined.index, self)
    and identical(apart.index, self)
}

spec fn NameIndex.has_each_once(self, ids: [RecordId]) -> Bool {
  ids.all(id => @names.has(id)) and ids.all_distinct(id => id)
}

spec fn differ(joined: View, apart: View, a: RecordId, b: RecordId) -> Bool {
  joined.are_equal(a, b) and not apart.are_equal(a, b)
}

// Every overlap has an affected record. Its others are affected too, or else they keep their hash
// and so are in the table under it now.
fn NameIndex.overlaps_of(self, affected: [RecordId], joined: View, apart: View) -> List<Overlap> {
  proved require @has_views(joined, apart) and @has_each_once(affected)
  proved require joined.only_changes(affected) and apart.only_changes(affected)
  claim result.all(overlap => @is_overlap(overlap, joined.approved, apart.approved))
  claim share_no_record(result)
  claim every a: RecordId {
    every b: RecordId {
      if differ(joined, apart, a, b) { are_listed_together(result, a, b) }
    }
  }

  hashed = joined.by_hash(affected)
  runs = hashed.chunks_by(record => record.hash)
  proof runs_have_a_hash_each(hashed)

  var overlaps = List<Overlap>()
  for done, run in runs {
    invariant every id: RecordId {
      overlaps.count(overlap => overlap.has(id))
        <= Int(any at in 0..done { runs[at][0].hash == joined.hash_of(id) })
    }

    invariant every a: RecordId {
      every b: RecordId {
        if differ(joined, apart, a, b)
            and (any at in 0..done { runs[at][0].hash == joined.hash_of(a) }) {
          are_listed_together(overlaps, a, b)
        }
      }
    }

    hash = run[0].hash
    candidates = @candidates(run)
    prove every id: RecordId {
      if affected.has(id) and joined.hash_of(id) == hash { run.has(Hashed { id, hash }) }
    }

    overlaps.append(@overlaps_among(candidates, hash, joined, apart))
  }

  proof {
    forms_decide(joined)
    forms_decide(apart)
  }

  prove every id in affected {
    any at in 0..runs.size { runs[at][0].hash == joined.hash_of(id) }
  }

  prove every a: RecordId {
    every b: RecordId {
      if differ(joined, apart, a, b) {
        (affected.has(a) or affected.has(b)) and joined.hash_of(a) == joined.hash_of(b)
      }
    }
  }

  overlaps
}

// Returns a run of records that would have one hash, and those that are filed under it now.
fn NameIndex.candidates(self, run: [Hashed]) -> List<RecordId> {
  proved require run.size > 0 and run.all(record => @names.has(record.id))
  claim @has_each_once(result)
  claim every record in run { result.has(record.id) }
  claim every id: RecordId {
    if @table.hashes.get(id) == run[0].hash { result.has(id) }
  }

  var ids = run.map(record => record.id)
  spec all = ids + @table.records(run[0].hash).remaining()
  for id in @table.records(run[0].hash) {
    invariant ids + _rest.remaining() == all
    decreases _rest.remaining().size

    ids.push(id)
  }

  // Without this step, the proof is too long a search for a program that imports the package.
  prove every id: RecordId {
    if ids.has(id) { @names.has(id) }
  }

  in_order(ids)
}

// The candidates share a hash, which may be by chance, so they're grouped by their whole names. Any
// that only have this hash until the change are left out, since their own new hash lists them.
fn NameIndex.overlaps_among(
  self,
  candidates: [RecordId],
  hash: u32,
  joined: View,
  apart: View,
) -> List<Overlap> {
  proved require @has_views(joined, apart) and @has_each_once(candidates)
  proved require every id: RecordId {
    if @names.has(id) and joined.hash_of(id) == hash { candidates.has(id) }
  }

  claim result.all(overlap => @is_overlap(overlap, joined.approved, apart.approved))
  claim every id: RecordId {
    result.count(overlap => overlap.has(id)) <= Int(joined.hash_of(id) == hash)
  }

  claim every a: RecordId {
    every b: RecordId {
      if differ(joined, apart, a, b) and joined.hash_of(a) == hash {
        are_listed_together(result, a, b)
      }
    }
  }

  prove every a: RecordId {
    every b: RecordId {
      if joined.are_equal(a, b) {
        joined.hash_of(a) == joined.hash_of(b)
          and @names.has(a)
          and @names.has(b)
          and apart.are_equal(a, a)
      }
    }
  } by {
    forms_decide(joined)
    forms_decide(apart)
  }

  var overlaps = List<Overlap>()
  if candidates.size < 2 { return overlaps }

  groups = joined.groups(candidates)
  for done, equal in groups {
    invariant overlaps.all(overlap => @is_overlap(overlap, joined.approved, apart.approved))
    invariant every id: RecordId {
      overlaps.count(overlap => overlap.has(id))
        <= Int(joined.hash_of(id) == hash and any at in 0..done { groups[at].has(id) })
    }

    invariant every group in groups[..done] {
      every a in group {
        every b in group {
          if not apart.are_equal(a, b) and joined.hash_of(a) == hash {
            are_listed_together(overlaps, a, b)
          }
        }
      }
    }

    if @split(equal, joined, apart) is some(overlap) and joined.hash(equal[0]) == hash {
      overlaps.push(overlap)
    }
  }

  overlaps
}

// Groups records that are equal with the pair, or returns none if they're all equal without it too.
fn NameIndex.split(self, equal: [RecordId], joined: View, apart: View) -> Overlap? {
  proved require @has_views(joined, apart) and @has_each_once(equal)
  proved require every a in equal {
    every b in equal { joined.are_equal(a, b) }
  }

  claim if result is some(overlap) { @is_overlap(overlap, joined.approved, apart.approved) }
  claim if result is some(overlap) {
    every id: RecordId { overlap.has(id) == equal.has(id) }
  }

  claim if result is none {
    every a in equal {
      every b in equal { apart.are_equal(a, b) }
    }
  }

  groups = apart.groups(equal)
  if groups.size < 2 { return none }
  Overlap { groups: groups.map(ids => @records(ids)) }
}

fn NameIndex.records(self, ids: [RecordId]) -> List<Record> {
  claim result.size == ids.size
  claim every at, record in result { record.id == ids[at] and @name(record.id) == record.name }

  ids.map(id => Record { id, name: @filed_name(id) })
}
