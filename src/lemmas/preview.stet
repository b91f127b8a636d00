// Lemmas for the claims on a preview.

part of itaiji

proof fn same_links_equate_the_same(index: NameIndex, first: Pairs, second: Pairs) {
  require every a: Character {
    every b: Character { first.links(a, b) == second.links(a, b) }
  }

  claim every a: RecordId {
    every b: RecordId {
      index.are_equal(first, a, b) == index.are_equal(second, a, b)
    }
  }
}

proof fn leaves_others_alone(view: View, affected: [RecordId]) {
  require every id: RecordId {
    affected.has(id) == view.index.is_affected(id, view.regrouping)
  }

  claim view.only_changes(affected)

  prove every id: RecordId {
    if view.index.name(id) is some(name) and not affected.has(id) {
      view.forms(id) == view.index.equivalences.forms(name)
    }
  }
}

// In a sorted list, each hash has one run, which has all of that hash's records.
proof fn runs_have_a_hash_each(hashed: [Hashed]) {
  spec runs = hashed.chunks_by(record => record.hash)

  require hashed.sorted((first, second) => first.hash < second.hash)
  decreases hashed.size

  claim every run in runs {
    every record: Hashed {
      run.has(record) == (hashed.has(record) and record.hash == run[0].hash)
    }
  }

  claim every record in hashed {
    any run in runs { run[0].hash == record.hash }
  }

  claim every at in 0..runs.size {
    every earlier in 0..at { runs[earlier][0].hash != runs[at][0].hash }
  }

  if runs.first() is some(first) {
    rest = hashed[first.size..]
    runs_have_a_hash_each(rest)
    prove runs == [first] + rest.chunks_by(record => record.hash) and first == hashed[..first.size]
    prove every record in first { record.hash == hashed[0].hash }
    prove every record in rest { record.hash > hashed[0].hash }
  }
}

proof fn forms_decide(view: View) {
  require view.is_right()
  claim every a: RecordId {
    every b: RecordId {
      view.are_equal(a, b)
        == (view.index.names.has(a) and view.index.names.has(b) and view.forms(a) == view.forms(b))
    }
  }
}

proof fn filter_repeats_nothing(ids: [RecordId], keep: fn(RecordId) -> Bool) {
  require ids.all_distinct(id => id)
  claim ids.filter(keep).all_distinct(id => id)
}
