// Shows what a change to the equivalences would do, without making it.

part of itaiji

// It owns its name, so that a preview can be kept after the index has changed.
pub data Record { id: RecordId, name: Text }

// Two or more groups of records that searches tell apart without the pair, and not with it. Within
// a group, the names are equal either way.
pub data Overlap { groups: List<List<Record>> }

// Overlaps and their groups are in order of their first records, and records are in order of id.
pub data Preview { effect: Effect, overlaps: List<Overlap> }

// True if both records exist, and these pairs make their names equal.
pub spec fn NameIndex.are_equal(self, approved: Pairs, a: RecordId, b: RecordId) -> Bool {
  opaque

  @name(a) is some(first) and @name(b) is some(second) and approved.equates(first, second)
}

pub spec fn Overlap.has(self, id: RecordId) -> Bool {
  opaque

  any group in @groups { group.any(record => record.id == id) }
}

// All of an overlap's names are equal by the `joined` pairs, and by the `apart` ones just if
// they're in the same group. Each record is listed once, with its own spelling.
pub spec fn NameIndex.is_overlap(self, overlap: Overlap, joined: Pairs, apart: Pairs) -> Bool {
  opaque

  groups = overlap.groups
  groups.size >= 2
    and (every group in groups { group.size > 0 and group.all_distinct(record => record.id) })
    and (every group in groups { group.all(record => @name(record.id) == record.name) })
    and every at, group in groups {
      every other_at, other in groups {
        every a in group {
          every b in other {
            @are_equal(joined, a.id, b.id) and @are_equal(apart, a.id, b.id) == (at == other_at)
          }
        }
      }
    }
}

pub spec fn are_listed_together(overlaps: [Overlap], a: RecordId, b: RecordId) -> Bool {
  any overlap in overlaps { overlap.has(a) and overlap.has(b) }
}

pub spec fn share_no_record(overlaps: [Overlap]) -> Bool {
  every id: RecordId { overlaps.count(overlap => overlap.has(id)) <= 1 }
}

// Lists the names that an approval would make indistinguishable in searches, or that a withdrawal
// would set apart. It refuses the same changes as `apply`. It says nothing of lookups, and only
// holds until the index changes, so call it just before `apply`.
pub fn NameIndex.preview(self, change: Change) -> Preview fails Refusal {
  spec is_approval = change is :approve(_, _)
  spec with_pair = if is_approval { change.applied_to(@approved()) } else { @approved() }
  spec without_pair = if is_approval { @approved() } else { change.applied_to(@approved()) }

  claim succeeds == change.is_valid(@approved())
  claim never panics
  claim if succeeds { result.effect == @effect_of(change) }
  claim if succeeds {
    result.overlaps.all(overlap => @is_overlap(overlap, with_pair, without_pair))
  }

  claim if succeeds { share_no_record(result.overlaps) }

  // No two names are ever joined, or set apart, without the preview showing it.
  claim if succeeds {
    every a: RecordId {
      every b: RecordId {
        if @are_equal(with_pair, a, b) and not @are_equal(without_pair, a, b) {
          are_listed_together(result.overlaps, a, b)
        }
      }
    }
  }

  plan = @plan(change)
  spec changed = plan.applied_to(@approved())
  prove every a: Character {
    every b: Character {
      (@equivalences.standard_after(plan, a) == @equivalences.standard_after(plan, b))
        == changed.links(a, b)
    }
  } by {
    equivalences.regroups_rightly(@equivalences, plan, a, b)
  }

  proof if plan.regrouping is none { same_links_equate_the_same(self, with_pair, without_pair) }

  regrouping = plan.regrouping else return Preview { effect: :still_equal, overlaps: [] }
  before = View {
    index: self,
    regrouping,
    standard: regrouping.before,
    approved: proof_only(@approved()),
  }

  after = View {
    index: self,
    regrouping,
    standard: regrouping.after,
    approved: proof_only(plan.applied_to(@approved())),
  }

  prove before.is_right() by {
    pairs.more_pairs_link_more(@approved().setting(plan.first, plan.second, false), @approved())
    prove every character: Character {
      before.standard_of(character) == @equivalences.standard(character)
    }
  }

  prove after.is_right()
  (joined, apart) = if plan.is_approval { (after, before) } else { (before, after) }

  affected = @affected_by(regrouping)
  proof {
    leaves_others_alone(joined, affected)
    leaves_others_alone(apart, affected)
  }

  var overlaps = @overlaps_of(affected, joined, apart)
  overlaps.sort_by(overlap => overlap.groups[0][0].id)
  Preview { effect: :rehashed(affected.size), overlaps }
}
