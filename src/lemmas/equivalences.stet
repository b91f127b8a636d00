// Lemmas that tie standard forms to the approved pairs.

part of equivalences

pub proof fn forms_tell_names_apart(list: Equivalences, first: Str, second: Str) {
  claim (list.forms(first) == list.forms(second)) == list.approved.equates(first, second)
}

// The standard forms that a plan leads to stand for the pairs that it leads to.
pub proof fn regroups_rightly(list: Equivalences, plan: Plan, a: Character, b: Character) {
  require list.is_right(plan)
  claim (list.standard_after(plan, a) == list.standard_after(plan, b))
    == plan.applied_to(list.approved).links(a, b)

  (before, after) = (list.approved, plan.applied_to(list.approved))
  Plan { first, second, .. } = plan
  if plan.is_approval {
    pairs.joins_two_classes(before, after, first, second, a, b)
    if not before.has(first, second) {
      pairs.more_pairs_link_more(before, before.setting(first, second, false))
      pairs.more_pairs_link_more(before.setting(first, second, false), before)
    }
  } else {
    pairs.more_pairs_link_more(after, before)
    if before.has(first, second) {
      pairs.joins_two_classes(after, before, first, second, a, b)
    } else {
      pairs.more_pairs_link_more(before, after)
    }

    pairs.shares_class(after, first, a, b)
    pairs.shares_class(after, second, a, b)
    pairs.links_chain(after, first, second, a)
  }
}
