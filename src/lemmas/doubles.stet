// Lemmas about the doubles that a name has.

part of doubles

// A change leaves a name's mixed doubles alone unless it regroups one of its characters, and even
// then it can only part those of the old standard form.
pub proof fn a_change_keeps_other_doubles(
  name: [Character],
  standard: Standard,
  before: Equivalences,
  after: Equivalences,
  plan: Plan,
) {
  require before.is_right(plan)
  require every character: Character {
    after.standard(character) == before.standard_after(plan, character)
  }

  claim if plan.regrouping is some(regrouping)
      and name.any(character => regrouping.characters.has(character)) {
    standard == regrouping.before
      or has_mixed_double(name, standard, after)
      or not has_mixed_double(name, standard, before)
  } else {
    has_mixed_double(name, standard, after) == has_mixed_double(name, standard, before)
  }

  pairs.more_pairs_link_more(
    before.approved.setting(plan.first, plan.second, false),
    before.approved,
  )
}

// Two characters of a class are either the same or different, so the two kinds leave no double out.
pub proof fn every_double_is_plain_or_mixed(name: [Character], class: Class) {
  claim if has_double(name, class) {
    any first in name {
      class.has(first)
        and (has_plain_double(name, first)
          or any second in name { class.has(second) and second != first })
    }
  }
}
