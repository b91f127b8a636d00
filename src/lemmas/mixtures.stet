// A lemma about the forms that a name mixes.

part of mixtures

// A change leaves a name's mixtures alone unless it regroups one of its characters, and even then
// it can only part those of the old form.
pub proof fn mixes_as_before(
  name: [Character],
  form: Standard,
  before: Equivalences,
  after: Equivalences,
  plan: Plan,
) {
  require before.is_right(plan)
  require every character: Character {
    after.standard(character) == before.standard_after(plan, character)
  }

  claim if plan.regrouping is some(regrouping)
      and name.any(character => regrouping.characters.has(character)) {
    form == regrouping.before or mixes(name, form, after) or not mixes(name, form, before)
  } else {
    mixes(name, form, after) == mixes(name, form, before)
  }

  pairs.more_pairs_link_more(
    before.approved.setting(plan.first, plan.second, false),
    before.approved,
  )
}
