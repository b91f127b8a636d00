// Ties the matcher's list of endings to the definition of fitting.

part of matcher

spec fn is_right(
  fits_from: [Bool],
  variants: Equivalences,
  reading: Reading,
  tokens: [Token],
  name: [Letter],
) -> Bool {
  fits_from.size == name.size + 1 and every at in 0..=name.size {
    fits_from[at] == fitting.fits(variants.approved, reading, tokens, name[at..])
  }
}

// How one entry follows from its neighbors when a step is put in front.
spec fn follows(before: [Bool], after: [Bool], step: Step, forms: [Forms], at: Int) -> Bool {
  if not (0 <= at <= forms.size and before.size == forms.size + 1 and after.size == before.size) {
    return false
  }

  if at == forms.size { return after[at] == (step.is_optional and before[at]) }
  after[at]
    == ((step.is_optional and before[at])
      or (step.takes(forms[at]) and before[at + 1])
      or ((step.repeats or forms[at].may_skip) and after[at + 1]))
}

proof fn stays_right(
  before: [Bool],
  after: [Bool],
  forms: [Forms],
  variants: Equivalences,
  reading: Reading,
  tokens: [Token],
  name: [Letter],
  start: Int,
) {
  spec spaces = Spaces.of(variants)

  require tokens.size > 0, 0 <= start <= name.size, after.size == before.size
  require forms == name.map(letter => Forms.of(letter, variants, reading, spaces))
  require is_right(before, variants, reading, tokens[1..], name)
  require every at in 0..=forms.size {
    follows(before, after, step_for(tokens[0], variants, reading, spaces), forms, at)
  }

  decreases name.size - start

  claim every at in start..=name.size {
    after[at] == fitting.fits(variants.approved, reading, tokens, name[at..])
  }

  if start < name.size {
    stays_right(before, after, forms, variants, reading, tokens, name, start + 1)
  }
}
