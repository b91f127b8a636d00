// Tries one pattern on many names.
//
// It takes the pattern's tokens from the last to the first, and keeps track of which endings of the
// name they fit. Nothing is ever tried twice, so the time is at most the two lengths multiplied.

import ./characters { Character, characters }
import ./equivalences { Equivalences, Standard }
import ./patterns { Token, is_space, space, wide_space }

// The standard forms of the two spaces.
pub type Spaces { narrow: Standard, wide: Standard }

pub fn Spaces.of(variants: Equivalences) -> Spaces {
  Spaces { narrow: variants.standard(space), wide: variants.standard(wide_space) }
}

// A character may be skipped if it has the same standard form as a space.
pub fn Spaces.has(self, form: Standard) -> Bool { form == @narrow or form == @wide }

// What a token asks of a name. A wildcard has no form, since any character will do.
data Step { form: Standard?, is_optional: Bool, repeats: Bool }

fn step_for(token: Token, variants: Equivalences, spaces: Spaces) -> Step {
  match token {
    :any_one => Step { form: none, is_optional: false, repeats: false }
    :any_run => Step { form: none, is_optional: true, repeats: true }
    :ordinary(character) => {
      form = variants.standard(character)
      Step { form, is_optional: spaces.has(form), repeats: false }
    }
  }
}

// `forms` and `fits_from` are scratch space, which is kept so that each name needn't allocate.
pub type Matcher {
  variants: read Equivalences,
  spaces: Spaces,
  steps: List<Step>,
  forms: List<Standard> = [],
  fits_from: List<Bool> = [],
}

pub fn Matcher.new(tokens: [Token], variants: read Equivalences) -> Matcher {
  spaces = Spaces.of(variants)
  merged = patterns.merge_runs(tokens)
  Matcher { variants, spaces, steps: merged.map(token => step_for(token, variants, spaces)) }
}

pub fn Matcher.fits(edit self, name: Str) -> Bool {
  @forms.clear()
  for character in characters(name) {
    if not is_space(character) { @forms.push(@variants.standard(character)) }
  }

  @fits_from.clear()
  @fits_from.grow_to(@forms.size + 1, true)
  for at, form in reverse @forms { @fits_from[at] = @spaces.has(form) and @fits_from[at + 1] }

  for step in reverse @steps {
    prepend(edit @fits_from, step, @forms, @spaces)
    if not @fits_from.has(true) { return false }
  }

  @fits_from[0]
}

// `fits_from[at]` says whether the steps so far fit `forms[at..]`. This puts one more before them.
fn prepend(edit fits_from: [Bool], step: Step, forms: [Standard], spaces: Spaces) {
  require fits_from.size == forms.size + 1

  var rest_fits_after = fits_from[forms.size]
  fits_from[forms.size] = step.is_optional and rest_fits_after
  for at, form in reverse forms {
    rest_fits_here = fits_from[at]
    by_pairing = (step.form is none or step.form == form) and rest_fits_after
    by_skipping_step = step.is_optional and rest_fits_here
    by_passing_form = (step.repeats or spaces.has(form)) and fits_from[at + 1]
    fits_from[at] = by_pairing or by_skipping_step or by_passing_form
    rest_fits_after = rest_fits_here
  }
}
