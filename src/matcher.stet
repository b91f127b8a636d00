// Tries one pattern on many names.
//
// It takes the pattern's tokens from the last to the first, and keeps track of which endings of the
// name they fit. Nothing is ever tried twice, so the time is at most the two lengths multiplied.

part lemmas/matcher

import ./characters { Character, characters, characters_of }
import ./equivalences { Equivalences, Standard }
import ./fitting { without_spaces }
import ./patterns { Token, is_space, space, wide_space }

// The standard forms of the two spaces.
pub type Spaces { narrow: Standard, wide: Standard }

pub fn Spaces.of(variants: Equivalences) -> Spaces {
  Spaces { narrow: variants.standard(space), wide: variants.standard(wide_space) }
}

// A character may be skipped if it has the same standard form as a space.
pub fn Spaces.has(self, form: Standard) -> Bool { form == @narrow or form == @wide }

// What a token asks of a name. A wildcard has no form, since any character will do.
data Step { form: Standard?, is_optional: Bool, repeats: Bool }

fn step_for(token: Token, variants: Equivalences, spaces: Spaces) -> Step {
  match token {
    :any_one => Step { form: none, is_optional: false, repeats: false }
    :any_run => Step { form: none, is_optional: true, repeats: true }
    :ordinary(letter) => {
      form = variants.standard(letter.written)
      Step { form, is_optional: spaces.has(form), repeats: false }
    }
  }
}

// `forms` and `fits_from` are scratch space, which is kept so that each name needn't allocate.
pub type Matcher {
  variants: read Equivalences,
  spaces: Spaces,
  tokens: ProofOnly<List<Token>>,
  steps: List<Step>,
  forms: List<Standard> = [],
  fits_from: List<Bool> = [],
}
  claim @spaces == Spaces.of(@variants)
  claim @steps == @tokens.map(token => step_for(token, @variants, @spaces))

pub spec fn Matcher.accepts(self, name: Str) -> Bool {
  fitting.fits_name(@variants.approved, @tokens, name)
}

pub fn Matcher.new(tokens: [Token], variants: read Equivalences) -> Matcher {
  claim every name: Text {
    result.accepts(name) == fitting.fits_name(variants.approved, tokens, name)
  } by {
    fitting.merging_changes_nothing(variants.approved, tokens, without_spaces(characters_of(name)))
  }

  spaces = Spaces.of(variants)
  merged = patterns.merge_runs(tokens)
  steps = merged.map(token => step_for(token, variants, spaces))
  Matcher { variants, spaces, tokens: proof_only(merged), steps }
}

pub fn Matcher.fits(edit self, name: Str) -> Bool {
  claim result == (old self).accepts(name)
  claim every other: Text { @accepts(other) == (old self).accepts(other) }

  spec (approved, kept) = (@variants.approved, without_spaces(characters_of(name)))
  read_forms(edit @forms, name, @variants)

  // With no steps yet, an ending fits only if all of it can be skipped.
  @fits_from.clear()
  @fits_from.grow_to(@forms.size + 1, true)
  for at, form in reverse @forms {
    invariant every done in at..=kept.size {
      @fits_from[done] == fitting.fits(approved, [], kept[done..])
    }

    @fits_from[at] = @spaces.has(form) and @fits_from[at + 1]
  }

  for at, step in reverse @steps {
    // Each entry says whether the tokens so far fit that ending of the name.
    invariant is_right(@fits_from, @variants, @tokens[at..], kept)

    spec before = @fits_from
    prepend(edit @fits_from, step, @forms, @spaces)
    proof stays_right(before, @fits_from, @forms, @variants, @tokens[at..], kept, 0)
    if not @fits_from.has(true) {
      proof fitting.needs_its_ending(approved, @tokens, kept, at)
      return false
    }
  }

  @fits_from[0]
}

fn read_forms(edit forms: List<Standard>, name: Str, variants: Equivalences) {
  spec all = without_spaces(characters_of(name)).map(character => variants.standard(character))

  claim forms == all

  forms.clear()
  for character in characters(name) {
    invariant forms + without_spaces(_rest.remaining()).map(next => variants.standard(next)) == all

    if not is_space(character) { forms.push(variants.standard(character)) }
  }
}

// `fits_from[at]` says whether the steps so far fit `forms[at..]`. This puts one more before them.
fn prepend(edit fits_from: [Bool], step: Step, forms: [Standard], spaces: Spaces) {
  require fits_from.size == forms.size + 1
  claim every at in 0..=forms.size { follows(old fits_from, fits_from, step, forms, spaces, at) }

  var rest_fits_after = fits_from[forms.size]
  fits_from[forms.size] = step.is_optional and rest_fits_after
  for at, form in reverse forms {
    invariant rest_fits_after == (old fits_from)[at]

    rest_fits_here = fits_from[at]
    by_pairing = (step.form is none or step.form == form) and rest_fits_after
    by_skipping_step = step.is_optional and rest_fits_here
    by_passing_form = (step.repeats or spaces.has(form)) and fits_from[at + 1]
    fits_from[at] = by_pairing or by_skipping_step or by_passing_form
    rest_fits_after = rest_fits_here
  }
}
