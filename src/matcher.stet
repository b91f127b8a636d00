// Tries one pattern on many names.
//
// It takes the pattern's tokens from the last to the first, and keeps track of which endings of the
// name they fit. Nothing is ever tried twice, so the time is at most the two lengths multiplied.

part lemmas/matcher

import ./characters { Character, characters }
import ./equivalences { Equivalences, Standard }
import ./fitting { letters_of, without_spaces }
import ./letters { Letter, Reading }
import ./patterns { Token, is_space, space, wide_space }

// The standard forms of the two spaces.
pub type Spaces { narrow: Standard, wide: Standard }

pub fn Spaces.of(variants: Equivalences) -> Spaces {
  Spaces { narrow: variants.standard(space), wide: variants.standard(wide_space) }
}

// A character may be skipped if it has the same standard form as a space.
pub fn Spaces.has(self, form: Standard) -> Bool { form == @narrow or form == @wide }

// The standard forms that a letter counts as. A 々 keeps its own beside that of what it repeats, or
// a lookup would miss names that a search finds, as when 々 is approved as a variant of 〻.
data Forms { written: Standard, meant: Standard, may_skip: Bool }

fn Forms.of(letter: Letter, variants: Equivalences, reading: Reading, spaces: Spaces) -> Forms {
  written = variants.standard(letter.written)
  if not letter.is_copy() or reading is :as_written {
    return Forms { written, meant: written, may_skip: spaces.has(written) }
  }

  meant = variants.standard(letter.meant)
  Forms { written, meant, may_skip: spaces.has(written) or spaces.has(meant) }
}

fn Forms.has(self, form: Standard) -> Bool { form == @written or form == @meant }
fn Forms.is_like(self, other: Forms) -> Bool { @has(other.written) or @has(other.meant) }

// What a token asks of a name. A wildcard has no forms, since any character will do.
data Step { forms: Forms?, is_optional: Bool, repeats: Bool }

fn Step.takes(self, found: Forms) -> Bool {
  wanted = @forms else return true
  wanted.is_like(found)
}

fn step_for(token: Token, variants: Equivalences, reading: Reading, spaces: Spaces) -> Step {
  match token {
    :any_one => Step { forms: none, is_optional: false, repeats: false }
    :any_run => Step { forms: none, is_optional: true, repeats: true }
    :ordinary(letter) => {
      forms = Forms.of(letter, variants, reading, spaces)
      Step { forms, is_optional: forms.may_skip, repeats: false }
    }
  }
}

// `forms` and `fits_from` are scratch space, which is kept so that each name needn't allocate.
pub type Matcher {
  variants: read Equivalences,
  reading: Reading,
  spaces: Spaces,
  tokens: ProofOnly<List<Token>>,
  steps: List<Step>,
  forms: List<Forms> = [],
  fits_from: List<Bool> = [],
}
  claim @spaces == Spaces.of(@variants)
  claim @steps == @tokens.map(token => step_for(token, @variants, @reading, @spaces))

pub spec fn Matcher.accepts(self, name: Str) -> Bool {
  fitting.fits_name(@variants.approved, @reading, @tokens, name)
}

pub fn Matcher.new(tokens: [Token], variants: read Equivalences, reading: Reading) -> Matcher {
  claim every name: Text {
    result.accepts(name) == fitting.fits_name(variants.approved, reading, tokens, name)
  } by {
    fitting.merging_changes_nothing(variants.approved, reading, tokens, letters_of(name))
  }

  spaces = Spaces.of(variants)
  merged = patterns.merge_runs(tokens)
  steps = merged.map(token => step_for(token, variants, reading, spaces))
  Matcher { variants, reading, spaces, tokens: proof_only(merged), steps }
}

pub fn Matcher.fits(edit self, name: Str) -> Bool {
  claim result == (old self).accepts(name)
  claim every other: Text { @accepts(other) == (old self).accepts(other) }

  spec (approved, kept) = (@variants.approved, letters_of(name))
  read_forms(edit @forms, name, @variants, @reading, @spaces)

  // With no steps yet, an ending fits only if all of it can be skipped.
  @fits_from.clear()
  @fits_from.grow_to(@forms.size + 1, true)
  for at, form in reverse @forms {
    invariant every done in at..=kept.size {
      @fits_from[done] == fitting.fits(approved, @reading, [], kept[done..])
    }

    @fits_from[at] = form.may_skip and @fits_from[at + 1]
  }

  for at, step in reverse @steps {
    // Each entry says whether the tokens so far fit that ending of the name.
    invariant is_right(@fits_from, @variants, @reading, @tokens[at..], kept)

    spec before = @fits_from
    prepend(edit @fits_from, step, @forms)
    proof stays_right(before, @fits_from, @forms, @variants, @reading, @tokens[at..], kept, 0)
    if not @fits_from.has(true) {
      proof fitting.needs_its_ending(approved, @reading, @tokens, kept, at)
      return false
    }
  }

  @fits_from[0]
}

fn read_forms(
  edit forms: List<Forms>,
  name: Str,
  variants: Equivalences,
  reading: Reading,
  spaces: Spaces,
) {
  spec all = letters_of(name).map(letter => Forms.of(letter, variants, reading, spaces))

  claim forms == all

  forms.clear()
  var before: Character? = none
  for character in characters(name) {
    spec unread = fitting.letters_from(without_spaces(_rest.remaining()), before)

    invariant forms + unread.map(next => Forms.of(next, variants, reading, spaces)) == all

    if is_space(character) { continue }
    letter = Letter(character, before)
    forms.push(Forms.of(letter, variants, reading, spaces))
    before = letter.meant
  }
}

// `fits_from[at]` says whether the steps so far fit `forms[at..]`. This puts one more before them.
fn prepend(edit fits_from: [Bool], step: Step, forms: [Forms]) {
  require fits_from.size == forms.size + 1
  claim every at in 0..=forms.size { follows(old fits_from, fits_from, step, forms, at) }

  var rest_fits_after = fits_from[forms.size]
  fits_from[forms.size] = step.is_optional and rest_fits_after
  for at, form in reverse forms {
    invariant rest_fits_after == (old fits_from)[at]

    rest_fits_here = fits_from[at]
    by_pairing = step.takes(form) and rest_fits_after
    by_skipping_step = step.is_optional and rest_fits_here
    by_passing_form = (step.repeats or form.may_skip) and fits_from[at + 1]
    fits_from[at] = by_pairing or by_skipping_step or by_passing_form
    rest_fits_after = rest_fits_here
  }
}
