// Laws about reading 々 as a copy.

part of proved

// Says what an exact match is, with no mention of 々 or of pairs. Neither text has any spaces.
pub spec fn is_spelled_by(name: [Character], pattern: [Character]) -> Bool {
  decreases name.size + pattern.size

  first = pattern.first() else return name.is_empty()
  if fitting.is_asterisk(first) {
    return is_spelled_by(name, pattern[1..])
      or (name.size > 0 and is_spelled_by(name[1..], pattern))
  }

  next = name.first() else return false
  if fitting.is_backslash(first) {
    return pattern.get(1) == next and is_spelled_by(name[1..], pattern[2..])
  }

  (fitting.is_question_mark(first) or first == next) and is_spelled_by(name[1..], pattern[1..])
}

// Reading 々 as a copy neither makes an exact match nor loses one, whatever pairs are approved.
pub proof fn exact_matches_go_by_spelling(index: NameIndex, id: RecordId, name: Str, pattern: Str) {
  require index.name(id) == name
  claim index.has_match_at(Place { id, is_exact: true }, pattern)
    == is_spelled_by(kept_characters(name), kept_characters(pattern))

  prove every a: Character {
    every b: Character { Pairs.empty().links(a, b) == (a == b) }
  } by {
    pairs.links_itself(Pairs.empty(), a)
  }

  fits_as_written_by_spelling(kept_characters(name), kept_characters(pattern), none, none)
  if fitting.tokens_of(pattern) is some(tokens) {
    fitting.more_links_fit_more(
      Pairs.empty(),
      index.approved(),
      :as_written,
      tokens,
      fitting.letters_of(name),
    )
  }
}

// True if `short` is `long`, with 々 in place of any of the characters that follow their own
// double.
pub spec fn abbreviates(short: [Character], long: [Character]) -> Bool {
  short.size == long.size and every at in 0..long.size {
    short[at] == long[at]
      or (fitting.is_repeat_sign(short[at]) and at > 0 and long[at] == long[at - 1])
  }
}

pub spec fn only_ordinary_ones_differ(short: [Character], long: [Character]) -> Bool {
  every at, next in long {
    short.get(at) == next
      or not (fitting.is_backslash(next)
        or fitting.is_question_mark(next)
        or fitting.is_asterisk(next))
  }
}

// If a pattern fits a name when both write their doubled characters twice, it finds the record
// whichever of them either writes with 々. In the pattern, those have to be ordinary characters.
pub proof fn either_spelling_finds_both(
  index: NameIndex,
  id: RecordId,
  name: Str,
  pattern: Str,
  long_name: Str,
  long_pattern: Str,
) {
  spec (typed, typed_out) = (kept_characters(pattern), kept_characters(long_pattern))

  require index.name(id) == name, abbreviates(kept_characters(name), kept_characters(long_name))
  require abbreviates(typed, typed_out), only_ordinary_ones_differ(typed, typed_out)
  require fitting.tokens_of(long_pattern) is some(tokens)
    and fitting.fits_name(index.approved(), :as_written, tokens, long_name)

  claim is_looked_up(index, id, pattern)

  short_letters_cover(kept_characters(name), kept_characters(long_name), none)
  short_tokens_cover(typed, typed_out, none)
  if fitting.tokens_of(pattern) is some(short) and fitting.tokens_of(long_pattern) is some(long) {
    covers_fit_too(
      index.approved(),
      short,
      long,
      fitting.letters_of(name),
      fitting.letters_of(long_name),
    )
  }
}

// Nothing but a bare 々 repeats, so without one, a pattern fits just the names that it does as
// written.
pub proof fn no_other_sign_repeats(index: NameIndex, id: RecordId, name: Str, pattern: Str) {
  require index.name(id) == name,
    has_no_repeat_sign(characters_of(name)),
    has_no_repeat_sign(characters_of(pattern))
  claim is_looked_up(index, id, pattern)
    == (fitting.tokens_of(pattern) is some(tokens)
      and fitting.fits_name(index.approved(), :as_written, tokens, name))

  letters_copy_nothing(kept_characters(name), none)
  tokens_copy_nothing(kept_characters(pattern), none)
  if fitting.tokens_of(pattern) is some(tokens) {
    readings_agree(index.approved(), tokens, fitting.letters_of(name))
  }
}

pub spec fn has_no_repeat_sign(text: [Character]) -> Bool {
  every next in text { not fitting.is_repeat_sign(next) }
}
