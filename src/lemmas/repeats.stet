// Lemmas about what reading 々 as a copy changes, and what it doesn't.

part of proved

// The rest of a pattern fits the rest of a name, given what a 々 at the start of each would repeat.
spec fn rest_fits(
  approved: Pairs,
  reading: Reading,
  name: [Character],
  pattern: [Character],
  in_name: Character?,
  in_pattern: Character?,
) -> Bool {
  fitting.tokens_from(pattern, in_pattern) is some(tokens)
    and fitting.fits(approved, reading, tokens, fitting.letters_from(name, in_name))
}

proof fn fits_as_written_by_spelling(
  name: [Character],
  pattern: [Character],
  in_name: Character?,
  in_pattern: Character?,
) {
  require every a: Character {
    every b: Character { Pairs.empty().links(a, b) == (a == b) }
  }

  require every next in name + pattern { next.code is not (0x20 | 0x3000) }
  decreases name.size + pattern.size
  claim rest_fits(Pairs.empty(), :as_written, name, pattern, in_name, in_pattern)
    == is_spelled_by(name, pattern)

  if pattern.size > 0 {
    fits_as_written_by_spelling(name, pattern[1..], in_name, none)
    if name.size > 0 {
      meant = fitting.letter_for(name[0], in_name).meant
      if fitting.is_asterisk(pattern[0]) {
        fits_as_written_by_spelling(name[1..], pattern, meant, in_pattern)
      } else if fitting.is_question_mark(pattern[0]) {
        fits_as_written_by_spelling(name[1..], pattern[1..], meant, none)
      } else if not fitting.is_backslash(pattern[0]) {
        fits_as_written_by_spelling(
          name[1..],
          pattern[1..],
          meant,
          fitting.letter_for(pattern[0], in_pattern).meant,
        )
      } else if pattern.size > 1 {
        fits_as_written_by_spelling(name[1..], pattern[2..], meant, pattern[1])
      }
    }
  }
}

// The short letter is the long one, or a 々 that stands for it.
spec fn covers(short: Letter, long: Letter) -> Bool {
  short.meant == long.meant and (short.written == long.written or long.written == long.meant)
}

spec fn covers_letters(short: [Letter], long: [Letter]) -> Bool {
  short.size == long.size and every at in 0..long.size { covers(short[at], long[at]) }
}

spec fn covers_tokens(short: [Token], long: [Token]) -> Bool {
  short.size == long.size and every at in 0..long.size {
    short[at] == long[at]
      or (short[at] is :ordinary(letter) and long[at] is :ordinary(other) and covers(letter, other))
  }
}

// This is `abbreviates` for the rest of a text, which may begin with a 々 that repeats `before`.
spec fn abbreviates_after(short: [Character], long: [Character], before: Character?) -> Bool {
  short.size == long.size and every at in 0..long.size {
    short[at] == long[at]
      or (fitting.is_repeat_sign(short[at])
        and if at == 0 { before == long[0] } else { long[at] == long[at - 1] })
  }
}

proof fn short_letters_cover(short: [Character], long: [Character], before: Character?) {
  require abbreviates_after(short, long, before)
  decreases long.size
  claim covers_letters(fitting.letters_from(short, before), fitting.letters_from(long, before))

  if long.size > 0 {
    short_letters_cover(short[1..], long[1..], fitting.letter_for(long[0], before).meant)
  }
}

proof fn short_tokens_cover(short: [Character], long: [Character], before: Character?) {
  require abbreviates_after(short, long, before), only_ordinary_ones_differ(short, long)
  decreases long.size
  claim if fitting.tokens_from(long, before) is some(all) {
    fitting.tokens_from(short, before) is some(tokens) and covers_tokens(tokens, all)
  }

  if long.size > 0 {
    if fitting.is_asterisk(long[0]) or fitting.is_question_mark(long[0]) {
      short_tokens_cover(short[1..], long[1..], none)
    } else if not fitting.is_backslash(long[0]) {
      short_tokens_cover(short[1..], long[1..], fitting.letter_for(long[0], before).meant)
    } else if long.size > 1 {
      short_tokens_cover(short[2..], long[2..], long[1])
    }
  }
}

proof fn covers_fit_too(
  approved: Pairs,
  tokens: [Token],
  long_tokens: [Token],
  name: [Letter],
  long_name: [Letter],
) {
  require covers_tokens(tokens, long_tokens), covers_letters(name, long_name)
  decreases tokens.size + name.size
  claim if fitting.fits(approved, :as_written, long_tokens, long_name) {
    fitting.fits(approved, :with_repeats, tokens, name)
  }

  if name.size > 0 {
    covers_fit_too(approved, tokens, long_tokens, name[1..], long_name[1..])
  }

  if tokens.size > 0 {
    covers_fit_too(approved, tokens[1..], long_tokens[1..], name, long_name)
    if name.size > 0 {
      covers_fit_too(approved, tokens[1..], long_tokens[1..], name[1..], long_name[1..])
    }
  }
}

spec fn has_no_copy(tokens: [Token]) -> Bool {
  every token in tokens { not (token is :ordinary(letter) and letter.is_copy()) }
}

proof fn letters_copy_nothing(name: [Character], before: Character?) {
  require has_no_repeat_sign(name)
  decreases name.size
  claim every letter in fitting.letters_from(name, before) { not letter.is_copy() }

  if name.size > 0 { letters_copy_nothing(name[1..], name[0]) }
}

proof fn tokens_copy_nothing(pattern: [Character], before: Character?) {
  require has_no_repeat_sign(pattern)
  decreases pattern.size
  claim if fitting.tokens_from(pattern, before) is some(tokens) { has_no_copy(tokens) }

  if pattern.size > 0 {
    tokens_copy_nothing(pattern[1..], none)
    tokens_copy_nothing(pattern[1..], pattern[0])
    if pattern.size > 1 { tokens_copy_nothing(pattern[2..], pattern[1]) }
  }
}

proof fn readings_agree(approved: Pairs, tokens: [Token], name: [Letter]) {
  require has_no_copy(tokens), every letter in name { not letter.is_copy() }
  decreases tokens.size + name.size
  claim fitting.fits(approved, :with_repeats, tokens, name)
    == fitting.fits(approved, :as_written, tokens, name)

  if name.size > 0 { readings_agree(approved, tokens, name[1..]) }
  if tokens.size > 0 {
    readings_agree(approved, tokens[1..], name)
    if name.size > 0 { readings_agree(approved, tokens[1..], name[1..]) }
  }
}
