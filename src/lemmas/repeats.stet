// Lemmas about what reading 々 as a copy changes, and what it doesn't.

part of proved

// The rest of a pattern fits the rest of a name, given what a 々 at the start of each would repeat.
spec fn rest_fits(
  approved: Pairs,
  reading: Reading,
  name: [Character],
  pattern: [Character],
  in_name: Character?,
  in_pattern: Character?,
) -> Bool {
  fitting.tokens_from(pattern, in_pattern) is some(tokens)
    and fitting.fits(approved, reading, tokens, fitting.letters_from(name, in_name))
}

proof fn fits_as_written_by_spelling(
  name: [Character],
  pattern: [Character],
  in_name: Character?,
  in_pattern: Character?,
) {
  require every a: Character {
    every b: Character { Pairs.empty().links(a, b) == (a == b) }
  }

  require every next in name + pattern { next.code is not (0x20 | 0x3000) }
  decreases name.size + pattern.size
  claim rest_fits(Pairs.empty(), :as_written, name, pattern, in_name, in_pattern)
    == is_spelled_by(name, pattern)

  if pattern.size > 0 {
    fits_as_written_by_spelling(name, pattern[1..], in_name, none)
    if name.size > 0 {
      meant = fitting.letter_for(name[0], in_name).meant
      if fitting.is_asterisk(pattern[0]) {
        fits_as_written_by_spelling(name[1..], pattern, meant, in_pattern)
      } else if fitting.is_question_mark(pattern[0]) {
        fits_as_written_by_spelling(name[1..], pattern[1..], meant, none)
      } else if not fitting.is_backslash(pattern[0]) {
        fits_as_written_by_spelling(
          name[1..],
          pattern[1..],
          meant,
          fitting.letter_for(pattern[0], in_pattern).meant,
        )
      } else if pattern.size > 1 {
        fits_as_written_by_spelling(name[1..], pattern[2..], meant, pattern[1])
      }
    }
  }
}
