// Defines when a pattern fits a name, by the approved pairs alone. Only claims use this, and it has
// its own list of the spaces, the wildcards, the backslash and the repeat sign.

part lemmas/fitting

import ./characters { Character, characters_of }
import ./letters { Letter, Reading }
import ./pairs { Pairs }
import ./patterns { Token }

pub spec fn without_spaces(text: [Character]) -> [Character] {
  text.filter(character => character.code is not (0x20 | 0x3000))
}

// The characters of a name or a pattern that a lookup goes by.
pub spec fn kept_characters(text: Str) -> [Character] { without_spaces(characters_of(text)) }

pub spec fn is_backslash(character: Character) -> Bool { character.code == 0x5c }
pub spec fn is_question_mark(character: Character) -> Bool { character.code is 0x3f | 0xff1f }
pub spec fn is_asterisk(character: Character) -> Bool { character.code is 0x2a | 0xff0a }
pub spec fn is_repeat_sign(character: Character) -> Bool { character.code == 0x3005 }

pub spec fn is_plain(pattern: [Character]) -> Bool {
  every next in pattern {
    not (is_backslash(next) or is_question_mark(next) or is_asterisk(next))
  }
}

// `before` is the character that a 々 would repeat here, if there's one.
pub spec fn letter_for(written: Character, before: Character?) -> Letter {
  if is_repeat_sign(written) and before is some(meant) { return Letter { written, meant } }
  Letter { written, meant: written }
}

// Returns none if a backslash has no character after it.
pub spec fn tokens_of(pattern: Str) -> [Token]? { tokens_from(kept_characters(pattern), none) }

pub spec fn tokens_from(pattern: [Character], before: Character?) -> [Token]? {
  decreases pattern.size

  first = pattern.first() else return []
  if is_backslash(first) {
    next = try pattern.get(1)
    return [Token.ordinary(letter_for(next, none))] + try tokens_from(pattern[2..], next)
  }

  if is_question_mark(first) { return [Token.any_one] + try tokens_from(pattern[1..], none) }
  if is_asterisk(first) { return [Token.any_run] + try tokens_from(pattern[1..], none) }
  letter = letter_for(first, before)
  [Token.ordinary(letter)] + try tokens_from(pattern[1..], letter.meant)
}

pub spec fn letters_of(name: Str) -> [Letter] { letters_from(kept_characters(name), none) }

pub spec fn letters_from(name: [Character], before: Character?) -> [Letter] {
  decreases name.size
  claim spelling(result) == name

  first = name.first() else return []
  letter = letter_for(first, before)
  [letter] + letters_from(name[1..], letter.meant)
}

pub spec fn is_like_a_space(approved: Pairs, character: Character) -> Bool {
  approved.links(character, Character.unmarked('\u{20}'))
    or approved.links(character, Character.unmarked('\u{3000}'))
}

pub spec fn may_skip(approved: Pairs, reading: Reading, letter: Letter) -> Bool {
  is_like_a_space(approved, letter.written)
    or (reading is :with_repeats and is_like_a_space(approved, letter.meant))
}

pub spec fn are_alike(approved: Pairs, reading: Reading, wanted: Letter, found: Letter) -> Bool {
  if approved.links(wanted.written, found.written) { return true }
  reading is :with_repeats
    and (approved.links(wanted.written, found.meant)
      or approved.links(wanted.meant, found.written)
      or approved.links(wanted.meant, found.meant))
}

pub spec fn fits_name(approved: Pairs, reading: Reading, tokens: [Token], name: Str) -> Bool {
  fits(approved, reading, tokens, letters_of(name))
}

pub spec fn fits(approved: Pairs, reading: Reading, tokens: [Token], name: [Letter]) -> Bool {
  decreases tokens.size + name.size

  if name.size > 0
      and may_skip(approved, reading, name[0])
      and fits(approved, reading, tokens, name[1..]) {
    return true
  }

  first = tokens.first() else return name.is_empty()
  match first {
    :any_one => name.size > 0 and fits(approved, reading, tokens[1..], name[1..])
    :any_run => fits(approved, reading, tokens[1..], name)
      or (name.size > 0 and fits(approved, reading, tokens, name[1..]))
    :ordinary(letter) => (may_skip(approved, reading, letter)
        and fits(approved, reading, tokens[1..], name))
      or (name.size > 0
        and are_alike(approved, reading, letter, name[0])
        and fits(approved, reading, tokens[1..], name[1..]))
  }
}
