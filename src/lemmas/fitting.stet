// Lemmas about which names a pattern fits.

part of fitting

// If a pattern fits a name, each ending of the pattern fits some ending of the name.
pub proof fn needs_its_ending(
  approved: Pairs,
  reading: Reading,
  tokens: [Token],
  name: [Letter],
  start: Int,
) {
  require 0 <= start <= tokens.size
  require every at in 0..=name.size { not fits(approved, reading, tokens[start..], name[at..]) }
  claim not fits(approved, reading, tokens, name)
}

pub spec fn merged(tokens: [Token]) -> [Token] {
  first = tokens.first() else return []
  if first is :any_run and tokens.get(1) is some(:any_run) { return merged(tokens[1..]) }
  [first] + merged(tokens[1..])
}

pub proof fn merging_changes_nothing(
  approved: Pairs,
  reading: Reading,
  tokens: [Token],
  name: [Letter],
) {
  decreases tokens.size + name.size
  claim fits(approved, reading, merged(tokens), name) == fits(approved, reading, tokens, name)

  if tokens.size > 0 {
    merging_changes_nothing(approved, reading, tokens[1..], name)
    if name.size > 0 {
      merging_changes_nothing(approved, reading, tokens, name[1..])
      merging_changes_nothing(approved, reading, tokens[1..], name[1..])
    }
  }
}

// A 々 only repeats a character that the name has.
pub proof fn letters_come_from_the_name(name: [Character], before: Character?) {
  decreases name.size
  claim every letter in letters_from(name, before) {
    name.has(letter.written) and (name.has(letter.meant) or before == letter.meant)
  }

  if name.size > 0 {
    letters_come_from_the_name(name[1..], letter_for(name[0], before).meant)
  }
}

pub proof fn needs_each_character(
  approved: Pairs,
  tokens: [Token],
  name: [Letter],
  needed: Character,
) {
  require not is_like_a_space(approved, needed)
  decreases tokens.size + name.size
  claim if fits(approved, :with_repeats, tokens, name)
      and tokens.has(:ordinary(letter_for(needed, none))) {
    name.any(
      letter => approved.links(needed, letter.written) or approved.links(needed, letter.meant)
    )
  }

  if tokens.size > 0 {
    needs_each_character(approved, tokens[1..], name, needed)
    if name.size > 0 {
      needs_each_character(approved, tokens, name[1..], needed)
      needs_each_character(approved, tokens[1..], name[1..], needed)
    }
  }
}

// True if the token is this character, or a 々 that repeats it.
pub spec fn stands_for(token: Token, character: Character) -> Bool {
  token is :ordinary(letter)
    and letter.meant == character
    and (letter.written == character or is_repeat_sign(letter.written))
}

// A name with no form of 々 has to spell out every copy.
pub proof fn needs_each_copy(
  approved: Pairs,
  tokens: [Token],
  name: [Character],
  before: Character?,
  needed: Character,
  sign: Character,
) {
  require is_repeat_sign(sign),
    not is_like_a_space(approved, needed),
    not is_like_a_space(approved, sign)
  require every form in name { form != sign and not approved.links(sign, form) }
  decreases tokens.size + name.size
  claim if fits(approved, :with_repeats, tokens, letters_from(name, before)) {
    tokens.count(token => stands_for(token, needed))
      <= name.count(form => approved.links(needed, form))
  }

  if tokens.size > 0 {
    needs_each_copy(approved, tokens[1..], name, before, needed, sign)
    if name.size > 0 {
      needs_each_copy(approved, tokens, name[1..], name[0], needed, sign)
      needs_each_copy(approved, tokens[1..], name[1..], name[0], needed, sign)
    }
  }
}

// Nothing stops fitting when more characters are linked, or when repeats are read.
pub proof fn more_links_fit_more(
  fewer: Pairs,
  more: Pairs,
  reading: Reading,
  tokens: [Token],
  name: [Letter],
) {
  require every a: Character {
    every b: Character {
      if fewer.links(a, b) { more.links(a, b) }
    }
  }

  decreases tokens.size + name.size
  claim if fits(fewer, reading, tokens, name) { fits(more, :with_repeats, tokens, name) }

  if name.size > 0 { more_links_fit_more(fewer, more, reading, tokens, name[1..]) }
  if tokens.size > 0 {
    more_links_fit_more(fewer, more, reading, tokens[1..], name)
    if name.size > 0 {
      more_links_fit_more(fewer, more, reading, tokens[1..], name[1..])
    }
  }
}

pub spec fn as_ordinary(pattern: [Letter]) -> [Token] {
  pattern.map(letter => Token.ordinary(letter))
}

pub proof fn reads_a_plain_pattern(pattern: [Character], before: Character?) {
  require is_plain(pattern)
  decreases pattern.size
  claim tokens_from(pattern, before) is some(tokens)
    and tokens == as_ordinary(letters_from(pattern, before))

  if pattern.size > 0 {
    reads_a_plain_pattern(pattern[1..], letter_for(pattern[0], before).meant)
  }
}

pub spec fn spelling(text: [Letter]) -> [Character] { text.map(letter => letter.written) }

// Where only one side has a space, the other has a variant of it, which may be skipped.
pub proof fn fits_an_equal_name(
  approved: Pairs,
  pattern: [Character],
  name: [Character],
  wanted: [Letter],
  found: [Letter],
) {
  require name.size == pattern.size,
    every at in 0..name.size { approved.links(name[at], pattern[at]) }
  require spelling(wanted) == without_spaces(pattern), spelling(found) == without_spaces(name)
  decreases name.size
  claim fits(approved, :with_repeats, as_ordinary(wanted), found)

  if name.size > 0 {
    fits_an_equal_name(
      approved,
      pattern[1..],
      name[1..],
      wanted[without_spaces(pattern[..1]).size..],
      found[without_spaces(name[..1]).size..],
    )
    pairs.links_back(approved, name[0], pattern[0])
  }
}
