// Lemmas about which names a pattern fits.

part of fitting

// If a pattern fits a name, each ending of the pattern fits some ending of the name.
pub proof fn needs_its_ending(approved: Pairs, tokens: [Token], name: [Character], start: Int) {
  require 0 <= start <= tokens.size
  require every at in 0..=name.size { not fits(approved, tokens[start..], name[at..]) }
  claim not fits(approved, tokens, name)
}

pub spec fn merged(tokens: [Token]) -> [Token] {
  first = tokens.first() else return []
  if first is :any_run and tokens.get(1) is some(:any_run) { return merged(tokens[1..]) }
  [first] + merged(tokens[1..])
}

pub proof fn merging_changes_nothing(approved: Pairs, tokens: [Token], name: [Character]) {
  decreases tokens.size + name.size
  claim fits(approved, merged(tokens), name) == fits(approved, tokens, name)

  if tokens.size > 0 {
    merging_changes_nothing(approved, tokens[1..], name)
    if name.size > 0 {
      merging_changes_nothing(approved, tokens, name[1..])
      merging_changes_nothing(approved, tokens[1..], name[1..])
    }
  }
}

pub proof fn needs_each_character(
  approved: Pairs,
  tokens: [Token],
  name: [Character],
  needed: Character,
) {
  require not may_skip(approved, needed)
  decreases tokens.size + name.size
  claim if fits(approved, tokens, name) and tokens.has(:ordinary(letter_for(needed, none))) {
    name.any(form => approved.links(needed, form))
  }

  if tokens.size > 0 {
    needs_each_character(approved, tokens[1..], name, needed)
    if name.size > 0 {
      needs_each_character(approved, tokens, name[1..], needed)
      needs_each_character(approved, tokens[1..], name[1..], needed)
    }
  }
}

pub proof fn more_links_fit_more(fewer: Pairs, more: Pairs, tokens: [Token], name: [Character]) {
  require every a: Character {
    every b: Character {
      if fewer.links(a, b) { more.links(a, b) }
    }
  }

  decreases tokens.size + name.size
  claim if fits(fewer, tokens, name) { fits(more, tokens, name) }

  if name.size > 0 { more_links_fit_more(fewer, more, tokens, name[1..]) }
  if tokens.size > 0 {
    more_links_fit_more(fewer, more, tokens[1..], name)
    if name.size > 0 { more_links_fit_more(fewer, more, tokens[1..], name[1..]) }
  }
}

pub spec fn as_ordinary(pattern: [Character]) -> [Token] {
  pattern.map(character => Token.ordinary(letter_for(character, none)))
}

pub proof fn reads_a_plain_pattern(pattern: [Character]) {
  require is_plain(pattern)
  decreases pattern.size
  claim tokens_from(pattern, none) is some(tokens) and tokens == as_ordinary(pattern)

  if pattern.size > 0 { reads_a_plain_pattern(pattern[1..]) }
}

// Where only one side has a space, the other has a variant of it, which may be skipped.
pub proof fn fits_an_equal_name(approved: Pairs, pattern: [Character], name: [Character]) {
  require name.size == pattern.size,
    every at in 0..name.size { approved.links(name[at], pattern[at]) }
  decreases name.size
  claim fits(approved, as_ordinary(without_spaces(pattern)), without_spaces(name))

  if name.size > 0 {
    fits_an_equal_name(approved, pattern[1..], name[1..])
    pairs.links_back(approved, name[0], pattern[0])
  }
}
