// Lemmas about what a pattern needs of a name. Each is given its `Need`, since a program that
// imports the package can't prove that one made here would fit its type.

part of itaiji

spec fn is_class_of(approved: Pairs, class: [Character], character: Character) -> Bool {
  every other: Character { class.has(other) == approved.links(character, other) }
}

// An ordinary character that can't be skipped has to fit a letter of the name. Even if that's a 々,
// the name has the character that it repeats.
proof fn a_character_needs_its_class(
  approved: Pairs,
  tokens: [Token],
  character: Character,
  need: Need,
) {
  require tokens.has(:ordinary(fitting.letter_for(character, none)))
  require need is :single(class) and is_class_of(approved, class.characters, character)
  require not fitting.is_like_a_space(approved, character)
  claim every name: Text {
    if fitting.fits_name(approved, :with_repeats, tokens, name) {
      need.is_met_by(characters_of(name))
    }
  } by {
    fitting.needs_each_character(approved, tokens, fitting.letters_of(name), character)
    fitting.letters_come_from_the_name(fitting.kept_characters(name), none)
  }
}

// A character and its copy have to fit two letters of the name, if neither can be skipped. In a
// name with none of the signs, both of those are spelled out.
proof fn a_copy_needs_a_double(
  approved: Pairs,
  tokens: [Token],
  at: Int,
  character: Character,
  need: Need,
) {
  require 0 <= at < tokens.size - 1
  require fitting.stands_for(tokens[at], character), fitting.stands_for(tokens[at + 1], character)
  require need is :double(class, signs)
    and is_class_of(approved, class.characters, character)
    and is_class_of(approved, signs, repeat_sign)
  require not fitting.is_like_a_space(approved, character)
  require not fitting.is_like_a_space(approved, repeat_sign)
  claim every name: Text {
    if fitting.fits_name(approved, :with_repeats, tokens, name) {
      need.is_met_by(characters_of(name))
    }
  } by {
    if need is :double(class, signs) and not characters_of(name).any(used => signs.has(used)) {
      kept = fitting.kept_characters(name)
      pairs.links_itself(approved, repeat_sign)
      fitting.needs_each_copy(approved, tokens, kept, none, character, repeat_sign)
      prove tokens.count(token => fitting.stands_for(token, character)) >= 2
      prove has_double(kept, class)
      spaces_hide_no_double(characters_of(name), class)
    }
  }
}

// This is a lemma of its own so that a program that imports the package can prove it quickly.
proof fn spaces_hide_no_double(name: [Character], class: Class) {
  claim if has_double(fitting.without_spaces(name), class) { has_double(name, class) }
}
