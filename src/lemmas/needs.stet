// Lemmas about what a pattern needs of a name.

part of itaiji

// An ordinary character that can't be skipped has to fit a letter of the name. Even if that's a 々,
// the name has the character that it repeats.
proof fn a_character_needs_its_class(
  index: NameIndex,
  tokens: [Token],
  character: Character,
  class: Class,
) {
  spec approved = index.approved()

  require tokens.has(:ordinary(fitting.letter_for(character, none)))
  require index.equivalences.is_class(class), class.has(character)
  require not fitting.is_like_a_space(approved, character)

  claim index.is_needed(:single(class), tokens)

  prove every name: Text {
    if fitting.fits_name(approved, :with_repeats, tokens, name) {
      Need.single(class).is_met_by(characters_of(name))
    }
  } by {
    fitting.needs_each_character(approved, tokens, fitting.letters_of(name), character)
    fitting.letters_come_from_the_name(fitting.kept_characters(name), none)
  }
}

// A character and its copy have to fit two letters of the name, if neither can be skipped. In a
// name with none of the signs, both of those are spelled out.
proof fn a_copy_needs_a_double(
  index: NameIndex,
  tokens: [Token],
  at: Int,
  character: Character,
  class: Class,
  signs: List<Character>,
) {
  spec approved = index.approved()

  require 0 <= at < tokens.size - 1
  require fitting.stands_for(tokens[at], character), fitting.stands_for(tokens[at + 1], character)
  require index.equivalences.is_class(class), class.has(character)
  require every other: Character { signs.has(other) == approved.links(repeat_sign, other) }
  require not fitting.is_like_a_space(approved, character)
  require not fitting.is_like_a_space(approved, repeat_sign)

  claim index.is_needed(:double(class, signs), tokens)

  prove every name: Text {
    if fitting.fits_name(approved, :with_repeats, tokens, name) {
      Need.double(class, signs).is_met_by(characters_of(name))
    }
  } by {
    if not characters_of(name).any(used => signs.has(used)) {
      kept = fitting.kept_characters(name)
      pairs.links_itself(approved, repeat_sign)
      fitting.needs_each_copy(approved, tokens, kept, none, character, repeat_sign)
      prove tokens.count(token => fitting.stands_for(token, character)) >= 2
      prove kept.count(used => class.has(used)) >= 2
    }
  }
}
