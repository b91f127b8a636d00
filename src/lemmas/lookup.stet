// Lemmas about the records that a lookup tries.

part of itaiji

// Choosing among some of the ids is enough, if those include all that would be chosen.
proof fn chooses_the_same(
  some_ids: [RecordId],
  all_ids: [RecordId],
  is_chosen: fn(RecordId) -> Bool,
) {
  require are_rising(some_ids), are_rising(all_ids)
  require every id: RecordId {
    if is_chosen(id) { some_ids.has(id) and all_ids.has(id) }
  }

  claim some_ids.filter(is_chosen) == all_ids.filter(is_chosen)

  same_members_sorted(
    some_ids.filter(is_chosen),
    all_ids.filter(is_chosen),
    (first, second) => first < second,
  )
}

spec fn is_class_of(approved: Pairs, class: [Character], character: Character) -> Bool {
  every other: Character { class.has(other) == approved.links(character, other) }
}

proof fn has_one_form(
  approved: Pairs,
  tokens: [Token],
  name: Str,
  character: Character,
  class: [Character],
) {
  require fitting.fits_name(approved, :with_repeats, tokens, name)
  require tokens.has(:ordinary(fitting.letter_for(character, none)))
  require is_class_of(approved, class, character), not fitting.is_like_a_space(approved, character)
  claim characters_of(name).any(form => class.has(form))

  fitting.needs_each_character(approved, tokens, fitting.letters_of(name), character)
  fitting.letters_come_from_the_name(fitting.without_spaces(characters_of(name)), none)
}

spec fn is_doubled_in(name: [Character], class: [Character], signs: [Character]) -> Bool {
  name.any(form => signs.has(form)) or name.count(form => class.has(form)) >= 2
}

proof fn has_two_forms(
  approved: Pairs,
  tokens: [Token],
  at: Int,
  name: Str,
  character: Character,
  class: [Character],
  signs: [Character],
) {
  require fitting.fits_name(approved, :with_repeats, tokens, name), 0 <= at < tokens.size - 1
  require fitting.stands_for(tokens[at], character), fitting.stands_for(tokens[at + 1], character)
  require is_class_of(approved, class, character), not fitting.is_like_a_space(approved, character)
  require is_class_of(approved, signs, repeat_sign),
    not fitting.is_like_a_space(approved, repeat_sign)
  claim is_doubled_in(characters_of(name), class, signs)

  if not characters_of(name).any(form => signs.has(form)) {
    kept = fitting.without_spaces(characters_of(name))
    pairs.links_itself(approved, repeat_sign)
    fitting.needs_each_copy(approved, tokens, kept, none, character, repeat_sign)
    prove tokens.count(token => fitting.stands_for(token, character)) >= 2
    prove kept.count(form => class.has(form)) >= 2
  }
}

proof fn two_are_alike_or_not(name: [Character], class: [Character]) {
  claim if name.count(form => class.has(form)) >= 2 {
    any first in name {
      class.has(first)
        and (has_twice(name, first) or any second in name { class.has(second) and second != first })
    }
  }
}
