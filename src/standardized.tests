fn own_form(character: Character) -> Standard { Standard(character.code) }

test "with no variants, a name equals only itself" {
  spellings = ["", "高", "高橋", "橋高", "髙橋", "高橋\u{e0100}"]
  (first, second) = (each(spellings), each(spellings))
  expect are_equal(first, second, own_form) == (first == second)
}

test "the hash depends on the order, the length and the seed" {
  expect hash("田中", 0, own_form) != hash("中田", 0, own_form)
  expect hash("\u{0}", 0, own_form) != hash("\u{0}\u{0}", 0, own_form)
  expect hash("田中", 0, own_form) != hash("田中", 1, own_form)
}

// There are few enough characters and forms that they often meet, and some share a sieve's bit.
type Code = Int where 0 <= it < 8

fn character_for(code: Code) -> Character { Character.unmarked(Char(u8(code * 61 % 124))) }

test "a name that has two characters with one form always may mix" (
  codes: List<Code>,
  moves: List<(Code, Code)>,
) {
  forms = Map.of(moves, ((from, to)) => (character_for(from), own_form(character_for(to))))
  name = codes.map(character_for)
  standards = name.map(character => forms.get(character) else own_form(character))
  spelled = name.map(character => character.spelling()).join("")
  if Set.of(standards).size < Set.of(name).size {
    expect digest(spelled, 0, character => forms.get(character) else own_form(character)).may_mix
  }
}

test "with no variants, no name may mix" (name: Text) {
  expect not digest(name + name, 0, own_form).may_mix
}
