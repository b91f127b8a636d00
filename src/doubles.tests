test "a record is listed once under each of its plain doubles" {
  var table = Occurrences.new(), listed = Doubles.new()
  for number, name in ["佐木", "佐佐木", "佐々木", "佐木佐佐", "佐佐\u{e0100}"] {
    listed.list_plain_and_occurrences(RecordId(number), name, edit table)
  }

  no_pairs = Equivalences.new()
  expect listed.records(no_pairs.class_of(Character.unmarked('佐'))) == [1, 3]
  expect listed.records(no_pairs.class_of(Character.unmarked('木'))).is_empty()
}

fn own_standard(character: Character) -> Standard { Standard(character.code) }

fn may_be_mixed(name: Str, standard_of: fn(Character) -> Standard) -> Bool {
  hash_and_sift(name, 0, standard_of).1
}

// There are few enough characters and forms that they often meet, and some share a sieve's bit.
type Code = Int where 0 <= it < 8

fn character_for(code: Code) -> Character { Character.unmarked(Char(u8(code * 61 % 124))) }

test "a name that has a mixed double always gets past the sieve" (
  codes: List<Code>,
  moves: List<(Code, Code)>,
) {
  moved = Map.of(moves, ((from, to)) => (character_for(from), own_standard(character_for(to))))
  name = codes.map(character_for)
  standards = name.map(character => moved.get(character) else own_standard(character))
  spelled = name.map(character => character.spelling()).join("")
  if Set.of(standards).size < Set.of(name).size {
    expect may_be_mixed(spelled, character => moved.get(character) else own_standard(character))
  }
}

test "with no variants, no name gets past the sieve" (name: Text) {
  expect not may_be_mixed(name + name, own_standard)
}
