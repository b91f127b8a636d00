fn own_form(character: Character) -> Standard { Standard(character.code) }

test "with no variants, a name equals only itself" {
  spellings = ["", "高", "高橋", "橋高", "髙橋", "高橋\u{e0100}"]
  (first, second) = (each(spellings), each(spellings))
  expect are_equal(first, second, own_form) == (first == second)
}

test "the hash depends on the order, the length and the seed" {
  expect hash("田中", 0, own_form) != hash("中田", 0, own_form)
  expect hash("\u{0}", 0, own_form) != hash("\u{0}\u{0}", 0, own_form)
  expect hash("田中", 0, own_form) != hash("田中", 1, own_form)
}
