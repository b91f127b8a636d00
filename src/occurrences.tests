import ./doubles { Doubles }

// Lists a record as the index does.
fn Occurrences.add(edit self, id: RecordId, name: Str) {
  var listed = Doubles.new()
  listed.list_plain_and_occurrences(id, name, edit self)
}

fn Occurrences.numbers(self, spelling: Str) -> List<Int> {
  character = Character.parse(spelling) else panic("the tests pass single characters")
  var ids = List<RecordId>()
  @append_to(edit ids, character)
  expect @count(character) == ids.size
  ids.map(id => Int(id)).reversed()
}

test "a name that repeats a character is listed once" {
  var occurrences = Occurrences.new()
  occurrences.add(0, "高橋高")
  expect occurrences.numbers("高") == [0] and occurrences.numbers("髙") == []
}

test "a kanji with a selector is listed apart from the bare kanji" {
  var occurrences = Occurrences.new()
  occurrences.add(0, "葛城")
  occurrences.add(1, "葛\u{e0100}城")
  expect occurrences.numbers("葛") == [0] and occurrences.numbers("葛\u{e0100}") == [1]
  expect occurrences.numbers("城") == [0, 1]
}

test "chains stay whole and apart across the ends of blocks" {
  all = List.filled_by(each(0..60), number => number)
  var occurrences = Occurrences.new()
  for number in all {
    occurrences.add(RecordId(number), if number % 2 == 0 { "高橋高" } else { "髙橋" })
  }

  expect occurrences.numbers("橋") == all
  expect occurrences.numbers("高") == all.filter(number => number % 2 == 0)
  expect occurrences.numbers("髙") == all.filter(number => number % 2 == 1)
}
