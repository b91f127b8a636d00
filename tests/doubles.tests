// A lookup with a 々 leaves most records untried. These check that it still finds each way to write
// a double.

import itaiji { Change }
import ./helpers { index_of, looked_up }

test "each way to double a character is found once, whichever form is commonest" {
  var index = index_of(["寿寿", "寿々", "寿壽", "壽壽", "寿・寿", "寿寿々壽", "寿寿"])
  commonest = each("寿", "壽")
  for _ in 0..20 { _ = index.add(commonest) }
  _ = index.apply(:approve("寿", "壽"))
  _ = index.apply(:approve("・", " "))
  expect index.remove(6)
  expect looked_up(index, "寿々*") == "1 0v 2v 3v 4v 5v"
}

test "a rare character before 々 is found each way, as pairs and records change" {
  var index = index_of([
    "佐々木\u{3000}花子",
    "山田\u{3000}寿々子",
    "山田\u{3000}寿寿子",
    "山田\u{3000}壽々子",
    "山田\u{3000}寿壽子",
    "佐々木\u{3000}寿子",
  ])
  expect looked_up(index, "*寿々子") == "1 2v"

  _ = index.apply(:approve("寿", "壽"))
  expect looked_up(index, "*寿々子") == "1 2v 3v 4v"
  expect index.remove(2)
  expect looked_up(index, "*寿々子") == "1 3v 4v"

  _ = index.apply(:withdraw("寿", "壽"))
  expect looked_up(index, "*寿々子") == "1"
}

test "two different forms are a double, whether the pairs or the names came first" {
  names: List<Text> = ["寿壽", "壽夀", "寿・夀", "壽壽", "寿子壽", "壽寿齋斉"]
  pairs: List<Change> = [
    :approve("寿", "壽"),
    :approve("壽", "夀"),
    :approve("斉", "齋"),
    :approve("・", " "),
  ]
  (early, commonest) = (each(0..=pairs.size), each("寿", "壽", "夀"))

  var index = index_of([])
  for change in pairs[..early] { _ = index.apply(change) }
  for name in names { _ = index.add(name) }
  for _ in 0..20 { _ = index.add("{commonest}斉") }
  for change in pairs[early..] { _ = index.apply(change) }
  expect looked_up(index, "寿々*") == "0v 1v 2v 3v 5v" and looked_up(index, "*斉々") == "5v"

  _ = index.apply(:withdraw("寿", "壽"))
  expect looked_up(index, "寿々*") == "" and looked_up(index, "壽々*") == "1v 3v"
  expect looked_up(index, "*斉々") == "5v"

  _ = index.apply(:approve("寿", "夀"))
  expect index.remove(1)
  expect looked_up(index, "寿々*") == "0v 2v 3v 5v"
}

test "a kanji with and without a selector is a double only while they're paired" {
  var index = index_of(["葛葛\u{e0100}", "葛\u{e0100}々", "葛々"])
  expect looked_up(index, "葛々") == "2"

  _ = index.apply(:approve("葛", "葛\u{e0100}"))
  expect looked_up(index, "葛々") == "2 0v 1v"

  _ = index.apply(:withdraw("葛", "葛\u{e0100}"))
  expect looked_up(index, "葛々") == "2" and looked_up(index, "葛?") == "0 2"
}
