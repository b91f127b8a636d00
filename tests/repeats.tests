// Lookups that read 々 as the character that it repeats.

import ./helpers { index_of, looked_up, previewed, searched, summary }

const sasakis: List<Text> = [
  "佐々木\u{3000}奈々",
  "佐佐木\u{3000}奈奈",
  "佐々木\u{3000}奈奈",
  "佐木\u{3000}奈",
]

test "either spelling finds the other as a variant, and a search still tells them apart" {
  index = index_of(sasakis)
  expect looked_up(index, "佐々木*") == "0 2 1v" and looked_up(index, "佐佐木*") == "1 0v 2v"
  expect looked_up(index, "佐佐木奈々") == "0v 1v 2v" and looked_up(index, "佐木*") == "3"
  expect index.lookup("佐佐木奈々", limit: 100).matches.map(found => found.name.text())
    == sasakis[..3]
  expect searched(index, "佐佐木\u{3000}奈奈") == "1"
}

test "a 々 that repeats nothing fits a written one" {
  index = index_of(sasakis)
  expect looked_up(index, each("*々*", "?々木*", `佐\々木*`)) == "0 2"
  expect looked_up(index, "?々木奈奈") == "2 0v" and looked_up(index, "?佐木*") == "1 0v 2v"
  expect looked_up(index, "?????") == "0 1 2"
}

test "a match that needs a copy is paged and counted as a variant" {
  index = index_of(sasakis)
  first = index.lookup("佐佐木*", limit: 2)
  expect summary(first) == "[1 0v] of 1 and 2, more"
  expect summary(index.lookup("佐佐木*", 2, first.matches[1].place())) == "[2v] of 1 and 2"
}

test "a copy fits whatever its character fits" {
  var index = index_of(["寿々子", "壽々子", "壽壽子", "寿壽子"])
  expect looked_up(index, "寿寿子") == "0v"

  expect previewed(index, :approve("寿", "壽")) == ["0 | 1", "2 | 3"]

  _ = index.apply(:approve("寿", "壽"))
  expect looked_up(index, "寿々子") == "0 1v 2v 3v"

  _ = index.apply(:withdraw("寿", "壽"))
  expect looked_up(index, "壽々子") == "1 2v"
}

test "a copy has its character's mark, and a 々 with a mark is no copy" {
  index = index_of(["葛\u{e0100}々", "葛々", "葛々\u{fe00}"])
  expect looked_up(index, "葛葛") == "1v" and looked_up(index, "葛々") == "1"
  expect looked_up(index, "葛\u{e0100}葛\u{e0100}") == "0v"
}

test "a 々 repeats past spaces and along a run, but not at the start" {
  index = index_of(["々木", "佐\u{3000}々木", "佐々々", "?々"])
  expect looked_up(index, "々木") == "0" and looked_up(index, "木木") == ""
  expect looked_up(index, "佐佐木") == "1v" and looked_up(index, "佐 々木") == "1"
  expect looked_up(index, "佐佐佐") == "2v"
  expect looked_up(index, `\?\?`) == "3v" and looked_up(index, `\?々`) == "3"
}

test "a 々 doesn't repeat the end of the record before" {
  expect looked_up(index_of(["佐木", "々木"]), "木*") == ""
}

test "a 々 that repeats still fits its own variants, which repeat nothing" {
  var index = index_of(["佐々木", "佐〻木", "佐佐木"])
  _ = index.apply(:approve("々", "〻"))
  expect searched(index, "佐々木") == "0 1v"

  end = each("木", "*")
  expect looked_up(index, "佐々{end}") == "0 1v 2v"
  expect looked_up(index, "佐〻{end}") == "1 0v" and looked_up(index, "佐佐{end}") == "2 0v"
}

test "a 々 repeats a variant of a space, and a lookup still finds all that a search does" {
  var index = index_of(["佐 々木", "佐・々木", "佐佐木", "佐木"])
  _ = index.apply(:approve("・", " "))
  expect searched(index, "佐 々木") == "0 1v"
  expect looked_up(index, "佐 々木") == "0 1v 2v" and looked_up(index, "佐・々木") == "1 0v 3v"
  expect looked_up(index, "佐佐木") == "2 0v" and looked_up(index, "佐木") == "3 1v"
}

test "a 々 that's linked to a space may be skipped, and is still a copy" {
  var index = index_of(["佐々木", "佐 木", "佐佐木"])
  _ = index.apply(:approve("々", " "))
  expect looked_up(index, "佐々木") == "0 1v 2v"
  expect looked_up(index, "佐 木") == "1 0v" and looked_up(index, "佐佐木") == "2 0v"
}

test "a 々 that repeats counts as a written one, and no pair changes what it repeats" {
  var index = index_of(["奈々", "佐〻木", "佐・々木"])
  _ = index.apply(:approve("々", "〻"))
  expect looked_up(index, "佐々木") == "1v"

  _ = index.apply(:approve("・", "\u{3000}"))
  expect looked_up(index, "佐々木") == "1v 2v"
  expect looked_up(index, "佐佐木") == "" and looked_up(index, "佐木") == "2v"

  _ = index.apply(:approve("々", "佐"))
  expect looked_up(index, "奈佐") == "0v"
}

test "a 々 after one that repeats nothing needs a second written 々" {
  index = index_of(["佐々々", "佐々", "佐佐佐", "々々", "佐佐々"])
  expect looked_up(index, "*々々") == "0 3" and looked_up(index, "?々") == "1 3"
  expect looked_up(index, "佐佐々") == "4 0v 2v"
}
