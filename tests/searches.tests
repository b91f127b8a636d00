// Searches for a whole name.

import itaiji { Match }
import ./helpers { index_of, looked_up, previewed, searched }

test "a search finds whole names, in the order that they were added" {
  index = index_of(["高橋一", "高橋", "高橋一郎", "", "高橋一"])
  expect index.search("高橋") == [Match { id: 1, name: "高橋", is_exact: true }]
  expect searched(index, "高橋一") == "0 4" and searched(index, "") == "3"
  expect searched(index, "高") == ""
}

test "nothing is equal without approval" {
  spellings: List<Text> = [
    "神",
    "\u{fa19}",
    "神\u{fe00}",
    "ガ",
    "カ\u{3099}",
    "カ゛",
    "ｶﾞ",
    "A",
    "a",
    "A ",
    "Ａ",
  ]
  index = index_of(spellings)
  for number, name in spellings { expect searched(index, name) == "{number}" }
}

test "exact spellings come before variants that were added earlier" {
  var index = index_of(["髙橋", "高橋", "髙橋", "高橋"])
  _ = index.apply(:approve("高", "髙"))
  expect searched(index, "高橋") == "1 3 0v 2v" and searched(index, "髙橋") == "0 2 1v 3v"
  expect index.search("高橋")[2] == Match { id: 0, name: "髙橋", is_exact: false }
}

test "variants can differ in how many bytes and code points they take" {
  (usual, variant) = each(("吉", "𠮷"), ("葛", "葛\u{e0100}"), ("ガ", "ｶﾞ"), ("A", "Ａ"))
  var index = index_of(["{variant}田"])
  _ = index.apply(:approve(usual, variant))
  expect searched(index, "{usual}田") == "0v"
  _ = index.apply(:withdraw(usual, variant))
  expect searched(index, "{usual}田") == ""
}

test "a search tells the two spaces apart until they're paired, and a lookup never does" {
  var index = index_of(["山田\u{3000}太郎", "山田 太郎", "山田太郎"])
  expect searched(index, "山田 太郎") == "1" and looked_up(index, "山田太郎") == "0 1 2"
  expect previewed(index, :approve(" ", "\u{3000}")) == ["0 | 1"]

  _ = index.apply(:approve(" ", "\u{3000}"))
  expect searched(index, "山田 太郎") == "1 0v" and looked_up(index, "山田太郎") == "0 1 2"
}
