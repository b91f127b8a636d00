// Which names a pattern fits, by its wildcards, spaces and backslashes.

import itaiji { Match, TrailingBackslash }
import ./helpers { index_of, looked_up, searched, summary, takahashis }

test "a name is found by part of it, however it's spaced" {
  var index = index_of(takahashis)
  expect looked_up(index, "高橋花子") == "1 2"
    and looked_up(index, " 高橋\u{3000}\u{3000}花子") == "1 2"
  expect looked_up(index, "高橋") == "" and looked_up(index, "高橋*") == "1 2 3"

  _ = index.apply(:approve("高", "髙"))
  expect summary(index.lookup("高橋＊", limit: 100)) == "[1 2 3 0v 5v] of 3 and 2"
  expect looked_up(index, "*髙*") == "0 5 1v 2v 3v 4v"
  expect looked_up(index, "？橋花子") == "0 1 2"
  expect looked_up(index, "???") == "4 5" and looked_up(index, "*花") == "4"
  expect searched(index, "高橋花子") == "2"

  _ = index.apply(:withdraw("高", "髙"))
  expect looked_up(index, "高橋*") == "1 2 3"
}

test "a match has its original spelling, spaces and all" {
  var index = index_of(takahashis)
  _ = index.apply(:approve("高", "髙"))
  expect index.lookup("高橋一", limit: 1).matches
    == [Match { id: 5, name: "髙橋\u{3000}一", is_exact: false }]
}

test "nothing fits part of a character" {
  var index = index_of(["葛西", "葛\u{e0100}西", "ﾔﾏﾀﾞ", "ﾔﾏﾀ"])
  expect looked_up(index, "葛*") == "0"
    and looked_up(index, "?西") == "0 1"
    and looked_up(index, "??西") == ""
  expect looked_up(index, "*ﾀ*") == "3"
    and looked_up(index, "ﾔﾏ?") == "2 3"
    and looked_up(index, "*ﾞ") == ""

  _ = index.apply(:approve("葛", "葛\u{e0100}"))
  expect looked_up(index, "葛*") == "0 1v"
}

test "a backslash finds a wildcard or a backslash in a name" {
  var index = index_of(["?田", "吉田", "？田", "*", `\`])
  expect looked_up(index, "?田") == "0 1 2"
  expect looked_up(index, `*\?*`) == "0" and looked_up(index, `\吉田`) == "1"
  expect looked_up(index, `\*`) == "3" and looked_up(index, `\\`) == "4"
  expect index.lookup(each(`吉\`, `吉\ `), limit: each(0, 100)) fails TrailingBackslash {}

  _ = index.apply(:approve("?", "〓"))
  expect looked_up(index, "〓田") == "0v"
  expect searched(index, "?田") == "0"
}

test "a variant of a space may be skipped, or may count as a character" {
  var index = index_of(["アン・リー", "アン\u{3000}リー", "アンリー"])
  expect looked_up(index, "アンリー") == "1 2" and looked_up(index, "アン?リー") == "0"

  _ = index.apply(:approve("・", "\u{3000}"))
  _ = index.apply(:approve("＝", "・"))
  expect looked_up(index, "アンリー") == "1 2 0v"
  expect looked_up(index, "アン・リー") == "0 1v 2v"
  expect looked_up(index, "アン＝リー") == "0v 1v 2v"
  expect looked_up(index, "アン?リー") == "0" and looked_up(index, "????") == "1 2 0v"

  _ = index.apply(:withdraw("・", "\u{3000}"))
  expect looked_up(index, "アン＝リー") == "0v"
}

test "an empty pattern fits a name that has nothing but spaces" {
  index = index_of(["", "\u{3000} ", "林", " \u{3099}"])
  expect looked_up(index, "") == "0 1" and looked_up(index, "\u{3000}") == "0 1"
  expect looked_up(index, "?") == "2 3" and looked_up(index, "**") == "0 1 2 3"
  expect looked_up(index, "林*林") == ""
}

test "many runs in a pattern don't make a long name slow" {
  index = index_of(["田" + "山".repeat(2000)])
  expect looked_up(index, "*山".repeat(30) + "*田*") == ""
  expect looked_up(index, "田" + "*山".repeat(30)) == "0"
}
