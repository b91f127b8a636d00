// What a preview shows, and what it doesn't.

import itaiji { Change, Match, NameIndex }
import ./helpers { index_of, looked_up, previewed, searched }

test "a preview shows the names that would join, and not those that are equal already" {
  var index = index_of(["高橋", "髙田", "髙橋", "髙田", "高橋", "高木"])
  expect previewed(index, :approve("高", "髙")) == ["0 4 | 2"]
  expect searched(index, "高橋") == "0 4" and index.approved_pairs() == []

  _ = index.apply(:approve("高", "髙"))
  expect previewed(index, :approve("高", "髙")) == []
  expect previewed(index, :withdraw("高", "髙")) == ["0 4 | 2"]
}

test "a preview follows chains to names that have neither character of the pair" {
  var index = index_of(["齊藤", "齋藤"])
  _ = index.apply(:approve("斉", "齊"))
  _ = index.apply(:approve("斎", "齋"))
  expect previewed(index, :approve("斉", "斎")) == ["0 | 1"]
}

test "a preview finds two names that would both move" {
  expect previewed(index_of(["高橋髙志", "髙橋高志"]), :approve("高", "髙")) == ["0 | 1"]
}

test "a preview refuses what a change would, and says why" {
  (change, message) = each(
    (Change.approve("高橋", "髙"), "\"高橋\" isn't exactly one character"),
    (Change.approve("高", "高"), "a character can't be a variant of itself"),
    (Change.withdraw("高", "髙"), "that pair isn't on the list of approved variants"),
  )

  var index = NameIndex.new(seed: 0)
  expect ("{index.preview(change).effect}" catch refusal { "{refusal}" }) == message
  expect ("{index.apply(change)}" catch refusal { "{refusal}" }) == message
}

test "a preview holds only for the index as it then is" {
  var index = index_of(["斉藤", "齋藤"])
  expect previewed(index, :approve("斉", "斎")) == []
    and previewed(index, :approve("齋", "斎")) == []

  _ = index.apply(:approve("斉", "斎"))
  expect previewed(index, :approve("齋", "斎")) == ["0 | 1"]
}

test "a preview speaks of whole-name searches, and not of names that lookups will join" {
  var index = index_of(["高橋\u{3000}花子", "髙橋花子"])
  expect looked_up(index, "高橋花子") == "0" and previewed(index, :approve("高", "髙")) == []

  _ = index.apply(:approve("高", "髙"))
  expect looked_up(index, "高橋花子") == "0 1v"
  expect index.search("高橋花子") == [Match { id: 1, name: "髙橋花子", is_exact: false }]
}

test "a preview gives no warning when a pair links a character to a space" {
  var index = index_of(["山田\u{3000}太一", "山田\u{3000}太"])
  _ = index.apply(:approve("ー", "一"))
  _ = index.apply(:approve("・", "\u{3000}"))
  change = Change.approve("ー", each("・", " "))
  expect looked_up(index, "*一*") == "0" and previewed(index, change) == []

  _ = index.apply(change)
  expect looked_up(index, "*一*") == "0 1v"
}

test "a preview has a group for each way to write a character twice in two forms" {
  var index = index_of(["髙髙", "高髙", "高高", "髙高", "高髙", "高田"])
  expect index.preview(:approve("高", "髙")).effect == :rehashed(4)
  expect previewed(index, :approve("高", "髙")) == ["0 | 1 4 | 2 | 3"]

  _ = index.apply(:approve("高", "髙"))
  expect searched(index, "高髙") == "1 4 0v 2v 3v"
}

test "a preview of a withdrawal shows nothing until it breaks the last link" {
  var index = index_of(["渡辺", "渡邊", "渡邉"])
  for (first, second) in [("辺", "邊"), ("邊", "邉"), ("邉", "辺")] {
    _ = index.apply(:approve(first, second))
  }

  expect index.preview(:withdraw("辺", "邊")).effect == :still_equal
  expect previewed(index, :withdraw("辺", "邊")) == []

  _ = index.apply(:withdraw("辺", "邊"))
  expect searched(index, "渡邊") == "1 0v 2v"
  expect index.preview(:withdraw("邊", "邉")).effect == :rehashed(1)
  expect previewed(index, :withdraw("邊", "邉")) == ["0 2 | 1"]
}
