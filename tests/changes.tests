// Approving and withdrawing pairs.

import ./helpers { index_of, looked_up, searched }

test "a change moves only the names with the rarer form, once each" {
  var index = index_of(["高橋", "高田", "高木", "髙橋髙志", "山田"])
  expect index.apply(:approve("髙", "高")) == :rehashed(1)
  expect index.apply(:approve("髙", "高")) == :still_equal
  expect index.apply(:withdraw("髙", "高")) == :rehashed(1)
}

test "in a tie the second character's names move, and a removed record counts toward the tie" {
  (first, second, moved) = each(("高", "髙", 1), ("髙", "高", 2))
  var index = index_of(["高橋", "高田", "髙橋", "髙田"])
  expect index.remove(3)
  expect index.apply(:approve(first, second)) == :rehashed(moved)
  expect index.apply(:withdraw(first, second)) == :rehashed(moved)
}

test "each approved pair is listed once, in order of code points" {
  var index = index_of([])
  pairs = [("𠮷", "吉"), ("葛\u{e0100}", "葛"), ("ｶ", "カ"), ("髙", "高"), ("吉", "𠮷")]
  for (first, second) in pairs { _ = index.apply(:approve(first, second)) }
  expect index.approved_pairs() == [("カ", "ｶ"), ("吉", "𠮷"), ("葛", "葛\u{e0100}"), ("高", "髙")]
}

test "a pair stays approved when every record is removed" {
  var index = index_of(["高橋", "髙橋"])
  _ = index.apply(:approve("高", "髙"))
  expect index.remove(0) and index.remove(1)
  expect index.size() == 0 and looked_up(index, "*") == ""
  expect index.approved_pairs() == [("高", "髙")]
  expect index.add("髙橋") == 2 and searched(index, "高橋") == "2v"
}
