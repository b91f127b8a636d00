// Approving and withdrawing pairs.

import ./helpers { index_of }

test "a change moves only the names with the rarer form, once each" {
  var index = index_of(["高橋", "高田", "高木", "髙橋髙志", "山田"])
  expect index.apply(:approve("髙", "高")) == :rehashed(1)
  expect index.apply(:approve("髙", "高")) == :still_equal
  expect index.apply(:withdraw("髙", "高")) == :rehashed(1)
}

test "in a tie the second character's names move, and a removed record counts toward the tie" {
  (first, second, moved) = each(("高", "髙", 1), ("髙", "高", 2))
  var index = index_of(["高橋", "高田", "髙橋", "髙田"])
  expect index.remove(3)
  expect index.apply(:approve(first, second)) == :rehashed(moved)
  expect index.apply(:withdraw(first, second)) == :rehashed(moved)
}
