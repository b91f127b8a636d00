// Adding records, reading them back and removing them.

import itaiji { NameIndex, RecordId }
import ./helpers { index_of, previewed, searched }

test "every name comes back as it was written" (spellings: List<Text>) {
  var index = NameIndex.new(seed: 0)
  for number, name in spellings { expect index.add(name) == RecordId(number) }
  for number, name in spellings { expect index.name(RecordId(number)) == name }
  expect index.name(RecordId(spellings.size)) is none
}

test "two people with one name have a record each" {
  index = index_of(["高橋一", "高橋一"])
  expect index.size() == 2 and index.name(0) == "高橋一" and index.name(1) == "高橋一"
}

test "a removed record leaves its namesake alone, and no change brings it back" {
  var index = index_of(["髙橋", "髙橋", "高橋", "高田", "高木"])
  expect index.remove(0) and not index.remove(0) and not index.remove(0xffff_ffff)
  expect previewed(index, :approve("高", "髙")) == ["1 | 2"]
  expect index.apply(:approve("高", "髙")) == :rehashed(1)
  expect searched(index, "髙橋") == "1 2v" and index.add("髙橋") == 5
}
