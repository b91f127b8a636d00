fn index_of(spellings: [Str]) -> NameIndex {
  var index = NameIndex.new()
  for name in spellings { _ = index.add(name) }
  index
}

test "every name comes back as it was written" (spellings: List<Text>) {
  var index = NameIndex.new()
  for number, name in spellings { expect index.add(name) == RecordId(number) }
  for number, name in spellings { expect index.name(RecordId(number)) == name }
  expect index.name(RecordId(spellings.size)) is none
}

test "two people with one name have a record each" {
  index = index_of(["高橋一", "高橋一"])
  expect index.size() == 2 and index.name(0) == "高橋一" and index.name(1) == "高橋一"
}
