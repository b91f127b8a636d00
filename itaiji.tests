import ./tests/helpers { index_of, previewed, searched }

test "every name comes back as it was written" (spellings: List<Text>) {
  var index = NameIndex.new(seed: 0)
  for number, name in spellings { expect index.add(name) == RecordId(number) }
  for number, name in spellings { expect index.name(RecordId(number)) == name }
  expect index.name(RecordId(spellings.size)) is none
}

test "two people with one name have a record each" {
  index = index_of(["高橋一", "高橋一"])
  expect index.size() == 2 and index.name(0) == "高橋一" and index.name(1) == "高橋一"
}

test "a search finds whole names, in the order that they were added" {
  index = index_of(["高橋一", "高橋", "高橋一郎", "", "高橋一"])
  expect index.search("高橋") == [Match { id: 1, name: "高橋", is_exact: true }]
  expect searched(index, "高橋一") == "0 4" and searched(index, "") == "3"
  expect searched(index, "高") == ""
}

test "nothing is equal without approval" {
  spellings: List<Text> = [
    "神",
    "\u{fa19}",
    "神\u{fe00}",
    "ガ",
    "カ\u{3099}",
    "カ゛",
    "ｶﾞ",
    "A",
    "a",
    "A ",
    "Ａ",
  ]
  index = index_of(spellings)
  for number, name in spellings { expect searched(index, name) == "{number}" }
}

// Returns two names that start with the prefix and have the same hash.
fn colliding_names(index: NameIndex, prefix: Str) -> (Text, Text) {
  var seen = Map<u32, Text>()
  loop {
    name = "{prefix}{seen.size}"
    if seen.put(index.hash(name), name) is some(earlier) { return (earlier, name) }
  }
}

test "a search tells apart names whose hashes collide" {
  (first, second) = colliding_names(NameIndex.new(seed: 0), "高")
  index = index_of([first, second])
  expect searched(index, first) == "0" and searched(index, second) == "1"
}

test "names that were chosen to collide under one seed don't under another" {
  (first, second) = colliding_names(NameIndex.new(seed: 0), "高")
  for bit in 0..64 {
    index = NameIndex.new(seed: u64(1) << bit)
    expect index.hash(first) != index.hash(second)
  }
}

test "exact spellings come before variants that were added earlier" {
  var index = index_of(["髙橋", "高橋", "髙橋", "高橋"])
  _ = index.apply(:approve("高", "髙"))
  expect searched(index, "高橋") == "1 3 0v 2v" and searched(index, "髙橋") == "0 2 1v 3v"
  expect index.search("高橋")[2] == Match { id: 0, name: "髙橋", is_exact: false }
}

test "variants can differ in how many bytes and code points they take" {
  (usual, variant) = each(("吉", "𠮷"), ("葛", "葛\u{e0100}"), ("ガ", "ｶﾞ"), ("A", "Ａ"))
  var index = index_of(["{variant}田"])
  _ = index.apply(:approve(usual, variant))
  expect searched(index, "{usual}田") == "0v"
  _ = index.apply(:withdraw(usual, variant))
  expect searched(index, "{usual}田") == ""
}

test "a change moves only the names with the rarer form, once each" {
  var index = index_of(["高橋", "高田", "高木", "髙橋髙志", "山田"])
  expect index.apply(:approve("髙", "高")) == :rehashed(1)
  expect index.apply(:approve("髙", "高")) == :still_equal
  expect index.apply(:withdraw("髙", "高")) == :rehashed(1)
}

// Returns the records that a change really rehashes, whatever count it reports. It files them all
// under a wrong hash in a copy of the index, and sees which ones the change takes away from there.
fn NameIndex.moved_by(self, change: Change) -> List<RecordId> {
  wrong_hash: u32 = 0
  ids = List.filled_by(@size(), number => RecordId(number))
  var marked = copy self
  marked.table.move_all(ids.map(id => Hashed { id, hash: wrong_hash }))
  _ = marked.apply(change)
  unmoved = marked.table.records(wrong_hash).list()
  ids.filter(id => not unmoved.has(id))
}

test "a change doesn't touch the records before, between or after those that it affects" {
  var index = index_of(["斉藤", "齋藤", "山田", "斎木", "斉田", "斉木", "斉川", "齋斎", "斉野"])
  steps: List<(Change, List<RecordId>)> = [
    (:approve("斎", "齋"), [1, 7]),
    (:approve("斎", "斉"), [1, 3, 7]),
    (:approve("斉", "齋"), []),
    (:withdraw("斎", "齋"), []),
    (:withdraw("斎", "斉"), [3, 7]),
    (:approve("斉", "齊"), []),
  ]

  for (change, moved) in steps {
    expect index.moved_by(change) == moved
    _ = index.apply(change)
  }
}

test "in a tie the second character's names move, and a removed record counts toward the tie" {
  (first, second, moved) = each(("高", "髙", 1), ("髙", "高", 2))
  var index = index_of(["高橋", "高田", "髙橋", "髙田"])
  expect index.remove(3)
  expect index.apply(:approve(first, second)) == :rehashed(moved)
  expect index.apply(:withdraw(first, second)) == :rehashed(moved)
}

test "a preview shows the names that would join, and not those that are equal already" {
  var index = index_of(["高橋", "髙田", "髙橋", "髙田", "高橋", "高木"])
  expect previewed(index, :approve("高", "髙")) == ["0 4 | 2"]
  expect searched(index, "高橋") == "0 4" and index.approved_pairs() == []

  _ = index.apply(:approve("高", "髙"))
  expect previewed(index, :approve("高", "髙")) == []
  expect previewed(index, :withdraw("高", "髙")) == ["0 4 | 2"]
}

test "a preview follows chains to names that have neither character of the pair" {
  var index = index_of(["齊藤", "齋藤"])
  _ = index.apply(:approve("斉", "齊"))
  _ = index.apply(:approve("斎", "齋"))
  expect previewed(index, :approve("斉", "斎")) == ["0 | 1"]
}

test "a preview finds two names that would both move" {
  expect previewed(index_of(["高橋髙志", "髙橋高志"]), :approve("高", "髙")) == ["0 | 1"]
}

test "a preview isn't misled by names whose hashes would collide" {
  (first, second) = colliding_names(NameIndex.new(seed: 0), "高")
  var index = index_of([first, second.replace("高", "髙"), "高田"])
  expect previewed(index, :approve("高", "髙")) == []

  _ = index.apply(:approve("高", "髙"))
  expect index.hash(index.filed_name(0)) == index.hash(index.filed_name(1))
  expect previewed(index, :withdraw("高", "髙")) == []
}

test "a preview lists an overlap once, even if another name would move to its old hash" {
  (first, second) = ("高髙高髙髙髙髙高高高髙髙高髙高髙髙高", "高高高髙髙髙髙髙髙髙高髙髙高髙高高高")
  index = index_of([first, second, "髙下毫亷", "高田"])

  // These three came from a search of billions of names, so a new hash function needs new ones.
  expect index.hash(first) == index.hash(second) and index.hash(first) == index.hash("高下毫亷")
  expect previewed(index, :approve("高", "髙")) == ["0 | 1"]
}

test "a preview refuses what a change would, and says why" {
  (change, message) = each(
    (Change.approve("高橋", "髙"), "\"高橋\" isn't exactly one character"),
    (Change.approve("高", "高"), "a character can't be a variant of itself"),
    (Change.withdraw("高", "髙"), "that pair isn't on the list of approved variants"),
  )

  var index = NameIndex.new(seed: 0)
  expect ("{index.preview(change).effect}" catch refusal { "{refusal}" }) == message
  expect ("{index.apply(change)}" catch refusal { "{refusal}" }) == message
}

test "a removed record leaves its namesake alone, and no change brings it back" {
  var index = index_of(["髙橋", "髙橋", "高橋", "高田", "高木"])
  expect index.remove(0) and not index.remove(0) and not index.remove(0xffff_ffff)
  expect previewed(index, :approve("高", "髙")) == ["1 | 2"]
  expect index.apply(:approve("高", "髙")) == :rehashed(1)
  expect searched(index, "髙橋") == "1 2v" and index.add("髙橋") == 5
}

test "a preview holds only for the index as it then is" {
  var index = index_of(["斉藤", "齋藤"])
  expect previewed(index, :approve("斉", "斎")) == []
    and previewed(index, :approve("齋", "斎")) == []

  _ = index.apply(:approve("斉", "斎"))
  expect previewed(index, :approve("齋", "斎")) == ["0 | 1"]
}
