// Tests that have to see inside the index: names whose hashes collide, and which records a change
// really moves.

import ./tests/helpers { index_of, previewed, searched }

// Returns two names that start with the prefix and have the same hash.
fn colliding_names(index: NameIndex, prefix: Str) -> (Text, Text) {
  var seen = Map<u32, Text>()
  loop {
    name = "{prefix}{seen.size}"
    if seen.put(index.hash(name), name) is some(earlier) { return (earlier, name) }
  }
}

test "a search tells apart names whose hashes collide" {
  (first, second) = colliding_names(NameIndex.new(seed: 0), "高")
  index = index_of([first, second])
  expect searched(index, first) == "0" and searched(index, second) == "1"
}

test "names that were chosen to collide under one seed don't under another" {
  (first, second) = colliding_names(NameIndex.new(seed: 0), "高")
  for bit in 0..64 {
    index = NameIndex.new(seed: u64(1) << bit)
    expect index.hash(first) != index.hash(second)
  }
}

test "a preview isn't misled by names whose hashes would collide" {
  (first, second) = colliding_names(NameIndex.new(seed: 0), "高")
  var index = index_of([first, second.replace("高", "髙"), "高田"])
  expect previewed(index, :approve("高", "髙")) == []

  _ = index.apply(:approve("高", "髙"))
  expect index.hash(index.filed_name(0)) == index.hash(index.filed_name(1))
  expect previewed(index, :withdraw("高", "髙")) == []
}

test "a preview lists an overlap once, even if another name would move to its old hash" {
  (first, second) = ("高髙高髙髙髙髙高高高髙髙高髙高髙髙高", "高高高髙髙髙髙髙髙髙高髙髙高髙高高高")
  index = index_of([first, second, "髙下毫亷", "高田"])

  // These three came from a search of billions of names, so a new hash function needs new ones.
  expect index.hash(first) == index.hash(second) and index.hash(first) == index.hash("高下毫亷")
  expect previewed(index, :approve("高", "髙")) == ["0 | 1"]
}

// Returns the records that a change really rehashes, whatever count it reports. It files them all
// under a wrong hash in a copy of the index, and sees which ones the change takes away from there.
fn NameIndex.moved_by(self, change: Change) -> List<RecordId> {
  wrong_hash: u32 = 0
  ids = List.filled_by(@size(), number => RecordId(number))
  var marked = copy self
  marked.table.move_all(ids.map(id => Hashed { id, hash: wrong_hash }))
  _ = marked.apply(change)
  unmoved = marked.table.records(wrong_hash).list()
  ids.filter(id => not unmoved.has(id))
}

test "a change doesn't touch the records before, between or after those that it affects" {
  var index = index_of(["斉藤", "齋藤", "山田", "斎木", "斉田", "斉木", "斉川", "齋斎", "斉野"])
  steps: List<(Change, List<RecordId>)> = [
    (:approve("斎", "齋"), [1, 7]),
    (:approve("斎", "斉"), [1, 3, 7]),
    (:approve("斉", "齋"), []),
    (:withdraw("斎", "齋"), []),
    (:withdraw("斎", "斉"), [3, 7]),
    (:approve("斉", "齊"), []),
  ]

  for (change, moved) in steps {
    expect index.moved_by(change) == moved
    _ = index.apply(change)
  }
}
