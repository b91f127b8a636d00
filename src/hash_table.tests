import random

fn HashTable.sorted_ids(self, hash: u32) -> List<RecordId> { @records(hash).list().sorted() }

// These all start probing at the last two slots or the first two, so their probes overlap and wrap.
const crowded_hashes = List.filled_by(16, i => u32.wrap(i / 4 * 1024 + i % 4 - 2))

test "it agrees with a Map, even when the hashes crowd together" (seed: u64) {
  var table = HashTable.new(), model = Map<RecordId, u32>(), rng = random.new(seed)
  for _ in 0..120 {
    id = RecordId(rng.below(40))
    if model.swap_remove(id) is none {
      model[id] = try rng.choice(crowded_hashes)
      table.insert(id, model[id])
    } else {
      table.remove(id)
    }

    expect table.slots.used == Set.of(model.values()).size
    for hash in crowded_hashes {
      expect table.sorted_ids(hash) == model.filter((_, filed) => filed == hash).keys().sorted()
    }
  }
}

test "a record that keeps moving doesn't grow the table" {
  var table = HashTable.new()
  for hash in 0..1000 {
    table.insert(0, u32(hash))
    table.remove(0)
  }

  expect table.slots.capacity() == Slots.new().capacity() and table.links.size == 1
}

test "a thousand records with one hash take one slot" {
  var table = HashTable.new()
  for number in 0..1000 { table.insert(RecordId(number), 7) }
  expect table.slots.used == 1 and table.sorted_ids(7).size == 1000
}
