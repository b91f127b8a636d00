// Finds the records that are filed under a hash. It knows nothing of names, so its caller has to
// tell apart two names whose hashes collide.
//
// Each distinct hash has one slot, found by linear probing, and its records form a doubly linked
// chain. So however many people share a name, one of them moves in constant time, and they don't
// lengthen the probes for other names.

import ./names { RecordId, no_record }
import ./slots { Slots }

// How many records ahead a batch starts to load memory.
const prefetch_distance = 8

pub data Hashed { id: RecordId, hash: u32 }

data Link { hash: u32, previous: RecordId, next: RecordId }

const unused_link = Link { hash: 0, previous: no_record, next: no_record }

// The links are indexed by record id.
pub type HashTable { slots: Slots, links: List<Link> }

pub fn HashTable.new() -> HashTable { HashTable { slots: Slots.new(), links: [] } }

// Visits the records under a hash, starting with the one that was filed last.
pub fn HashTable.each(self, hash: u32, visit: fn(RecordId)) {
  var id = @slots.get(hash)
  while id != no_record {
    next = @links[Int(id)].next
    visit(id)
    id = next
  }
}

// Files a record that isn't in the table.
pub fn HashTable.insert(edit self, id: RecordId, hash: u32) {
  next = @slots.put(hash, id)
  if next != no_record { @links[Int(next)].previous = id }
  @links.grow_to(Int(id) + 1, unused_link)
  @links[Int(id)] = Link { hash, previous: no_record, next }
}

// Takes out a record that is in the table.
pub fn HashTable.remove(edit self, id: RecordId) {
  Link { hash, previous, next } = @links[Int(id)]
  if next != no_record { @links[Int(next)].previous = previous }
  if previous != no_record {
    @links[Int(previous)].next = next
  } else if next != no_record {
    @slots.replace(hash, next)
  } else {
    @slots.remove(hash)
  }
}

// Files records under their new hashes. Most of the time goes on cache misses, so it overlaps them.
pub fn HashTable.move_all(edit self, records: [Hashed]) {
  for at, record in records {
    if records.get(at + 2 * prefetch_distance) is some(later) { @links.prefetch(Int(later.id)) }
    if records.get(at + prefetch_distance) is some(soon) {
      @slots.prefetch(@links[Int(soon.id)].hash)
      @slots.prefetch(soon.hash)
    }

    @remove(record.id)
    @insert(record.id, record.hash)
  }
}
