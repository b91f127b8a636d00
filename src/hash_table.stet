// Finds the records that are filed under a hash. It knows nothing of names, so its caller has to
// tell apart two names whose hashes collide.
//
// Each distinct hash has one slot, found by linear probing, and its records form a doubly linked
// chain. So however many people share a name, one of them moves in constant time, and they don't
// lengthen the probes for other names.

import ./names { RecordId, no_record }

const first_capacity = 8

// How many records ahead a batch starts to load memory.
const prefetch_distance = 8

pub data Hashed { id: RecordId, hash: u32 }

data Slot { hash: u32, first: RecordId }
data Link { hash: u32, previous: RecordId, next: RecordId }

const empty_slot = Slot { hash: 0, first: no_record }
const unused_link = Link { hash: 0, previous: no_record, next: no_record }

// The number of slots is a power of two. At most half are used, so every probe ends. The links are
// indexed by record id.
pub type HashTable { slots: List<Slot>, used_slots: Size, links: List<Link> }

pub fn HashTable.new() -> HashTable {
  HashTable { slots: List.filled(first_capacity, empty_slot), used_slots: 0, links: [] }
}

// Visits the records under a hash, starting with the one that was filed last.
pub fn HashTable.each(self, hash: u32, visit: fn(RecordId)) {
  var id = @slots[probe(@slots, hash)].first
  while id != no_record {
    next = @links[Int(id)].next
    visit(id)
    id = next
  }
}

// Files a record that isn't in the table.
pub fn HashTable.insert(edit self, id: RecordId, hash: u32) {
  if @used_slots * 2 >= @slots.size { @grow() }
  at = probe(@slots, hash)
  next = @slots[at].first
  if next == no_record { @used_slots += 1 } else { @links[Int(next)].previous = id }
  @slots[at] = Slot { hash, first: id }
  @links.grow_to(Int(id) + 1, unused_link)
  @links[Int(id)] = Link { hash, previous: no_record, next }
}

// Takes out a record that is in the table.
pub fn HashTable.remove(edit self, id: RecordId) {
  Link { hash, previous, next } = @links[Int(id)]
  if next != no_record { @links[Int(next)].previous = previous }
  if previous != no_record {
    @links[Int(previous)].next = next
  } else if next != no_record {
    @slots[probe(@slots, hash)].first = next
  } else {
    @vacate(probe(@slots, hash))
  }
}

// Files records under their new hashes. Most of the time goes on cache misses, so it overlaps them.
pub fn HashTable.move_all(edit self, records: [Hashed]) {
  for at, record in records {
    if records.get(at + 2 * prefetch_distance) is some(later) { @links.prefetch(Int(later.id)) }
    if records.get(at + prefetch_distance) is some(soon) {
      @slots.prefetch(home(@slots, @links[Int(soon.id)].hash))
      @slots.prefetch(home(@slots, soon.hash))
    }

    @remove(record.id)
    @insert(record.id, record.hash)
  }
}

// Empties a slot, and shifts back any later ones whose probes passed over it. That leaves no
// tombstones, so searches don't slow down as changes pile up.
fn HashTable.vacate(edit self, vacated: Int) {
  mask = @slots.size - 1
  var gap = vacated, at = (vacated + 1) & mask
  while @slots[at].first != no_record {
    distance_from_home = (at - home(@slots, @slots[at].hash)) & mask
    if distance_from_home >= ((at - gap) & mask) {
      @slots[gap] = @slots[at]
      gap = at
    }

    at = (at + 1) & mask
  }

  @slots[gap] = empty_slot
  @used_slots -= 1
}

fn HashTable.grow(edit self) {
  var larger = List.filled(@slots.size * 2, empty_slot)
  for slot in @slots {
    if slot.first != no_record { larger[probe(larger, slot.hash)] = slot }
  }

  @slots = larger
}

// Returns the position of the hash's slot, or else of the empty slot where it belongs.
fn probe(slots: [Slot], hash: u32) -> Int {
  mask = slots.size - 1
  var at = home(slots, hash)
  while slots[at].first != no_record and slots[at].hash != hash { at = (at + 1) & mask }
  at
}

// Returns the position at which a hash's probe starts.
fn home(slots: [Slot], hash: u32) -> Int { Int(hash) & (slots.size - 1) }
