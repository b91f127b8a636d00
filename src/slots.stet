// The hash table's slots, which give the first record under each hash. Each distinct hash has one
// slot, found by linear probing.

import ./names { RecordId, no_record }

const first_capacity = 8

data Slot { hash: u32, first: RecordId }

const empty_slot = Slot { hash: 0, first: no_record }

fn Slot.is_used(self) -> Bool { @first != no_record }

// The number of slots is a power of two. At most half are used, so every probe ends.
pub type Slots { slots: List<Slot>, pub readonly used: Size }

pub fn Slots.new() -> Slots {
  Slots { slots: List.filled(first_capacity, empty_slot), used: 0 }
}

pub fn Slots.capacity(self) -> Size { @slots.size }

// Returns the hash's first record, or `no_record`.
pub fn Slots.get(self, hash: u32) -> RecordId { @slots[probe(@slots, hash)].first }

// Sets the hash's first record, and returns the one that it had, or `no_record`.
pub fn Slots.put(edit self, hash: u32, first: RecordId) -> RecordId {
  if @used * 2 >= @slots.size { @grow() }
  at = probe(@slots, hash)
  earlier = @slots[at].first
  if earlier == no_record { @used += 1 }
  @slots[at] = Slot { hash, first }
  earlier
}

// Changes the first record of a hash that has one. Unlike `put`, it never grows the table.
pub fn Slots.replace(edit self, hash: u32, first: RecordId) {
  @slots[probe(@slots, hash)].first = first
}

// Empties a hash's slot, and shifts back any later ones whose probes passed over it. That leaves no
// tombstones, so searches don't slow down as changes pile up.
pub fn Slots.remove(edit self, hash: u32) {
  size = @slots.size
  var gap = probe(@slots, hash), at = next(size, gap)
  while @slots[at].is_used() {
    if distance(size, home(size, @slots[at].hash), at) >= distance(size, gap, at) {
      @slots[gap] = @slots[at]
      gap = at
    }

    at = next(size, at)
  }

  @slots[gap] = empty_slot
  @used -= 1
}

// Starts to load the slot at which a hash's probe starts.
pub fn Slots.prefetch(self, hash: u32) { @slots.prefetch(home(@slots.size, hash)) }

fn Slots.grow(edit self) {
  var larger = List.filled(@slots.size * 2, empty_slot)
  for slot in @slots {
    if slot.is_used() { larger[probe(larger, slot.hash)] = slot }
  }

  @slots = larger
}

// Returns the position of the hash's slot, or else of the empty slot where it belongs.
fn probe(slots: [Slot], hash: u32) -> Size {
  var at = home(slots.size, hash)
  while slots[at].is_used() and slots[at].hash != hash { at = next(slots.size, at) }
  at
}

// Returns the position at which a hash's probe starts.
fn home(size: Size, hash: u32) -> Size { Int(hash) & (size - 1) }

fn next(size: Size, at: Size) -> Size { (at + 1) & (size - 1) }

// Counts the steps from one position to another, going round the end if need be.
fn distance(size: Size, start: Size, end: Size) -> Size { (end + size - start) & (size - 1) }
