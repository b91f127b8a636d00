// The hash table's slots, which give the first record under each hash. Each distinct hash has one
// slot, found by linear probing.

import ./names { RecordId, no_record }

const first_capacity = 8

data Slot { hash: u32, first: RecordId }

const empty_slot = Slot { hash: 0, first: no_record }

fn Slot.is_used(self) -> Bool { @first != no_record }

// The number of slots is a power of two. At most half are used, so every probe ends.
pub type Slots {
  slots: List<Slot>,
  pub readonly used: Size,
  pub readonly firsts: ProofOnly<Firsts>,
}
  claim @slots.size.is_power_of_two() and @slots.size % 2 == 0
  claim @used == @slots.count(slot => slot.is_used()) and @used * 2 <= @slots.size
  claim holds_only(@slots, @firsts) and holds_all(@slots, @firsts)
  claim has_no_repeats(@slots) and has_no_gaps(@slots)

// The map that the slots stand for.
pub type Firsts = SpecMap<u32, RecordId>

spec fn holds_only(slots: [Slot], firsts: Firsts) -> Bool {
  every slot in slots { not slot.is_used() or firsts.get(slot.hash) == slot.first }
}

spec fn holds_all(slots: [Slot], firsts: Firsts) -> Bool {
  every hash: u32 { not firsts.has(hash) or has_hash(slots, hash) }
}

spec fn has_hash(slots: [Slot], hash: u32) -> Bool {
  any slot in slots { slot.is_used() and slot.hash == hash }
}

spec fn has_no_repeats(slots: [Slot]) -> Bool {
  every at, slot in slots {
    every other_at, other in slots {
      if slot.is_used() and other.is_used() and slot.hash == other.hash { at == other_at }
    }
  }
}

// No probe meets an empty slot before it gets to its own.
spec fn has_no_gaps(slots: [Slot]) -> Bool {
  every at, slot in slots {
    every other_at, other in slots {
      if slot.is_used() and passes(home_of(slots.size, slot.hash), other_at, at) { other.is_used() }
    }
  }
}

// True if a probe from `start` visits `at` before it gets to `end`.
spec fn passes(start: Int, at: Int, end: Int) -> Bool {
  if start <= end { start <= at < end } else { start <= at or at < end }
}

spec fn steps(size: Int, start: Int, end: Int) -> Int {
  if start <= end { end - start } else { end + size - start }
}

spec fn home_of(size: Int, hash: u32) -> Int {
  opaque

  claim size <= 0 or 0 <= result < size

  if size > 0 { Int(hash) % size } else { 0 }
}

spec fn has_room(slots: [Slot]) -> Bool { slots.count(slot => slot.is_used()) < slots.size }

// No walk over used slots gets past this position.
spec fn first_empty(slots: [Slot]) -> Int {
  opaque

  claim if has_room(slots) { 0 <= result < slots.size and not slots[result].is_used() }

  slots.find_where(slot => not slot.is_used()) else 0
}

pub fn Slots.new() -> Slots {
  claim result.firsts.is_empty()

  Slots { slots: List.filled(first_capacity, empty_slot), used: 0, firsts: proof_only(SpecMap()) }
}

pub fn Slots.capacity(self) -> Size { @slots.size }

// Returns the hash's first record, or `no_record`.
pub fn Slots.get(self, hash: u32) -> RecordId {
  claim result == (@firsts.get(hash) else no_record)

  @slots[probe(@slots, hash)].first
}

// Sets the hash's first record, and returns the one that it had, or `no_record`.
pub fn Slots.put(edit self, hash: u32, first: RecordId) -> RecordId {
  proved require first != no_record
  claim result == ((old @firsts).get(hash) else no_record)
  claim identical(@firsts, (old @firsts).with_entry(hash, first))

  if @used * 2 >= @slots.size { @grow() }
  at = probe(@slots, hash)
  earlier = @slots[at].first
  if earlier == no_record { @used += 1 }
  @slots[at] = Slot { hash, first }
  @firsts = proof_only(@firsts.with_entry(hash, first))
  earlier
}

// Changes the first record of a hash that has one. Unlike `put`, it never grows the table.
pub fn Slots.replace(edit self, hash: u32, first: RecordId) {
  proved require first != no_record and @firsts.has(hash)
  claim identical(@firsts, (old @firsts).with_entry(hash, first))

  @slots[probe(@slots, hash)].first = first
  @firsts = proof_only(@firsts.with_entry(hash, first))
}

// Empties a hash's slot, and shifts back any later ones whose probes passed over it. That leaves no
// tombstones, so searches don't slow down as changes pile up.
pub fn Slots.remove(edit self, hash: u32) {
  proved require @firsts.has(hash)
  claim identical(@firsts, (old @firsts).without(hash))

  spec end = first_empty(@slots)
  spec others = @firsts.without(hash)
  size = @slots.size
  var gap = probe(@slots, hash), at = next(size, gap)
  while @slots[at].is_used() {
    invariant @slots.size == size and gap < size and at < size
    invariant @slots[gap].is_used() and not @slots[end].is_used()
    invariant steps(size, at, end) < steps(size, gap, end)
    invariant has_no_gaps(@slots)
    invariant holds_only(@slots.with_item_at(gap, empty_slot), others)
    invariant holds_all(@slots.with_item_at(gap, empty_slot), others)
    invariant has_no_repeats(@slots.with_item_at(gap, empty_slot))
    invariant every kept, slot in @slots {
      if passes(gap, kept, at) { not passes(home_of(size, slot.hash), gap, kept) }
    }

    decreases steps(size, at, end)

    if distance(size, home(size, @slots[at].hash), at) >= distance(size, gap, at) {
      @slots[gap] = @slots[at]
      gap = at
    }

    at = next(size, at)
  }

  @slots[gap] = empty_slot
  @used -= 1
  @firsts = proof_only(others)
}

// Starts to load the slot at which a hash's probe starts.
pub fn Slots.prefetch(self, hash: u32) { @slots.prefetch(home(@slots.size, hash)) }

fn Slots.grow(edit self) {
  claim @slots.size == 2 * old @slots.size
  claim @used == old @used and identical(@firsts, old @firsts)

  var larger = List.filled(@slots.size * 2, empty_slot)
  for done, slot in @slots {
    invariant larger.count(each => each.is_used()) == @slots[..done].count(each => each.is_used())
    invariant holds_only(larger, @firsts) and has_no_repeats(larger) and has_no_gaps(larger)
    invariant every at, each in @slots {
      if each.is_used() { has_hash(larger, each.hash) == (at < done) }
    }

    if slot.is_used() { larger[probe(larger, slot.hash)] = slot }
  }

  @slots = larger
}

// Returns the position of the hash's slot, or else of the empty slot where it belongs.
fn probe(slots: [Slot], hash: u32) -> Size {
  spec start = home_of(slots.size, hash)

  proved require slots.size.is_power_of_two() and has_room(slots) and has_no_gaps(slots)
  claim result < slots.size
  claim if slots[result].is_used() { slots[result].hash == hash } else { not has_hash(slots, hash) }
  claim every passed, slot in slots {
    if passes(start, passed, result) { slot.is_used() }
  }

  spec end = first_empty(slots)
  var at = home(slots.size, hash)
  while slots[at].is_used() and slots[at].hash != hash {
    invariant every passed, slot in slots {
      if passes(start, passed, at) { slot.is_used() and slot.hash != hash }
    }

    decreases steps(slots.size, at, end)

    at = next(slots.size, at)
  }

  at
}

// Returns the position at which a hash's probe starts.
fn home(size: Size, hash: u32) -> Size {
  proved require size.is_power_of_two()
  claim result == home_of(size, hash)

  Int(hash) & (size - 1)
}

fn next(size: Size, at: Size) -> Size {
  proved require size.is_power_of_two() and at < size
  claim result == if at + 1 < size { at + 1 } else { 0 }

  (at + 1) & (size - 1)
}

// Counts the steps from one position to another, going round the end if need be.
fn distance(size: Size, start: Size, end: Size) -> Size {
  proved require size.is_power_of_two() and start < size and end < size
  claim result == steps(size, start, end)

  (end + size - start) & (size - 1)
}
