// Finds the records that are filed under a hash. It knows nothing of names, so its caller has to
// tell apart two names whose hashes collide.
//
// Each distinct hash has one slot, found by linear probing, and its records form a doubly linked
// chain. So however many people share a name, one of them moves in constant time, and they don't
// lengthen the probes for other names.

import ./names { RecordId, no_record }
import ./slots { Slots }

// How many records ahead a batch starts to load memory.
const prefetch_distance = 8

pub data Hashed { id: RecordId, hash: u32 }

data Link { hash: u32, previous: RecordId, next: RecordId }

const unused_link = Link { hash: 0, previous: no_record, next: no_record }

// The links are indexed by record id. `hashes` is the map that the table stands for.
pub type HashTable {
  slots: Slots,
  links: List<Link>,
  pub readonly hashes: ProofOnly<SpecMap<RecordId, u32>>,
  order: ProofOnly<Order>,
}
  claim @order.now >= 0
  claim every id: RecordId {
    if @hashes.has(id) {
      id != no_record
        and Int(id) < @links.size
        and @hashes.get(id) == @links[Int(id)].hash
        and 0 <= @order.time(id) < @order.now
    }
  }
  // A slot has the start of its hash's chain, and no record under that hash was filed later.
  claim every hash: u32 {
    if @slots.firsts.get(hash) is some(first) {
      @hashes.get(first) == hash and @links[Int(first)].previous == no_record
    }
  }
  claim every id: RecordId {
    if @hashes.get(id) is some(hash) {
      @slots.firsts.get(hash) is some(first)
        and (first == id
          or (@order.time(id) < @order.time(first) and @links[Int(id)].previous != no_record))
    }
  }
  // Neighbors have the same hash, and point at each other.
  claim every id: RecordId {
    if @hashes.has(id) {
      Link { hash, previous, .. } = @links[Int(id)]
      previous == no_record or (@hashes.get(previous) == hash and @links[Int(previous)].next == id)
    }
  }
  claim every id: RecordId {
    if @hashes.has(id) {
      Link { hash, next, .. } = @links[Int(id)]
      next == no_record
        or (@hashes.get(next) == hash
          and @links[Int(next)].previous == id
          and @order.time(next) < @order.time(id))
    }
  }
  // A chain skips no record that has its hash.
  claim every id: RecordId {
    every other: RecordId {
      if @hashes.has(id)
          and @hashes.get(other) == @hashes.get(id)
          and other != id
          and @order.time(other) <= @order.time(id) {
        next = @links[Int(id)].next
        next != no_record and @order.time(other) <= @order.time(next)
      }
    }
  }

// When each record was last filed. A chain goes from later records to earlier ones, so it ends.
spec data Order { times: List<Int> = [], now: Int = 0 }

spec fn Order.time(self, id: RecordId) -> Int { @times.get(Int(id)) else 0 }

spec fn Order.after_filing(self, id: RecordId) -> Order {
  opaque

  claim result.now == @now + 1
  claim every other: RecordId {
    result.time(other) == if other == id { @now } else { @time(other) }
  }

  numbers = range_list(0, max(@times.size, Int(id) + 1))
  Order {
    times: numbers.map(at => if at == Int(id) { @now } else { @times.get(at) else 0 }),
    now: @now + 1,
  }
}

pub fn HashTable.new() -> HashTable {
  claim result.hashes.is_empty()

  HashTable {
    slots: Slots.new(),
    links: [],
    hashes: proof_only(SpecMap()),
    order: proof_only(Order {}),
  }
}

// The records that are left in a walk along one chain.
pub type Chain { table: read HashTable, id: RecordId }
  claim @id == no_record or @table.hashes.has(@id)

// Returns the records under a hash, starting with the one that was filed last.
pub fn HashTable.records(self, hash: u32) -> Chain {
  claim every id: RecordId { result.remaining().has(id) == (@hashes.get(id) == hash) }

  Chain { table: self, id: @slots.get(hash) }
}

pub spec fn Chain.remaining(self) -> [RecordId] {
  claim result.all_distinct(id => id)

  @table.chain_from(@id)
}

spec fn HashTable.chain_from(self, id: RecordId) -> [RecordId] {
  decreases if @hashes.has(id) { @order.time(id) + 1 } else { 0 }
  claim every other: RecordId {
    result.has(other)
      == (@hashes.has(id)
        and @hashes.get(other) == @hashes.get(id)
        and @order.time(other) <= @order.time(id))
  }

  claim result.all_distinct(other => other)

  if @hashes.has(id) { [id] + @chain_from(@links[Int(id)].next) } else { [] }
}

pub Chain is Iterator {
  fn next(edit self) -> RecordId? {
    claim if result is some(first) { (old self).remaining() == [first] + @remaining() }
    claim (result is none) == (old self).remaining().is_empty()

    id = @id
    if id == no_record { return none }
    @id = @table.links[Int(id)].next
    id
  }
}

// Files a record that isn't in the table.
pub fn HashTable.insert(edit self, id: RecordId, hash: u32) {
  proved require id != no_record and not @hashes.has(id)
  claim identical(@hashes, (old @hashes).with_entry(id, hash))

  next = @slots.put(hash, id)
  if next != no_record { @links[Int(next)].previous = id }
  @links.grow_to(Int(id) + 1, unused_link)
  @links[Int(id)] = Link { hash, previous: no_record, next }
  @hashes = proof_only(@hashes.with_entry(id, hash))
  @order = proof_only(@order.after_filing(id))
}

// Takes out a record that is in the table.
pub fn HashTable.remove(edit self, id: RecordId) {
  proved require @hashes.has(id)
  claim identical(@hashes, (old @hashes).without(id))

  Link { hash, previous, next } = @links[Int(id)]
  if next != no_record { @links[Int(next)].previous = previous }
  if previous != no_record {
    @links[Int(previous)].next = next
  } else if next != no_record {
    @slots.replace(hash, next)
  } else {
    @slots.remove(hash)
  }

  @hashes = proof_only(@hashes.without(id))
}

// Files records under their new hashes. Most of the time goes on cache misses, so it overlaps them.
pub fn HashTable.move_all(edit self, records: [Hashed]) {
  proved require records.all(record => @hashes.has(record.id))
  proved require records.all_distinct(record => record.id)
  claim every record in records { @hashes.get(record.id) == record.hash }
  claim every id: RecordId {
    records.any(record => record.id == id) or @hashes.get(id) == (old @hashes).get(id)
  }

  for at, record in records {
    invariant every id: RecordId { @hashes.has(id) == (old @hashes).has(id) }
    invariant every moved in records[..at] { @hashes.get(moved.id) == moved.hash }
    invariant every id: RecordId {
      records.any(listed => listed.id == id) or @hashes.get(id) == (old @hashes).get(id)
    }

    if records.get(at + 2 * prefetch_distance) is some(later) { @links.prefetch(Int(later.id)) }
    if records.get(at + prefetch_distance) is some(soon) {
      @slots.prefetch(@links[Int(soon.id)].hash)
      @slots.prefetch(soon.hash)
    }

    @remove(record.id)
    @insert(record.id, record.hash)
  }
}
