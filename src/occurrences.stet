// The second flat table, which records the entries that contain each character. It's keyed by the
// original characters, so a change to the equivalences only has to read it.
//
// Every character's records are in one shared list of blocks, and its blocks are chained from the
// newest to the oldest.

import ./characters { Character, characters, characters_of }
import ./counts
import ./names { RecordId, no_record }

// With its link, a block is then 64 bytes, the size of a cache line.
const block_capacity = 14
const no_block = -1

data Block { older: Int, ids: [RecordId; block_capacity] }

// Only the newest block can be partly full.
data Chain { newest: Int, size: Size }

const empty_chain = Chain { newest: no_block, size: 0 }

// `owners` has each block's character, which shows that no two chains share a block.
pub type Occurrences {
  chains: Map<Character, Chain>,
  blocks: List<Block>,
  owners: ProofOnly<List<Character>>,
}
  claim are_chained(@blocks, @owners)
  claim every character: Character {
    if @chains.get(character) is some(chain) {
      chain.size > 0
        and @owners.get(chain.newest) == character
        and chain.size == chain.listed(@blocks).size
    }
  }

// Each link goes to an earlier block of the same character, so every chain ends.
spec fn are_chained(blocks: [Block], owners: [Character]) -> Bool {
  owners.size == blocks.size and every at, block in blocks {
    block.older == no_block or (0 <= block.older < at and owners[block.older] == owners[at])
  }
}

// The records that are listed under a character, newest first.
pub spec fn Occurrences.listed(self, character: Character) -> [RecordId] {
  opaque

  if @chains.get(character) is some(chain) { chain.listed(@blocks) } else { [] }
}

spec fn Chain.listed(self, blocks: [Block]) -> [RecordId] {
  listed_from(blocks, @newest, @newest_size())
}

// The first `size` records of a block in reverse, and then those of all the older ones.
spec fn listed_from(blocks: [Block], at: Int, size: Int) -> [RecordId] {
  decreases (at, size)

  if not (0 <= at < blocks.size and 0 <= size <= block_capacity) { return [] }
  if size > 0 {
    return [blocks[at].ids[size - 1]] + listed_from(blocks, at, size - 1)
  }

  if 0 <= blocks[at].older < at {
    listed_from(blocks, blocks[at].older, block_capacity)
  } else {
    []
  }
}

pub fn Occurrences.new() -> Occurrences {
  claim every character: Character { result.listed(character).is_empty() }

  Occurrences { chains: Map(), blocks: [], owners: proof_only([]) }
}

// Lists the newest record under a character, or returns false if it's there already.
pub fn Occurrences.list_once(edit self, id: RecordId, character: Character) -> Bool {
  spec earlier = (old self).listed(character)

  claim result == (earlier.first() != id)
  claim @listed(character) == if earlier.first() == id { earlier } else { [id] + earlier }
  claim every other: Character {
    other == character or @listed(other) == (old self).listed(other)
  }

  edit chain = @chains.get_or_insert(character, empty_chain)
  is_listed = chain.size > 0 and @blocks[chain.newest].ids[chain.newest_size() - 1] == id
  if is_listed { return false }

  if chain.size % block_capacity == 0 {
    @blocks.push(Block { older: chain.newest, ids: [no_record; block_capacity] })
    @owners = proof_only(@owners + [character])
    chain.newest = @blocks.size - 1
  }

  @blocks[chain.newest].ids[chain.size % block_capacity] = id
  chain.size = counts.one_more(chain.size)
  prove every other: Character {
    if (old @chains).get(other) is some(was) { was.listed(@blocks) == was.listed(old @blocks) }
  } by {
    if (old @chains).get(other) is some(was) {
      lists_the_same(old @blocks, @blocks, old @owners, was.newest, was.newest_size())
    }
  }

  prove chain.listed(@blocks) == [id] + earlier
  true
}

// A chain isn't changed by writes to other characters' blocks, or past its own end.
proof fn lists_the_same(before: [Block], after: [Block], owners: [Character], at: Int, size: Int) {
  require are_chained(before, owners),
    0 <= at < before.size <= after.size,
    0 <= size <= block_capacity
  require every older in 0..at { owners[older] != owners[at] or after[older] == before[older] }
  require after[at].older == before[at].older
  require every kept in 0..size { after[at].ids[kept] == before[at].ids[kept] }
  decreases (at, size)
  claim listed_from(after, at, size) == listed_from(before, at, size)

  if size > 0 { lists_the_same(before, after, owners, at, size - 1) }
  if size == 0 and before[at].older != no_block {
    lists_the_same(before, after, owners, before[at].older, block_capacity)
  }
}

// Returns the number of records that are listed under a character.
pub fn Occurrences.count(self, character: Character) -> Size {
  claim result == @listed(character).size

  @chains.get(character)?.size else 0
}

// Returns the records that are listed under any of these characters, once for each.
pub fn Occurrences.under_any(self, wanted: Set<Character>) -> List<RecordId> {
  claim every id: RecordId {
    result.has(id)
      == any character: Character { wanted.has(character) and @listed(character).has(id) }
  }

  var ids = List<RecordId>()
  for character in wanted {
    invariant every id: RecordId {
      ids.has(id) == any done: Character {
        wanted.has(done) and not _rest.has(done) and @listed(done).has(id)
      }
    }

    @append_to(edit ids, character)
  }

  ids
}

// Appends the records that are listed under a character, newest first.
fn Occurrences.append_to(self, edit ids: List<RecordId>, character: Character) {
  spec all = old ids + @listed(character)

  claim ids == all

  chain = @chains.get(character) else return
  var at = chain.newest, size = chain.newest_size()
  while at != no_block {
    invariant no_block <= at < @blocks.size and 0 <= size <= block_capacity
    invariant ids + listed_from(@blocks, at, size) == all
    decreases at + 1

    block = @blocks[at]
    for left in reverse 0..size {
      invariant ids + listed_from(@blocks, at, left) == all

      ids.push(block.ids[left])
    }

    at = block.older
    size = block_capacity
  }
}

fn Chain.newest_size(self) -> Int { (@size - 1) % block_capacity + 1 }
