// The second flat table, which records the entries that contain each character. It's keyed by the
// original characters, so a change to the equivalences only has to read it.
//
// Every character's records are in one shared list of blocks, and its blocks are chained from the
// newest to the oldest.

import ./characters { Character, characters }
import ./names { RecordId, no_record }

// With its link, a block is then 64 bytes, the size of a cache line.
const block_capacity = 14
const no_block = -1

data Block { older: Int, ids: [RecordId; block_capacity] }

// Only the newest block can be partly full.
data Chain { newest: Int, size: Size }

const empty_chain = Chain { newest: no_block, size: 0 }

pub type Occurrences { chains: Map<Character, Chain>, blocks: List<Block> }

pub fn Occurrences.new() -> Occurrences { Occurrences { chains: Map(), blocks: [] } }

// Lists a new record once under each character of its name.
pub fn Occurrences.add(edit self, id: RecordId, name: Str) {
  for character in characters(name) {
    edit chain = @chains.get_or_insert(character, empty_chain)
    is_listed = chain.size > 0 and @blocks[chain.newest].ids[chain.newest_size() - 1] == id
    if is_listed { continue }

    if chain.size % block_capacity == 0 {
      @blocks.push(Block { older: chain.newest, ids: [no_record; block_capacity] })
      chain.newest = @blocks.size - 1
    }

    @blocks[chain.newest].ids[chain.size % block_capacity] = id
    chain.size += 1
  }
}

// Returns the number of records that are listed under a character.
pub fn Occurrences.count(self, character: Character) -> Size { @chains.get(character)?.size else 0 }

// Visits the records that are listed under a character, newest first.
pub fn Occurrences.each(self, character: Character, visit: fn(RecordId)) {
  chain = @chains.get(character) else return
  var at = chain.newest, size = chain.newest_size()
  while at != no_block {
    block = @blocks[at]
    for id in reverse block.ids[..size] { visit(id) }
    at = block.older
    size = block_capacity
  }
}

fn Chain.newest_size(self) -> Int { (@size - 1) % block_capacity + 1 }
