// A name index that treats approved character variants, such as 高 and 髙, as equal.

pub module

import ./src/names { Names }

pub type RecordId = names.RecordId
pub type Full = names.Full

pub type NameIndex { names: Names }

pub fn NameIndex.new() -> NameIndex { NameIndex { names: Names.new() } }

// Returns the number of records.
pub fn NameIndex.size(self) -> Int { @names.size() }

// Returns a record's name exactly as it was added.
pub fn NameIndex.name(self, id: RecordId) -> Str? { @names.get(id) }

// Adds a new record, even if another has the same name.
pub fn NameIndex.add(edit self, name: Str) -> RecordId fails Full {
  claim fails == ((old self).size() >= 0xffff_ffff)
  claim if fails { identical(self, old self) }
  claim if succeeds { (old self).name(result) is none and @name(result) == name }
  claim if succeeds {
    every other: RecordId { other == result or @name(other) == (old self).name(other) }
  }

  @names.add(name)
}
