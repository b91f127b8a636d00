// Stores each record's name exactly as it was given, end to end in one buffer.

// Records are numbered from 0 in the order that they're added.
pub type RecordId = distinct u32

// The flat tables use this for an empty slot or the end of a chain, so no record can have it.
pub const no_record: RecordId = 0xffff_ffff

// All 4,294,967,295 record ids have been used.
pub data Full {}

pub Full is Shown {
  fn text(self) -> Text { "the name index has no record ids left" }
}

// A record's name runs from its own offset to the next one.
pub type Names { text: Text, offsets: List<Size> }
  claim @offsets.last() == @text.size
  claim every offset in @offsets { offset <= @text.size }

pub fn Names.new() -> Names { Names { text: "", offsets: [0] } }

pub fn Names.size(self) -> Int { @offsets.size - 1 }

pub fn Names.get(self, id: RecordId) -> Str? {
  end = try @offsets.get(Int(id) + 1)
  @text[@offsets[Int(id)]..end]
}

pub fn Names.add(edit self, name: Str) -> RecordId fails Full {
  if @size() >= Int(no_record) { fail Full {} }
  id = RecordId(@size())
  @text.add(name)
  @offsets.push(@text.size)
  id
}
