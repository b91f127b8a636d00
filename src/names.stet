// Stores each record's name exactly as it was given, end to end in one buffer.

// Records are numbered from 0 in the order that they're added.
pub type RecordId = distinct u32

// The flat tables use this for an empty slot or the end of a chain, so no record can have it.
pub const no_record: RecordId = 0xffff_ffff

// All 4,294,967,295 record ids have been used.
pub data Full {}

pub Full is Shown {
  fn text(self) -> Text { "the name index has no record ids left" }
}

data Span { start: Size, end: Size }

// The spans are indexed by record id, and a removed record has none.
pub type Names { text: Text, spans: List<Span?>, pub readonly size: Size }
  claim @spans.size <= Int(no_record)
  claim @size == @spans.count(span => span is not none)
  claim every entry in @spans {
    if entry is some(span) { span.is_within(@text) }
  }

spec fn Span.is_within(self, text: Str) -> Bool {
  @start <= @end <= text.size and text.is_boundary(@start) and text.is_boundary(@end)
}

pub fn Names.new() -> Names { Names { text: "", spans: [], size: 0 } }

// Counts the ids that have been given out, including those of removed records.
pub spec fn Names.ids_used(self) -> Int { @spans.size }

pub fn Names.has(self, id: RecordId) -> Bool { @spans.get(Int(id)) is some(some(_)) }

pub fn Names.get(self, id: RecordId) -> Str? {
  claim never panics
  claim (result is not none) == @has(id)

  some(some(span)) = @spans.get(Int(id)) else return none
  @text[span.start..span.end]
}

pub spec fn are_rising(ids: [RecordId]) -> Bool {
  ids.strictly_sorted((first, second) => first < second)
}

pub spec fn ids_below(count: Int) -> [RecordId] {
  decreases count
  claim every id: RecordId { result.has(id) == (Int(id) < count) }
  claim are_rising(result)

  if count <= 0 { return [] }
  if count > 1 << 32 { ids_below(count - 1) } else { ids_below(count - 1) + [RecordId(count - 1)] }
}

// Returns the id of every record, in order.
pub fn Names.ids(self) -> List<RecordId> {
  claim every id: RecordId { result.has(id) == @has(id) }
  claim are_rising(result)

  var ids = List.filled_by(@spans.size, number => RecordId(number))
  ids.retain(id => @has(id))
  ids
}

pub fn Names.add(edit self, name: Str) -> RecordId fails Full {
  claim fails == ((old self).ids_used() >= Int(no_record))
  claim if fails { identical(self, old self) }
  claim if succeeds {
    Int(result) == (old self).ids_used() and @ids_used() == Int(result) + 1
  }

  claim if succeeds { @get(result) == name }
  claim if succeeds {
    every other: RecordId { other == result or @get(other) == (old self).get(other) }
  }

  if @spans.size >= Int(no_record) { fail Full {} }
  id = RecordId(@spans.size)
  start = @text.size
  @text.add(name)
  @spans.push(Span { start, end: @text.size })
  @size += 1
  id
}

// Returns false if there's no such record.
pub fn Names.remove(edit self, id: RecordId) -> Bool {
  if not @has(id) { return false }
  @spans[Int(id)] = none
  @size -= 1
  true
}
