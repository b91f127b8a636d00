// Splits text into the characters that a clerk can approve as variants.
//
// Registers write many forms of a kanji as a code point and a variation selector, and some systems
// write a voiced kana as a code point and a voicing mark. Each of those pairs is one character.

part lemmas/characters

const code_point_bits = 21

// Every character's code is less than this.
pub const code_limit = 1 << (2 * code_point_bits)

// The code has the first code point in its low bits, and the mark above that, or 0 for no mark.
pub type Character { pub readonly code: Int } where 0 <= code < code_limit

pub spec fn characters_of(text: Str) -> [Character] { characters_from(text, 0) }

// The characters of a text, starting from a byte offset. Every real text is within the size limit,
// but a program that imports this package can't prove its claims unless that's tested here.
spec fn characters_from(text: Str, at: Int) -> [Character] {
  decreases text.size - at

  if not 0 <= at < text.size <= Size.max_items() { return [] }
  (base, base_size) = text.bytes.decode_char(at) else return []
  if text.bytes.decode_char(at + base_size) is some((mark, mark_size)) and is_mark(mark) {
    marked = Character { code: Int(base) + (Int(mark) << code_point_bits) }
    return [marked] + characters_from(text, at + base_size + mark_size)
  }

  [Character { code: Int(base) }] + characters_from(text, at + base_size)
}

pub fn Character.unmarked(point: Char) -> Character { Character { code: Int(point) } }

// Returns none unless the text is exactly one character.
pub fn Character.parse(text: Str) -> Character? {
  claim (result is not none) == (characters_of(text).size == 1)
  claim if result is some(only) { characters_of(text) == [only] }

  var reader = characters(text)
  character = try reader.next()
  if reader.next() is none { character } else { none }
}

// True of a stray mark, which has no code point before it to join.
pub fn Character.begins_with_mark(self) -> Bool {
  Char.of(u32(@code % (1 << code_point_bits))) is some(base) and is_mark(base)
}

pub fn Character.spelling(self) -> Text {
  base = code_point(@code % (1 << code_point_bits))
  mark = @code >> code_point_bits
  if mark == 0 { "{base}" } else { "{base}{code_point(mark)}" }
}

fn code_point(number: Int) -> Char {
  require 0 <= number < 1 << code_point_bits

  Char.of(u32(number)) else panic("a Character is made of code points")
}

table is_mark(point: Char) -> Bool {
  '\u{3099}'..='\u{309a}'   => true  // combining voicing marks
  '\u{309b}'..='\u{309c}'   => true  // spacing voicing marks
  '\u{fe00}'..='\u{fe0f}'   => true  // standardized variation selectors
  '\u{ff9e}'..='\u{ff9f}'   => true  // half-width voicing marks
  '\u{e0100}'..='\u{e01ef}' => true  // ideographic variation selectors
  else                      => false
}

pub type Characters { text: Str, at: Size }

pub fn characters(text: Str) -> Characters {
  claim result.remaining() == characters_of(text)

  Characters { text, at: 0 }
}

pub spec fn Characters.remaining(self) -> [Character] { characters_from(@text, @at) }

pub Characters is Iterator {
  fn next(edit self) -> Character? {
    claim if result is some(first) { (old self).remaining() == [first] + @remaining() }
    claim (result is none) == (old self).remaining().is_empty()
    claim result is none or @text.size - @at < old @text.size - old @at and @at <= @text.size

    (base, base_size) = try @text.bytes.decode_char(@at)
    @at += base_size
    if @text.bytes.decode_char(@at) is some((mark, mark_size)) and is_mark(mark) {
      @at += mark_size
      return Character { code: Int(base) + (Int(mark) << code_point_bits) }
    }

    Character { code: Int(base) }
  }
}
