// Lemmas about splitting text into characters.

part of characters

// Splitting loses nothing, so different texts never have the same characters.
pub proof fn characters_tell_texts_apart(first: Str, second: Str) {
  require first.size <= Size.max_items(), second.size <= Size.max_items()
  claim (characters_of(first) == characters_of(second)) == (first == second)

  keeps_code_points(first, 0)
  utf8_back(first, second)
}

// One code point is one character, and so are two if the second is a mark.
pub proof fn makes_one_character(text: Str) {
  require text.size <= Size.max_items()

  spec points = utf8_chars(text.bytes)
  claim if points.size == 1
      or (points.size == 2 and Char.of(u32(points[1])) is some(second) and is_mark(second)) {
    characters_of(text).size == 1
  }
}

// A text's first character begins with a mark just if its first code point is one.
pub proof fn begins_with_its_first_code_point(text: Str) {
  require text.size <= Size.max_items()
  claim if characters_of(text).first() is some(character) {
    utf8_chars(text.bytes).first() is some(number)
      and Char.of(u32(number)) is some(point)
      and character.begins_with_mark() == is_mark(point)
  }
}

spec fn Character.code_points(self) -> [Int] {
  (base, mark) = (@code % (1 << code_point_bits), @code / (1 << code_point_bits))
  if mark == 0 { [base] } else { [base, mark] }
}

proof fn keeps_code_points(text: Str, at: Int) {
  require 0 <= at <= text.size <= Size.max_items()
  decreases text.size - at
  claim characters_from(text, at).flat_map(character => character.code_points())
    == utf8_chars(text.bytes[at..])

  decodes_one(text, at)
  if text.bytes.decode_char(at) is some((_, base_size)) {
    keeps_code_points(text, at + base_size)
    if text.bytes.decode_char(at + base_size) is some((_, mark_size)) {
      keeps_code_points(text, at + base_size + mark_size)
    }
  }
}

proof fn decodes_one(text: Str, at: Int) {
  require 0 <= at <= text.size <= Size.max_items()
  claim match text.bytes.decode_char(at) {
    some((point, size)) =>
      utf8_chars(text.bytes[at..]) == [Int(point)] + utf8_chars(text.bytes[at + size..])
    none => utf8_chars(text.bytes[at..]).is_empty()
  }
}
