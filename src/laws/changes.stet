// Laws about previews, and about which kana and marks a change may name.

part of proved

// A preview is refused just when the change is, and otherwise has the effect that the change has.
pub fn preview_foretells_the_effect(take index: NameIndex, change: Change) -> Bool {
  claim result

  foretold = some(index.preview(change).effect) catch _ { none }
  effect = some(index.apply(change)) catch _ { none }
  effect == foretold
}

// True if the text is one kana, by itself or with one voicing mark. These code points come from
// Unicode's charts, and not from the code's own list of marks.
pub spec fn is_one_kana(text: Str) -> Bool {
  points = utf8_chars(text.bytes)
  (points.size == 1 or (points.size == 2 and is_voicing_mark(points[1]))) and is_kana(points[0])
}

spec fn is_kana(point: Int) -> Bool {
  is_hiragana = point is 0x3041..=0x3096 | 0x309d..=0x309f
  is_katakana = point is 0x30a1..=0x30ff | 0x31f0..=0x31ff
  is_half_width = point is 0xff66..=0xff9d
  is_historic = point is 0x1aff0..=0x1b16f
  is_hiragana or is_katakana or is_half_width or is_historic
}

spec fn is_voicing_mark(point: Int) -> Bool {
  is_combining = point is 0x3099 | 0x309a
  is_spacing = point is 0x309b | 0x309c
  is_half_width = point is 0xff9e | 0xff9f
  is_combining or is_spacing or is_half_width
}

// Any two kana can be approved as variants, whichever kind of voicing mark each has, if any.
pub proof fn any_two_kana_can_be_approved(index: NameIndex, first: Str, second: Str) {
  require is_one_kana(first), is_one_kana(second), first != second
  claim Change.approve(first, second).is_valid(index.approved())

  // Each side is one character, and the two differ because their texts do.
  characters.makes_one_character(first)
  characters.makes_one_character(second)
  characters.characters_tell_texts_apart(first, second)
}

// True if the text begins with a voicing mark or a variation selector.
pub spec fn has_leading_mark(text: Str) -> Bool {
  first = utf8_chars(text.bytes).first() else return false
  is_voicing_mark(first) or first is 0xfe00..=0xfe0f | 0xe0100..=0xe01ef
}

// No change is accepted if either of the texts that the clerk gave begins with a mark.
pub proof fn no_side_may_begin_with_a_mark(index: NameIndex, first: Str, second: Str) {
  require has_leading_mark(first) or has_leading_mark(second)
  claim not Change.approve(first, second).is_valid(index.approved())
  claim not Change.withdraw(first, second).is_valid(index.approved())

  // On either side, the text's leading mark is also its character's.
  characters.begins_with_its_first_code_point(first)
  characters.begins_with_its_first_code_point(second)
}
