fn split(text: Str) -> List<Text> { characters(text).map(character => character.spelling()) }

expect split("") == []
expect split("𠮷田 A") == ["𠮷", "田", " ", "A"]

test "a selector or a voicing mark belongs to the character before it" {
  mark = each(
    "\u{3099}",
    "\u{309a}",
    "゛",
    "゜",
    "\u{fe00}",
    "\u{fe0f}",
    "ﾞ",
    "ﾟ",
    "\u{e0100}",
    "\u{e01ef}",
  )
  expect split("葛{mark}城") == ["葛{mark}", "城"]
}

test "the code points on either side of the marks stand alone" {
  other = each(
    "\u{3098}",
    "\u{309d}",
    "\u{fdff}",
    "\u{fe10}",
    "\u{ff9d}",
    "\u{ffa0}",
    "\u{e00ff}",
    "\u{e01f0}",
  )

  expect split("葛{other}") == ["葛", other]
}

test "no other code point in Unicode joins the character before it" {
  var marks = List<Int>(), joining = List<Int>()
  for (first, count) in [(0x3099, 4), (0xfe00, 16), (0xff9e, 2), (0xe0100, 240)] {
    marks.append(List.filled_by(count, offset => first + offset))
  }

  for number in 0..=0x10ffff {
    point = Char.of(u32(number)) else continue
    if Character.parse("葛{point}") is not none { joining.push(number) }
  }

  expect joining == marks
}

test "a stray mark is kept as a character" {
  expect split("\u{e0100}葛") == ["\u{e0100}", "葛"]
  expect split("葛\u{e0100}\u{e0101}") == ["葛\u{e0100}", "\u{e0101}"]
}

test "a character begins with a mark just if its first code point would join another" {
  for number in 0..=0x10ffff {
    point = Char.of(u32(number)) else continue
    joins = Character.parse("葛{point}") is not none
    expect (try Character.parse("{point}")).begins_with_mark() == joins
    expect (try Character.parse("{point}゛")).begins_with_mark() == joins
  }
}

test "only one whole character parses" {
  expect Character.parse(each("", "高橋", "高 ")) is none
  text = each("高", "𠮷", "葛\u{e0100}", "ｶﾞ", "\u{0}", "\u{10ffff}\u{e01ef}")
  expect (try Character.parse(text)).spelling() == text
}

test "splitting loses nothing" (before: Text, after: Text) {
  text = "{before}{each("", "\u{e0100}", "\u{3099}")}{after}"
  expect split(text).join("") == text
}
