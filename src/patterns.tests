fn character_of(spelling: Str) -> Character {
  Character.parse(spelling) else panic("the tests pass single characters")
}

fn ordinary(spelling: Str) -> Token {
  :ordinary(Letter { written: character_of(spelling), meant: character_of(spelling) })
}

fn copy_of(spelling: Str) -> Token {
  :ordinary(Letter { written: character_of("々"), meant: character_of(spelling) })
}

test "wildcards come in both widths, and both kinds of space are dropped" {
  expect parse(" ?？\u{3000}高*＊ ") == [:any_one, :any_one, ordinary("高"), :any_run, :any_run]
  expect parse(each("", " ", "\u{3000} ")) == []
}

test "a backslash makes the next character ordinary, even past spaces" {
  next = each("?", "？", "*", "＊", `\`, "吉", "ﾀﾞ")
  expect parse(`\` + each("", " \u{3000}") + next + "?") == [ordinary(next), :any_one]
}

test "a space, a wildcard or a backslash that carries a mark is ordinary" {
  marked = each(" ", "\u{3000}", "?", "？", "*", "＊", `\`) + each("\u{3099}", "ﾞ", "\u{e0100}")
  expect parse(marked) == [ordinary(marked)]
}

test "other blanks, and characters that look like a backslash, are ordinary" {
  other = each("\t", "\n", "\u{a0}", "\u{2003}", "\u{ff3c}", "¥")
  expect parse(other) == [ordinary(other)]
}

test "a backslash with no character after it is refused" {
  expect parse(each(`\`, `吉\`, `吉\ `, "\\\u{3000}", `\\\`)) fails TrailingBackslash {}
  expect "{TrailingBackslash {}}".starts_with("the pattern ends in a backslash")
}

test "only runs that are side by side are merged" {
  expect merge_runs(parse(`**＊??* *高高\*\**`)) == parse(`*??*高高\*\**`)
}

test "each 々 after an ordinary character is a copy of it, mark and all" {
  first = each("佐", "葛\u{e0100}", "ﾀﾞ", "々\u{fe00}")
  expect parse("{first}々\u{3000}々") == [ordinary(first), copy_of(first), copy_of(first)]
  expect parse(`\?々`) == [ordinary("?"), copy_of("?")]
}

test "a 々 repeats nothing at the start, or after a wildcard or a backslash" {
  expect parse(each("", " ", "佐?", "佐＊", `佐\`) + each("々", "々々")).last() == ordinary("々")
}

test "a 々 with a mark repeats nothing, and nor does any other sign" {
  sign = each("々\u{fe00}", "々\u{3099}", "〻", "ゝ", "ヽ", "\u{3003}", "仝")
  expect parse("佐{sign}") == [ordinary("佐"), ordinary(sign)]
}
