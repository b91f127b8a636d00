// Names and pairs that have voicing marks and variation selectors.

import itaiji { Change, NameIndex, Overlap, Record, RecordId, Refusal }
import random
import ./helpers { index_of, looked_up, searched }

test "a kana with a spacing voicing mark can be previewed, approved and withdrawn" {
  var index = index_of(["ヤマダ", "ヤマタ゛"], seed: each(0, 1))
  expect searched(index, "ヤマダ") == "0"

  preview = index.preview(:approve("ダ", "タ゛"))
  expect preview.effect == :rehashed(1)
  expect preview.overlaps == [
    Overlap { groups: [[Record { id: 0, name: "ヤマダ" }], [Record { id: 1, name: "ヤマタ゛" }]] },
  ]

  expect index.apply(:approve("ダ", "タ゛")) == :rehashed(1)
  expect searched(index, "ヤマダ") == "0 1v"
  expect searched(index, "ヤマタ゛") == "1 0v"

  expect index.apply(:withdraw("ダ", "タ゛")) == :rehashed(1)
  expect searched(index, "ヤマダ") == "0"
}

// The combining, spacing and half-width forms.
const voicing_marks: List<Text> = ["\u{3099}", "\u{309a}", "゛", "゜", "ﾞ", "ﾟ"]

test "approving a kana with any voicing mark joins that spelling and no other" {
  kana = each("は", "ゝ", "ハ", "ㇷ", "ﾊ", "\u{1b09e}")
  marks = voicing_marks + [""]
  var index = index_of(marks.map(mark => "ア{kana}{mark}ラ"))
  at = each(0..marks.size)
  expect index.apply(:approve("バ", "{kana}{marks[at]}")) is :rehashed(_)
  expect searched(index, "アバラ") == "{at}v"
}

test "the two spacing marks differ from each other, and from no mark" {
  var index = index_of(["ハ゜ク", "パク", "ハク", "ハ゛ク"])
  _ = index.apply(:approve("ハ゜", "パ"))
  expect searched(index, "パク") == "1 0v"
  expect searched(index, "ハク") == "2" and searched(index, "ハ゛ク") == "3"
}

test "approving a plain kana doesn't reach one with a spacing mark" {
  var index = index_of(["カ゛", "カ"])
  _ = index.apply(:approve("カ", "ヵ"))
  expect searched(index, "ヵ") == "1v" and searched(index, "ヵ゛") == ""
}

test "a name with stray marks is kept, and its own spelling finds it" {
  names: List<Text> = ["゛タ", "タ゛゛", "゛"]
  var index = index_of(names)
  _ = index.apply(:approve("ダ", "タ゛"))
  for number, name in names {
    expect index.name(RecordId(number)) == name and searched(index, name) == "{number}"
  }
}

test "a pair of bare marks is refused, since it wouldn't join the names that have them" {
  (base, first, second) = each(("葛", "\u{e0100}", "\u{e0101}"), ("カ", "ﾞ", "\u{3099}"))
  var index = index_of(["{base}{first}西", "{base}{second}西"])
  message = "\"{first}\" begins with a mark, so give the whole character that it belongs to"
  expect ("{index.apply(:approve(first, second))}" catch refusal { "{refusal}" }) == message
  expect index.approved_pairs() == []
}

fn refusal_of(call: fn() fails Refusal) -> Refusal? {
  call() catch refusal { return refusal }
  none
}

// Expects a preview and the change itself to be refused for this reason.
fn expect_refusal(edit index: NameIndex, change: Change, reason: Refusal) {
  expect refusal_of(() => { _ = index.preview(change) }) == reason
  expect refusal_of(() => { _ = index.apply(change) }) == reason
}

test "a clerk whose pair of marks is refused can approve the whole characters" {
  var index = index_of(["ｶﾞ", "カ\u{3099}"])
  _ = index.apply(:approve("ｶ", "カ"))
  expect_refusal(edit index, :approve("ﾞ", "\u{3099}"), :begins_with_mark("ﾞ"))
  expect index.approved_pairs() == [("カ", "ｶ")]

  _ = index.apply(:approve("ｶﾞ", "カ\u{3099}"))
  expect searched(index, "ｶﾞ") == "0 1v"
}

test "a refusal is for the first side that's wrong, before anything about the pair" {
  (first, second, reason) = each(
    ("葛", "\u{e0100}", Refusal.begins_with_mark("\u{e0100}")),
    ("\u{fe00}", "\u{fe01}", Refusal.begins_with_mark("\u{fe00}")),
    ("゛", "゛", Refusal.begins_with_mark("゛")),
    ("゛゜", "高", Refusal.begins_with_mark("゛゜")),
    ("゛", "高橋", Refusal.begins_with_mark("゛")),
    ("高橋", "゛", Refusal.not_one_character("高橋")),
    ("タ゛゛", "ダ", Refusal.not_one_character("タ゛゛")),
    ("゛タ", "ダ", Refusal.not_one_character("゛タ")),
    ("", "゛", Refusal.not_one_character("")),
  )

  var index = NameIndex.new(seed: 0)
  expect_refusal(edit index, :approve(first, second), reason)
  expect_refusal(edit index, :withdraw(first, second), reason)
  expect index.approved_pairs() == []
}

test "any other combining mark is a character of its own" {
  var index = index_of(["O\u{304}no"])
  expect_refusal(edit index, :approve("Ō", "O\u{304}"), :not_one_character("O\u{304}"))
  _ = index.apply(:approve("\u{304}", "\u{302}"))
  expect searched(index, "O\u{302}no") == "0v"
}

// Both ends of each range of selectors, and every voicing mark.
const all_marks: List<Text> = voicing_marks + ["\u{fe00}", "\u{fe0f}", "\u{e0100}", "\u{e01ef}"]

// Makes a text of up to two code points, of which about half are marks.
fn random_side(edit rng: random.Rng) -> Text {
  others: List<Text> = ["葛", "𠮷", "タ", "ﾀ", "O", "\u{304}", "\u{0}"]
  var side = ""
  for _ in 0..rng.below(3) {
    points = if rng.below(2) == 0 { all_marks } else { others }
    side.add(points[rng.below(points.size)])
  }

  side
}

test "an approval that's accepted joins its two spellings, whatever comes before them" (seed: u64) {
  var rng = random.new(seed)
  for _ in 0..50 {
    (before, first, second) = (random_side(edit rng), random_side(edit rng), random_side(edit rng))
    var index = index_of(["{before}{first}西", "{before}{second}西"], seed)
    _ = index.apply(:approve(first, second)) catch _ { continue }
    expect searched(index, "{before}{first}西") == "0 1v"
  }
}

test "a selector hides a name from its plain spelling, and a ? in the kanji's place finds it" {
  index = index_of(["髙\u{e0100}橋"])
  expect searched(index, "髙橋") == "" and looked_up(index, "髙橋") == ""
  expect looked_up(index, "?橋") == "0"
}
