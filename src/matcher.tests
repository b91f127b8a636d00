fn fits(pattern: Str, name: Str, approved: [(Str, Str)] = []) -> Bool {
  var variants = Equivalences.new()
  for (first, second) in approved {
    variants.apply(variants.plan(:approve(first, second), _ => 0))
  }

  tokens = patterns.parse(pattern)
  var matcher = Matcher.new(tokens, variants, each(Reading.all))

  // Nothing may be left over from the name before.
  _ = matcher.fits("アン・リー")
  matcher.fits(name)
}

test "the whole pattern has to fit the whole name" {
  expect fits(each("高橋花子", "高*", "*子", "*橋*", "高*橋花子*", "????", "?*?"), "高橋 花子")
  expect not fits(each("", "高橋", "橋*", "*花", "???", "?????", "高橋花*花子"), "高橋 花子")
}

test "an ordinary character fits any that pairs link to it" {
  expect not fits("斉*", "齋藤")
  expect fits("斉*", "齋藤", [("斉", "斎"), ("斎", "齋")])
}

test "a variant of either space may be skipped or counted, on either side" {
  approved: [(Str, Str); 1] = [("・", each(" ", "\u{3000}"))]
  expect fits(each("アン", "・ア・・ン・", `ア\・ン`), each("アン", "・・ア・ン・"), approved)
  expect fits(each("", "?", "??", "・・・"), "・・", approved)
  expect not fits("???", "・・", approved) and not fits("ア・ン", "アイン", approved)
}

test "no approval makes a wildcard, or lets one be skipped" {
  expect not fits("〓田", "吉田", [(each("?", "*"), "〓")])
  expect not fits("?田", "田", [("?", " ")])
  expect fits(`\?田`, "田", [("?", " ")]) and fits("田", "?田", [("?", " ")])
}
