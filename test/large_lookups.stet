// Times lookups among a million names, and checks their totals against plain tests of the text.

import itaiji { NameIndex }
import random

const size = 1_000_000
const rare_count = 1000
const form_count = 500

// These leave room for a slow machine. Trying every name takes longer than the first.
const rare_limit = 15ms
const scan_limit = 2s

// This is for a lookup that need only try about a hundred names, which takes some 20 µs.
const hundred_limit = 1ms

fn kanji(number: Int) -> Text { "{Char.of(u32(0x4e00 + number)) else panic("not a kanji")}" }
fn form(number: Int) -> Text { "{Char.of(u32(0x20000 + number)) else panic("not a kanji")}" }

// Half of the names have 田, a third end in 子, and a thousand have 高 or 髙.
fn invent_name(number: Int, edit rng: random.Rng) -> Text {
  first = match number % (2 * size / rare_count) {
    0 => "高".text()
    1 => "髙"
    else => kanji(rng.below(2000))
  }

  second = if rng.below(2) == 0 { "田" } else { kanji(rng.below(2000)) }
  third = if rng.below(4) == 0 { "" } else { kanji(rng.below(2000)) }
  last = if rng.below(3) == 0 { "子" } else { kanji(rng.below(2000)) }
  "{first}{second}\u{3000}{third}{last}"
}

// Prints the first run's time, when the cache is cold. Only the best of a few has to be in the
// limit, so that a busy machine doesn't fail the check.
fn check(index: NameIndex, pattern: Str, exact: Int, variant: Int, time_limit: Duration) {
  var times = List<Duration>()
  for _ in 0..5 {
    start = Clock.monotonic()
    page = index.lookup(pattern, limit: 100)
    times.push(Clock.monotonic() - start)
    if (page.exact_total, page.variant_total) != (exact, variant) { panic("a total is wrong") }
    if page.matches.size != min(exact + variant, 100) { panic("a page is the wrong size") }
  }

  Console.print("{times[0].micros().with_commas().pad_start(9)} us  {pattern.first_bytes(24)}")
  if times.all(time => time > time_limit) { panic("the lookup took too long") }
}

fn run_city() {
  var rng = random.new(1), index = NameIndex.new(seed: 0)
  names = List.filled_by(size, number => invent_name(number, edit rng))
  for name in names { _ = index.add(name) }
  for number in 0..200 {
    _ = index.apply(:approve(kanji(number), kanji(1000 + number)))
  }

  _ = index.apply(:approve("高", "髙"))
  _ = index.apply(:approve("・", "\u{3000}"))

  common = names.filter(name => name.contains("田") and name.ends_with("子"))
  usual = common.count(name => name.starts_with("高"))
  variant = common.count(name => name.starts_with("髙"))
  check(index, "高*", rare_count / 2, rare_count / 2, rare_limit)
  check(index, "*髙*", rare_count / 2, rare_count / 2, rare_limit)
  check(index, "高田*子", usual, variant, rare_limit)
  check(index, "・高田・*子", 0, usual + variant, rare_limit)
  check(index, "*田*高*子", 0, 0, rare_limit)
  check(index, "*田*子*高", 0, 0, rare_limit)

  check(index, "*子", names.count(name => name.ends_with("子")), 0, scan_limit)
  check(index, "*", size, 0, scan_limit)
  check(index, "????", names.count(name => name.char_count() == 5), 0, scan_limit)
  check(index, "*".repeat(100_000), size, 0, scan_limit)
  check(index, "?".repeat(100_000), 0, 0, scan_limit)
  check(index, "*?".repeat(50_000), 0, 0, scan_limit)
  check(index, "・".repeat(30), 0, 0, scan_limit)

  // A rare character is still quick if every pair of its many forms is approved.
  for high in 0..form_count {
    for low in 0..high { _ = index.apply(:approve(form(low), form(high))) }
  }

  _ = index.apply(:approve("高", form(0)))
  check(index, "{form(1)}*", 0, rare_count, rare_limit)
  check(index, List.filled_by(form_count, form).join("*"), 0, 0, rare_limit)
}

// Half of the names have 田, but only a thousand double it, in one of four ways.
fn run_doubles() {
  var rng = random.new(2), index = NameIndex.new(seed: 0)
  starts = ["田々", "田田", "田畑", "田・田"]
  for number in 0..size {
    start = starts.get(number % (starts.size * size / rare_count))
    second = if rng.below(2) == 0 { "田" } else { kanji(rng.below(2000)) }
    usual = kanji(rng.below(2000)) + second
    _ = index.add("{start else usual}\u{3000}{kanji(rng.below(2000))}子")
  }

  _ = index.apply(:approve("田", "畑"))
  _ = index.apply(:approve("・", "\u{3000}"))

  each_way = rare_count / starts.size
  check(index, "*々*", each_way, 0, rare_limit)
  check(index, "田田*", each_way, rare_count - each_way, scan_limit)
  check(index, "田々*", each_way, rare_count - each_way, rare_limit)
  check(index, "*畑々*子", 0, rare_count, rare_limit)
  check(index, "田" + "々".repeat(100_000), 0, 0, scan_limit)
}

// A hundred names have 寿 and none has 凜, while up to half have a 々.
fn run_common_signs() {
  for spacing in [100, 10, 2] {
    var index = NameIndex.new(seed: 0)
    for number in 0..size {
      usual = if number % spacing == 0 { "佐々木\u{3000}花子" } else { "山田\u{3000}太郎" }
      _ = index.add(if number % 10_000 == 1 { "山田\u{3000}寿々子" } else { usual })
    }

    check(index, "*寿?子", 100, 0, hundred_limit)
    check(index, "*寿々子", 100, 0, hundred_limit)
    check(index, "凜々*", 0, 0, hundred_limit)
  }
}

// A hundred names are 寿々子, while up to half are 寿子 and as many are 壽子.
fn run_common_forms() {
  tenths: List<Text> = ["寿子", "太郎", "壽子"] + List.filled(7, "太郎".text())
  halves: List<Text> = ["寿子", "壽子"]
  for cycle in [tenths, halves] {
    var index = NameIndex.new(seed: 0)
    for number in 0..size {
      usual = cycle[number % cycle.size]
      _ = index.add(if number % 10_000 == 1 { "寿々子" } else { usual })
    }

    _ = index.apply(:approve("寿", "壽"))
    check(index, "寿々*", 100, 0, hundred_limit)
    check(index, "壽々*", 0, 100, hundred_limit)

    for name in ["壽々子", "寿壽子", "壽壽子", "壽\u{3000}寿子", "寿子壽"] { _ = index.add(name) }
    check(index, "寿々*", 100, 4, hundred_limit)

    // While this pair is approved, every 寿子 is a double. That mustn't cost anything afterward.
    _ = index.apply(:approve("寿", "子"))
    _ = index.apply(:withdraw("寿", "子"))
    check(index, "寿々*", 100, 4, hundred_limit)
    check(index, "*子々*", 0, 0, hundred_limit)
  }
}

// Trying each length of each run, or each choice of what to skip, would never finish here.
fn run_long_names() {
  var index = NameIndex.new(seed: 0)
  _ = index.add("田" + "山".repeat(2000))
  check(index, "*山".repeat(30) + "*田*", 0, 0, rare_limit)
  check(index, "田" + "*山".repeat(30), 1, 0, rare_limit)

  _ = index.apply(:approve("山", " "))
  check(index, "山?".repeat(30) + "田*", 0, 0, rare_limit)
  check(index, "田" + "山?".repeat(2000), 0, 1, scan_limit)
}

// Trying both readings of each 々 would never finish here.
fn run_long_repeats() {
  var index = NameIndex.new(seed: 0)
  _ = index.add("山" + "々".repeat(2000))
  check(index, "*山*々".repeat(15), 0, 1, rare_limit)
  check(index, "山々".repeat(1000), 0, 0, scan_limit)
}

fn main() {
  run_city()
  run_doubles()
  run_common_signs()
  run_common_forms()
  run_long_names()
  run_long_repeats()
}
