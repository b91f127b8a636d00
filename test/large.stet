// Times the index on a register as large as a city's, and checks it against a plain Map that's
// built afresh. The one optional argument is the number of records.

import itaiji { Change, NameIndex, RecordId }
import random

const default_size = 200_000
const kanji_count = 2000
const pair_count = 200

fn usual(number: Int) -> Char { Char.of(u32(0x4e00 + number)) else panic("not a kanji") }
fn variant(number: Int) -> Char { Char.of(u32(0x20000 + number)) else panic("not a kanji") }

// A few kanji are far more common than the rest, as in real names, and those are the ones with
// variants.
fn invent_name(edit rng: random.Rng) -> Text {
  var name = ""
  for _ in 0..3 + rng.below(3) {
    number = rng.below(1 + rng.below(1 + rng.below(kanji_count)))
    is_variant = number < pair_count and rng.below(10) == 0
    name.push_char(if is_variant { variant(number) } else { usual(number) })
  }

  name
}

fn timed<E>(label: Str, work: fn() fails E) {
  start = Clock.monotonic()
  work()
  Console.print(
    "{label.pad_end(36)}{(Clock.monotonic() - start).micros().with_commas().pad_start(12)} us"
  )
}

fn check_searches(index: NameIndex, names: [Text], approved: [Int]) {
  usual_forms = Map.of(approved, number => (variant(number), usual(number)))
  keys = names.map(name => Text.from_chars(name.char_list().map(c => usual_forms.get(c) else c)))
  numbers_by_key = List.filled_by(names.size, number => number).group_by(number => keys[number])
  for at, name in names {
    expected = numbers_by_key[keys[at]].sorted_by(number => names[number] != name)
    if index.search(name).map(found => Int(found.id)) != expected { panic("a search went wrong") }
  }
}

fn run_city(size: Int) {
  var rng = random.new(1), index = NameIndex.new(seed: 0), found = 0, overlaps = 0
  names = List.filled_by(size, _ => invent_name(edit rng))
  pairs = List.filled_by(pair_count, number => number)
  approvals = pairs.map(number => Change.approve("{usual(number)}", "{variant(number)}"))

  timed("add {size} names", () => for name in names { _ = index.add(name) })
  timed("preview {pair_count} pairs", () => {
    for change in approvals { overlaps += index.preview(change).overlaps.size }
  })

  timed("approve them", () => for change in approvals { _ = index.apply(change) })
  check_searches(index, names, pairs)

  queries: List<Text> = List.filled_by(size, _ => names[rng.below(size)])
  timed("search {size} times", () => for query in queries { found += index.search(query).size })
  timed("withdraw half of the pairs", () => {
    for number in 0..pair_count by 2 {
      _ = index.apply(:withdraw("{usual(number)}", "{variant(number)}"))
    }
  })

  check_searches(index, names, pairs.filter(number => number % 2 == 1))
  Console.print("({found} matches and {overlaps} overlaps)")
}

// Everyone has one name, so any step that walked a chain for each record would take quadratic time.
fn run_namesakes(size: Int) {
  var index = NameIndex.new(seed: 0)
  timed("add {size} namesakes", () => {
    for number in 0..size {
      _ = index.add(if number % 2 == 0 { "高橋" } else { "髙橋" })
    }
  })

  timed("preview joining them", () => {
    if index.preview(:approve("高", "髙")).overlaps.size != 1 { panic("the preview went wrong") }
  })

  timed("join them", () => { _ = index.apply(:approve("高", "髙")) })
  timed("find them all", () => if index.search("高橋").size != size { panic("a record was lost") })
  timed("remove them", () => for number in 0..size { _ = index.remove(RecordId(number)) })
  if not index.search("高橋").is_empty() { panic("a removed record was found") }
}

fn main() -> u8 {
  requested = match Env.args() {
    [] => some(default_size)
    [argument] => argument.to_int()
    else => none
  }

  if requested is some(size) and size >= 2 {
    run_city(size)
    run_namesakes(size)
    return 0
  }

  Log.line("usage: large [RECORDS], with at least 2 records")
  2
}
