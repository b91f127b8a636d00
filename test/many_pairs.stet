// Checks that a list with every pair of one character's forms doesn't slow the index down.

import itaiji { NameIndex }

const form_count = 500

// The work takes well under a second, so this leaves room for a slow machine.
const time_limit = 10s

fn form(number: Int) -> Text { "{Char.of(u32(0x20000 + number)) else panic("not a kanji")}" }

fn main() {
  var index = NameIndex.new()
  start = Clock.monotonic()
  for second in 0..form_count {
    for first in 0..second {
      _ = index.apply(:approve(form(first), form(second)))
      if Clock.monotonic() - start > time_limit { panic("the changes took too long") }
    }
  }
}
