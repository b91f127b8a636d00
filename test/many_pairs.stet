// Checks that a list with every pair of one character's forms doesn't slow the index down.

import itaiji { Change, NameIndex }
import random

const form_count = 500

// Each batch of changes takes 2 seconds at most, so this leaves room for a slow machine.
const time_limit = 30s

fn form(number: Int) -> Text { "{Char.of(u32(0x20000 + number)) else panic("not a kanji")}" }

// Lists every pair of the forms once, either way round.
fn every_pair(edit rng: random.Rng) -> List<(Text, Text)> {
  var pairs = List<(Text, Text)>()
  for high in 0..form_count {
    for low in 0..high {
      pairs.push(if rng.below(2) == 0 { (form(low), form(high)) } else { (form(high), form(low)) })
    }
  }

  pairs
}

// Makes a batch of changes, and counts those that joined or parted two classes.
fn apply_in_time(edit index: NameIndex, changes: [Change]) -> Int {
  start = Clock.monotonic()
  var regroupings = 0
  for change in changes {
    if index.apply(change) is :rehashed(_) { regroupings += 1 }
    if Clock.monotonic() - start > time_limit { panic("the changes took too long") }
  }

  regroupings
}

fn approve_and_withdraw(pairs: [(Text, Text)]) {
  approvals = pairs.map(((first, second)) => Change.approve(first, second))
  withdrawals = pairs.map(((first, second)) => Change.withdraw(first, second))
  var index = NameIndex.new(seed: 0)
  for number in 0..form_count { _ = index.add(form(number)) }

  if apply_in_time(edit index, approvals) != form_count - 1 { panic("a join was miscounted") }
  if apply_in_time(edit index, approvals) != 0 { panic("a second approval had an effect") }
  if index.search(form(0)).size != form_count { panic("a form wasn't joined") }
  if apply_in_time(edit index, withdrawals) != form_count - 1 { panic("a split was miscounted") }
  if index.search(form(0)).size != 1 { panic("a form wasn't set apart") }
}

fn main() {
  var rng = random.new(1), pairs = every_pair(edit rng)
  approve_and_withdraw(pairs)
  approve_and_withdraw(pairs.reversed())
  rng.shuffle(edit pairs)
  approve_and_withdraw(pairs)
}
