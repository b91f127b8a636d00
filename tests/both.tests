// Takes an index and the plain model through the same steps, and checks that they agree on each.

import itaiji { Change, NameIndex, Preview, RecordId }
import random
import ./model { Alphabet, Form, Model, Name, overlaps }

// Only these methods can change either, so the model is always complete.
pub type Both { pub readonly index: NameIndex, pub readonly model: Model }

pub fn Both.new(alphabet: Alphabet, seed: u64) -> Both {
  Both { index: NameIndex.new(seed), model: Model { alphabet } }
}

pub fn Both.add(edit self, name: Name) -> RecordId {
  id = @index.add(@model.spell(name))
  expect @model.names.put(id, name) is none
  @model.ever_added.push(name)
  id
}

pub fn Both.remove(edit self, id: RecordId) {
  expect @index.remove(id) == @model.names.has(id)
  @model.names.retain((other, _) => other != id)
}

// Withdraws a pair that's approved, or approves one that isn't. One form twice is no pair, and
// changes nothing.
pub fn Both.toggle(edit self, first: Form, second: Form) {
  if first == second { return }
  change: Change = if @model.is_approved(first, second) {
    :withdraw(@model.spell([first]), @model.spell([second]))
  } else {
    :approve(@model.spell([first]), @model.spell([second]))
  }

  before = @model
  @model.toggle(first, second)
  (joined, apart) = if change is :approve(_, _) { (@model, before) } else { (before, @model) }

  preview = @index.preview(change)
  effect = @index.apply(change)
  expect preview == Preview { effect, overlaps: overlaps(joined, apart) }
  if apart.are_equal([first], [second]) {
    expect effect == :still_equal
  } else {
    moving = if apart.usage(first) < apart.usage(second) { first } else { second }
    expect effect == :rehashed(apart.count_containing(moving))
  }
}

pub fn Both.withdraw_any(edit self, edit rng: random.Rng) {
  if rng.choice(@model.pairs.keys()) is some((first, second)) { @toggle(first, second) }
}
