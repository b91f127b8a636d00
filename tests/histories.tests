// Runs the index and the plain model through the same histories.

import itaiji { Change, Effect, Match, NameIndex, Preview, RecordId }
import random
import ./model { Form, Model, Name, overlaps, spell, spellings }

data Both { index: NameIndex, model: Model = Model {} }

fn Both.add(edit self, name: Name) {
  id = @index.add(spell(name))
  expect @model.names.put(id, name) is none
  @model.ever_added.push(name)
}

fn Both.remove(edit self, id: RecordId) {
  expect @index.remove(id) == @model.names.has(id)
  @model.names.retain((other, _) => other != id)
}

fn Both.toggle(edit self, first: Form, second: Form) {
  change: Change = if @model.is_approved(first, second) {
    :withdraw(spellings[first], spellings[second])
  } else {
    :approve(spellings[first], spellings[second])
  }

  before = @model
  @model.toggle(first, second)
  (joined, apart) = if change is :approve(_, _) { (@model, before) } else { (before, @model) }

  preview = @index.preview(change)
  effect = @index.apply(change)
  expect preview == Preview { effect, overlaps: overlaps(joined, apart) }
  if apart.are_equal([first], [second]) {
    expect effect == :still_equal
  } else {
    moving = if apart.usage(first) < apart.usage(second) { first } else { second }
    expect effect == :rehashed(apart.count_containing(moving))
  }
}

// Builds an index whose records never move, since its pairs are all approved before it has any.
fn Both.fresh_index(self) -> NameIndex {
  var fresh = NameIndex.new(seed: 0)
  for (first, second) in @model.pairs {
    _ = fresh.apply(:approve(spellings[first], spellings[second]))
  }

  for _, name in @model.names { _ = fresh.add(spell(name)) }
  fresh
}

fn Both.expect_agreement(self, queries: [Name]) {
  fresh = @fresh_index()
  expect @index.size() == @model.names.size
  expect @index.approved_pairs() == @model.spelled_pairs()
  expect @index.approved_pairs() == fresh.approved_pairs()
  for id, name in @model.names { expect @index.name(id) == spell(name) }

  // The fresh index has no gaps in its ids where records were removed.
  ids = @model.names.keys()
  for query in queries {
    matches = @index.search(spell(query))
    expect matches.map(found => found.id) == @model.search(query)
    expect matches
      == fresh.search(spell(query)).map(found => Match { ..found, id: ids[Int(found.id)] })
  }
}

fn random_name(edit rng: random.Rng) -> Name {
  List.filled_by(rng.below(4), _ => Form(rng.below(spellings.size)))
}

test "after each step, searches agree with the model and with a fresh index" (seed: u64) {
  var both = Both { index: NameIndex.new(seed) }, rng = random.new(seed)
  for _ in 0..50 {
    match rng.below(5) {
      0 => both.remove(RecordId(rng.below(20)))
      1 | 2 => both.add(random_name(edit rng))
      else => {
        first = rng.below(spellings.size)
        both.toggle(first, (first + 1 + rng.below(spellings.size - 1)) % spellings.size)
      }
    }

    both.expect_agreement(both.model.names.values() + [random_name(edit rng)])
  }
}

test "every history of four changes among four forms agrees too" {
  names = List.filled_by(16, number => [Form(number / 4), Form(number % 4)].list())
  var both = Both { index: NameIndex.new(seed: 0) }
  for name in names { both.add(name) }
  for _ in 0..4 {
    (first, second) = each((0, 1), (2, 0), (0, 3), (1, 2), (3, 1), (2, 3))
    both.toggle(first, second)
  }

  both.expect_agreement(names)
}
