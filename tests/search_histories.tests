// Runs searches beside the plain model and a fresh index, through many histories.

import itaiji { Match, NameIndex, RecordId }
import random
import ./both { Both }
import ./model { Alphabet, Form, Name }

// These take from one to seven bytes, and two are prefixes of others.
const alphabet: Alphabet = ["辺", "邊", "邉", "邉\u{e0100}", "𠮷", "a", "タ", "タ゛", "々"]

// Builds an index whose records never move, since its pairs are all approved before it has any.
fn Both.fresh_index(self) -> NameIndex {
  var fresh = NameIndex.new(seed: 0)
  for (first, second) in @model.pairs {
    _ = fresh.apply(:approve(alphabet[first], alphabet[second]))
  }

  for _, name in @model.names { _ = fresh.add(@model.spell(name)) }
  fresh
}

fn Both.expect_agreement(self, queries: [Name]) {
  fresh = @fresh_index()
  expect @index.size() == @model.names.size
  expect @index.approved_pairs() == @model.spelled_pairs()
  expect @index.approved_pairs() == fresh.approved_pairs()
  for id, name in @model.names { expect @index.name(id) == @model.spell(name) }

  // The fresh index has no gaps in its ids where records were removed.
  ids = @model.names.keys()
  for query in queries {
    matches = @index.search(@model.spell(query))
    expect matches.map(found => found.id) == @model.search(query)
    expect matches
      == fresh.search(@model.spell(query)).map(found => Match { ..found, id: ids[Int(found.id)] })
  }
}

fn random_name(edit rng: random.Rng) -> Name {
  List.filled_by(rng.below(4), _ => Form(rng.below(alphabet.size)))
}

test "after each step, searches agree with the model and with a fresh index" (seed: u64) {
  var both = Both.new(alphabet, seed), rng = random.new(seed)
  for _ in 0..50 {
    match rng.below(5) {
      0 => both.remove(RecordId(rng.below(20)))
      1 | 2 => _ = both.add(random_name(edit rng))
      else => {
        first = rng.below(alphabet.size)
        both.toggle(first, (first + 1 + rng.below(alphabet.size - 1)) % alphabet.size)
      }
    }

    both.expect_agreement(both.model.names.values() + [random_name(edit rng)])
  }
}

test "every history of four changes among four forms agrees too" {
  names = List.filled_by(16, number => [Form(number / 4), Form(number % 4)].list())
  var both = Both.new(alphabet, seed: 0)
  for name in names { _ = both.add(name) }
  for _ in 0..4 {
    (first, second) = each((0, 1), (2, 0), (0, 3), (1, 2), (3, 1), (2, 3))
    both.toggle(first, second)
  }

  both.expect_agreement(names)
}
