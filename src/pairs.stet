// Defines when two characters are equal, by the approved pairs alone. Only claims use this, and it
// knows nothing of standard forms or of the order in which pairs were approved.

part lemmas/pairs

import ./characters { Character, characters_of }

pub spec type Pairs { set: SpecSet<(Character, Character)> }

pub spec fn Pairs.empty() -> Pairs {
  opaque

  claim every a: Character {
    every b: Character { not result.has(a, b) }
  }

  Pairs { set: SpecSet() }
}

// A pair is the same either way round.
pub spec fn Pairs.has(self, first: Character, second: Character) -> Bool {
  @set.has((first, second)) or @set.has((second, first))
}

pub spec fn Pairs.is_same_as(self, other: Pairs) -> Bool {
  every a: Character {
    every b: Character { @has(a, b) == other.has(a, b) }
  }
}

// The same pairs, except that this one is approved, or isn't.
pub spec fn Pairs.setting(self, first: Character, second: Character, is_approved: Bool) -> Pairs {
  opaque

  claim every a: Character {
    every b: Character {
      result.has(a, b) == if is_same_pair(a, b, first, second) { is_approved } else { @has(a, b) }
    }
  }

  if is_approved { return Pairs { set: @set.with_key((first, second)) } }
  Pairs { set: @set.without((first, second)).without((second, first)) }
}

pub spec fn is_same_pair(a: Character, b: Character, first: Character, second: Character) -> Bool {
  (a == first and b == second) or (a == second and b == first)
}

spec data Path { stops: List<Character> }

spec fn Pairs.has_path(self, path: Path, start: Character, end: Character) -> Bool {
  stops = path.stops
  stops.first() == start
    and stops.last() == end
    and every at in 1..stops.size { @has(stops[at - 1], stops[at]) }
}

// Two characters are equal if a path of approved pairs, which may be none, leads from one to the
// other.
pub spec fn Pairs.links(self, start: Character, end: Character) -> Bool {
  opaque

  any path: Path { @has_path(path, start, end) }
}

// Two names are equal if their characters are, one by one.
pub spec fn Pairs.equates(self, first: Str, second: Str) -> Bool {
  opaque

  (left, right) = (characters_of(first), characters_of(second))
  left.size == right.size and every at in 0..left.size { @links(left[at], right[at]) }
}
