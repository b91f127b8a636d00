// Lemmas about which characters a list of pairs links.

part of pairs

pub proof fn links_itself(pairs: Pairs, character: Character) {
  claim pairs.links(character, character)

  prove pairs.has_path(Path { stops: [character] }, character, character)
}

pub proof fn links_one_more(pairs: Pairs, start: Character, last: Character, end: Character) {
  claim if pairs.links(start, last) and pairs.has(last, end) { pairs.links(start, end) }

  prove every path: Path {
    if pairs.has_path(path, start, last) and pairs.has(last, end) {
      pairs.has_path(Path { stops: path.stops + [end] }, start, end)
    }
  }
}

pub proof fn links_pair(pairs: Pairs, first: Character, second: Character) {
  claim if pairs.has(first, second) { pairs.links(first, second) }

  links_itself(pairs, first)
  links_one_more(pairs, first, first, second)
}

// If no pair leads out of a set of characters, no path does.
pub proof fn stays_inside(
  pairs: Pairs,
  start: Character,
  end: Character,
  is_inside: fn(Character) -> Bool,
) {
  require every a: Character {
    every b: Character {
      if is_inside(a) and pairs.has(a, b) { is_inside(b) }
    }
  }

  claim if is_inside(start) and pairs.links(start, end) { is_inside(end) }

  prove every path: Path {
    if is_inside(start) and pairs.has_path(path, start, end) { is_inside(end) }
  } by {
    prove every at in 0..path.stops.size { is_inside(path.stops[at]) }
  }
}

// No pair leads out of a character's class.
pub proof fn class_is_closed(pairs: Pairs, start: Character) {
  claim every a: Character {
    every b: Character {
      if pairs.links(start, a) and pairs.has(a, b) { pairs.links(start, b) }
    }
  } by {
    links_one_more(pairs, start, a, b)
  }
}

pub proof fn links_chain(pairs: Pairs, start: Character, middle: Character, end: Character) {
  claim if pairs.links(start, middle) and pairs.links(middle, end) { pairs.links(start, end) }

  class_is_closed(pairs, start)
  stays_inside(pairs, middle, end, character => pairs.links(start, character))
}

pub proof fn links_back(pairs: Pairs, start: Character, end: Character) {
  claim if pairs.links(start, end) { pairs.links(end, start) }

  prove every a: Character {
    every b: Character {
      if pairs.links(a, start) and pairs.has(a, b) { pairs.links(b, start) }
    }
  } by {
    links_itself(pairs, b)
    links_one_more(pairs, b, b, a)
    links_chain(pairs, b, a, start)
  }

  stays_inside(pairs, start, end, character => pairs.links(character, start))
}

// A member of a class is linked to its other members, and to nothing else.
pub proof fn shares_class(pairs: Pairs, start: Character, a: Character, b: Character) {
  claim if pairs.links(start, a) { pairs.links(a, b) == pairs.links(start, b) }
  claim if pairs.links(start, b) { pairs.links(a, b) == pairs.links(start, a) }

  links_back(pairs, start, a)
  links_chain(pairs, start, a, b)
}

pub proof fn more_pairs_link_more(fewer: Pairs, more: Pairs) {
  require every a: Character {
    every b: Character {
      if fewer.has(a, b) { more.has(a, b) }
    }
  }

  claim every start: Character {
    every end: Character {
      if fewer.links(start, end) { more.links(start, end) }
    }
  }
}

pub proof fn same_pairs_equate_the_same(pairs: Pairs, same: Pairs, first: Str, second: Str) {
  require pairs.is_same_as(same)
  claim pairs.equates(first, second) == same.equates(first, second)
}

// One more pair joins the classes of its two characters, and leaves every other class alone.
pub proof fn joins_two_classes(
  apart: Pairs,
  joined: Pairs,
  first: Character,
  second: Character,
  start: Character,
  end: Character,
) {
  spec is_start_joined = apart.links(first, start) or apart.links(second, start)
  spec is_end_joined = apart.links(first, end) or apart.links(second, end)

  require every a: Character {
    every b: Character {
      joined.has(a, b) == (apart.has(a, b) or is_same_pair(a, b, first, second))
    }
  }

  claim joined.links(start, end) == (apart.links(start, end) or (is_start_joined and is_end_joined))

  prove if joined.links(start, end) {
    apart.links(start, end) or (is_start_joined and is_end_joined)
  } by {
    prove every a: Character { apart.links(a, a) } by { links_itself(apart, a) }
    stays_inside(
      joined,
      start,
      end,
      a => apart.links(start, a)
        or (is_start_joined and (apart.links(first, a) or apart.links(second, a))),
    )
  }

  more_pairs_link_more(apart, joined)
  links_one_more(joined, first, first, second)
  links_chain(joined, first, second, end)
  links_back(joined, first, start)
}
