// Keeps the pairs that the clerks have approved, and the standard form of each character.
//
// Characters are equal when a path of approved pairs links them. The pairs themselves are kept, and
// not just their classes, since a withdrawal has to know whether another path is left.

import ./characters { Character, code_limit }

// Equal characters share a standard form. It's just a number, and not one of the characters, so
// when a class splits, either half can be the one that moves.
pub type Standard = distinct u64

// Each text is one character, and their order doesn't matter.
pub type Change = approve(Text, Text) | withdraw(Text, Text)

// A withdrawal of a pair that isn't on the list is refused, or a clerk who mistyped it would
// believe that the real pair was gone.
pub type Refusal = not_one_character(Text) | same_character | not_approved

pub Refusal is Shown {
  fn text(self) -> Text {
    match self {
      :not_one_character(text) => "\"{text}\" isn't exactly one character"
      :same_character => "a character can't be a variant of itself"
      :not_approved => "that pair isn't on the list of approved variants"
    }
  }
}

// The characters whose standard form a change replaces, which all go from `before` to `after`.
pub data Regrouping { characters: Set<Character>, before: Standard, after: Standard }

// A change that has been checked but not made. It has no regrouping if its characters are equal
// both with and without it.
pub data Plan { is_approval: Bool, first: Character, second: Character, regrouping: Regrouping? }

// Each pair is in `partners` both ways round. A character that isn't in `standards` has its own
// code as its standard form, and the forms that withdrawals need are numbered from above all the
// codes.
pub type Equivalences {
  partners: Map<Character, Set<Character>>,
  standards: Map<Character, Standard>,
  unused_standard: Standard,
}

pub fn Equivalences.new() -> Equivalences {
  Equivalences { partners: Map(), standards: Map(), unused_standard: Standard(code_limit) }
}

pub fn Equivalences.standard(self, character: Character) -> Standard {
  @standards.get(character) else Standard(character.code)
}

// Returns each approved pair once, in order of code points.
pub fn Equivalences.pairs(self) -> List<(Text, Text)> {
  var pairs = List<(Text, Text)>()
  for character, partners in @partners {
    for partner in partners {
      pair = (character.spelling(), partner.spelling())
      if pair.0 < pair.1 { pairs.push(pair) }
    }
  }

  pairs.sorted()
}

// Works out what a change would do. Of the two classes that it joins or parts, the one whose
// characters cost less to move in total gets a new standard form.
pub fn Equivalences.plan(self, change: Change, cost: fn(Character) -> Int) -> Plan fails Refusal {
  (first, second) = parse_pair(change)
  is_approval = change is :approve(_, _)
  if not is_approval and not @is_approved(first, second) { fail :not_approved }

  first_class = @class_without_pair(first, second)
  if first_class.has(second) or (is_approval and @is_approved(first, second)) {
    return Plan { is_approval, first, second, regrouping: none }
  }

  second_class = @class_without_pair(second, first)
  (moving, staying) = if first_class.sum(cost) < second_class.sum(cost) {
    (first_class, second)
  } else {
    (second_class, first)
  }

  regrouping = Regrouping {
    characters: Set.of(moving),
    before: @standard(moving[0]),
    after: if is_approval { @standard(staying) } else { @unused_standard },
  }

  Plan { is_approval, first, second, regrouping }
}

// Makes a change. Nothing else may have changed since it was planned.
pub fn Equivalences.apply(edit self, plan: Plan) {
  for (character, partner) in [(plan.first, plan.second), (plan.second, plan.first)] {
    edit partners = @partners.get_or_insert(character, Set())
    if plan.is_approval { partners.add(partner) } else { partners.swap_remove(partner) }
  }

  regrouping = plan.regrouping else return
  for character in regrouping.characters { @standards[character] = regrouping.after }
  if not plan.is_approval { @unused_standard += 1 }
}

fn Equivalences.is_approved(self, first: Character, second: Character) -> Bool {
  @partners.get(first) is some(partners) and partners.has(second)
}

// Returns `start`, and then all that would be equal to it if its pair with `other` weren't
// approved.
fn Equivalences.class_without_pair(self, start: Character, other: Character) -> List<Character> {
  var class: List<Character> = [start], seen = Set.of(class), at = 0
  while at < class.size {
    character = class[at]
    at += 1
    partners = @partners.get(character) else continue
    for partner in partners {
      if (character, partner) != (start, other) and seen.add(partner) { class.push(partner) }
    }
  }

  class
}

fn parse_pair(change: Change) -> (Character, Character) fails Refusal {
  (first, second) = match change {
    :approve(left, right) | :withdraw(left, right) => (parse_one(left), parse_one(right))
  }

  if first == second { fail :same_character }
  (first, second)
}

fn parse_one(text: Str) -> Character fails Refusal {
  Character.parse(text) else fail :not_one_character(text)
}
