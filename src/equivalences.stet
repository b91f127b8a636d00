// Keeps the pairs that the clerks have approved, and the standard form of each character.
//
// Characters are equal when a path of approved pairs links them. The pairs themselves are kept, and
// not just their classes, since a withdrawal has to know whether another path is left.

part lemmas/equivalences

import ./characters { Character, characters_of, code_limit }
import ./counts
import ./pairs { Pairs, is_same_pair }

// Equal characters share a standard form. It's just a number, and not one of the characters, so
// when a class splits, either half can be the one that moves.
pub type Standard = distinct u64

// A standard form, and the characters that share it.
pub data Class { standard: Standard, characters: List<Character> }

pub spec fn Class.has(self, character: Character) -> Bool { @characters.has(character) }

// Each text is one character that doesn't begin with a mark, and their order doesn't matter.
pub type Change = approve(Text, Text) | withdraw(Text, Text)

// A change's two characters, or none unless each of its texts is exactly one, and neither begins
// with a mark.
pub spec fn Change.pair(self) -> (Character, Character)? {
  (left, right) = match self {
    :approve(first, second) | :withdraw(first, second) =>
      (characters_of(first), characters_of(second))
  }

  if left.size != 1 or right.size != 1 { return none }
  if left[0].begins_with_mark() or right[0].begins_with_mark() { return none }
  (left[0], right[0])
}

// A change needs two different characters, and a withdrawal needs that very pair to be approved.
pub spec fn Change.is_valid(self, approved: Pairs) -> Bool {
  (first, second) = @pair() else return false
  first != second and (self is :approve(_, _) or approved.has(first, second))
}

pub spec fn Change.applied_to(self, approved: Pairs) -> Pairs {
  (first, second) = @pair() else return approved
  approved.setting(first, second, self is :approve(_, _))
}

// True if the two characters are equal both before and after the change.
pub spec fn Change.is_redundant(self, approved: Pairs) -> Bool {
  (first, second) = @pair() else return false
  approved.links(first, second) and @applied_to(approved).links(first, second)
}

// A withdrawal of a pair that isn't on the list is refused, or a clerk who mistyped it would
// believe that the real pair was gone.
pub type Refusal = not_one_character(Text) | begins_with_mark(Text) | same_character | not_approved

pub Refusal is Shown {
  fn text(self) -> Text {
    match self {
      :not_one_character(text) => "\"{text}\" isn't exactly one character"
      :begins_with_mark(text) =>
        "\"{text}\" begins with a mark, so give the whole character that it belongs to"
      :same_character => "a character can't be a variant of itself"
      :not_approved => "that pair isn't on the list of approved variants"
    }
  }
}

// The characters whose standard form a change replaces, which all go from `before` to `after`.
pub data Regrouping { characters: Set<Character>, before: Standard, after: Standard }

// A change that has been checked but not made. It has no regrouping if its characters are equal
// both with and without it.
pub data Plan { is_approval: Bool, first: Character, second: Character, regrouping: Regrouping? }

type Partners = Map<Character, Set<Character>>

// Each pair is in `partners` both ways round. A character that isn't in `standards` has its own
// code as its standard form, and each withdrawal that splits a class takes the next form above all
// the codes.
pub type Equivalences {
  partners: Partners,
  standards: Map<Character, Standard>,
  splits: Size,
  pub readonly approved: ProofOnly<Pairs>,
}
  claim every a: Character {
    every b: Character { @approved.has(a, b) == are_partners(@partners, a, b) }
  }
  // Inside a name, a mark joins the code point before it, so a pair that began with one would be
  // listed and not apply.
  claim every a: Character {
    every b: Character {
      if @approved.has(a, b) { not a.begins_with_mark() and not b.begins_with_mark() }
    }
  }
  // Characters share a standard form just when approved pairs link them.
  claim every a: Character {
    every b: Character {
      (standard_in(@standards, a) == standard_in(@standards, b)) == @approved.links(a, b)
    }
  }
  claim every character: Character {
    u64(standard_in(@standards, character)) < code_limit + @splits
  }

fn are_partners(partners: Partners, first: Character, second: Character) -> Bool {
  partners.get(first) is some(others) and others.has(second)
}

fn standard_in(standards: Map<Character, Standard>, character: Character) -> Standard {
  standards.get(character) else Standard(character.code)
}

pub fn Equivalences.new() -> Equivalences {
  claim identical(result.approved, Pairs.empty())

  prove every a: Character {
    every b: Character { Pairs.empty().links(a, b) == (a == b) }
  } by {
    pairs.links_itself(Pairs.empty(), a)
  }

  Equivalences { partners: Map(), standards: Map(), splits: 0, approved: proof_only(Pairs.empty()) }
}

pub fn Equivalences.standard(self, character: Character) -> Standard {
  standard_in(@standards, character)
}

fn Equivalences.unused_standard(self) -> Standard { Standard(code_limit + @splits) }

// The standard form of each of a name's characters.
pub spec fn Equivalences.forms(self, name: Str) -> [Standard] {
  characters_of(name).map(character => @standard(character))
}

// Returns each approved pair once, in order of code points.
pub fn Equivalences.pairs(self) -> List<(Text, Text)> {
  var spelled = List<(Text, Text)>()
  for character, partners in @partners {
    for partner in partners {
      pair = (character.spelling(), partner.spelling())
      if pair.0 < pair.1 { spelled.push(pair) }
    }
  }

  spelled.sorted()
}

pub spec fn Plan.applied_to(self, approved: Pairs) -> Pairs {
  approved.setting(@first, @second, @is_approval)
}

// A plan regroups one whole side of its pair, unless the two are equal both before and after it.
pub spec fn Equivalences.is_right(self, plan: Plan) -> Bool {
  Plan { first, second, .. } = plan
  regrouping = plan.regrouping
    else return @approved.links(first, second) and plan.applied_to(@approved).links(first, second)

  apart = @approved.setting(first, second, false)
  (moving, staying) = if regrouping.characters.has(first) {
    (first, second)
  } else {
    (second, first)
  }

  not apart.links(first, second)
    and plan.is_approval != @approved.has(first, second)
    and regrouping.before == @standard(moving)
    and regrouping.after == (if plan.is_approval { @standard(staying) } else { @unused_standard() })
    and every character: Character {
      regrouping.characters.has(character) == apart.links(moving, character)
    }
}

pub spec fn Equivalences.standard_after(self, plan: Plan, character: Character) -> Standard {
  if plan.regrouping is some(regrouping) and regrouping.characters.has(character) {
    return regrouping.after
  }

  @standard(character)
}

// Works out what a change would do. Of the two classes that it joins or parts, the one whose
// characters cost less to move in total gets a new standard form.
pub fn Equivalences.plan(self, change: Change, cost: fn(Character) -> Int) -> Plan fails Refusal {
  claim succeeds == change.is_valid(@approved)
  claim if succeeds {
    change.pair() == (result.first, result.second)
      and result.is_approval == (change is :approve(_, _))
  }

  claim if succeeds { @is_right(result) }
  claim if succeeds {
    (result.regrouping is none) == change.is_redundant(@approved)
  }

  (first, second) = parse_pair(change)
  is_approval = change is :approve(_, _)
  if not is_approval and not @is_approved(first, second) { fail :not_approved }

  spec apart = @approved.setting(first, second, false)
  spec after = @approved.setting(first, second, is_approval)
  proof {
    pairs.more_pairs_link_more(apart, @approved)
    pairs.more_pairs_link_more(apart, after)
    pairs.links_pair(@approved, first, second)
    pairs.links_pair(after, first, second)
    pairs.links_back(apart, second, first)
    if not @approved.has(first, second) { pairs.more_pairs_link_more(@approved, apart) }
  }

  still_equal = Plan { is_approval, first, second, regrouping: none }
  if is_approval and @standard(first) == @standard(second) { return still_equal }

  first_class = @class_without_pair(first, second, proof_only(apart))
  if first_class.has(second) { return still_equal }

  second_class = @class_without_pair(second, first, proof_only(apart))
  (moving, staying) = if total_cost(first_class, cost) < total_cost(second_class, cost) {
    (first_class, second)
  } else {
    (second_class, first)
  }

  regrouping = Regrouping {
    characters: Set.of(moving),
    before: @standard(moving[0]),
    after: if is_approval { @standard(staying) } else { @unused_standard() },
  }

  Plan { is_approval, first, second, regrouping }
}

pub fn total_cost(class: [Character], cost: fn(Character) -> Int) -> i128 {
  class.sum(character => i128(cost(character)))
}

// Makes a change. Nothing else may have changed since it was planned.
pub fn Equivalences.apply(edit self, plan: Plan) {
  proved require @is_right(plan)
  proved require not plan.first.begins_with_mark() and not plan.second.begins_with_mark()
  claim identical(@approved, plan.applied_to(old @approved))
  claim every character: Character {
    @standard(character) == (old self).standard_after(plan, character)
  }

  spec after = plan.applied_to(@approved)
  prove every a: Character {
    every b: Character {
      (@standard_after(plan, a) == @standard_after(plan, b)) == after.links(a, b)
    }
  } by {
    regroups_rightly(self, plan, a, b)
  }

  @approved = proof_only(after)
  set_partner(edit @partners, plan.first, plan.second, plan.is_approval)
  set_partner(edit @partners, plan.second, plan.first, plan.is_approval)
  regrouping = plan.regrouping else return
  regroup(edit @standards, regrouping)
  if not plan.is_approval { @splits = counts.one_more(@splits) }
  prove every character: Character {
    standard_in(@standards, character) == (old self).standard_after(plan, character)
  }
}

fn set_partner(
  edit partners: Partners,
  character: Character,
  partner: Character,
  is_approved: Bool,
) {
  claim every a: Character {
    every b: Character {
      are_partners(partners, a, b)
        == if a == character and b == partner {
          is_approved
        } else {
          are_partners(old partners, a, b)
        }
    }
  }

  edit others = partners.get_or_insert(character, Set())
  if is_approved { others.add(partner) } else { others.swap_remove(partner) }
}

fn regroup(edit standards: Map<Character, Standard>, regrouping: Regrouping) {
  claim every character: Character {
    standard_in(standards, character)
      == if regrouping.characters.has(character) {
        regrouping.after
      } else {
        standard_in(old standards, character)
      }
  }

  for character in regrouping.characters { standards[character] = regrouping.after }
}

fn Equivalences.is_approved(self, first: Character, second: Character) -> Bool {
  are_partners(@partners, first, second)
}

// True if the class has all the characters with its standard form, and no others.
pub spec fn Equivalences.is_class(self, class: Class) -> Bool {
  every character: Character {
    class.has(character) == (@standard(character) == class.standard)
  }
}

// Returns the character, and all that approved pairs link to it.
pub fn Equivalences.class_of(self, character: Character) -> Class {
  claim result.characters.first() == character
  claim every other: Character { result.has(other) == @approved.links(character, other) }
  claim @is_class(result)

  Class {
    standard: @standard(character),
    characters: @class_without_pair(character, none, @approved),
  }
}

// Returns `start`, and then all that would be equal to it if its pair with `other`, if any, weren't
// approved. It stops early if it finds `other` among those. `apart` has all the other pairs.
fn Equivalences.class_without_pair(
  self,
  start: Character,
  other: Character?,
  apart: ProofOnly<Pairs>,
) -> List<Character> {
  proved require every a: Character {
    every b: Character {
      apart.has(a, b)
        == (@approved.has(a, b) and not (other is some(end) and is_same_pair(a, b, start, end)))
    }
  }

  claim result.first() == start
  claim if other is some(end) { result.has(end) == apart.links(start, end) }
  claim if not (other is some(end) and result.has(end)) {
    every character: Character { result.has(character) == apart.links(start, character) }
  }

  proof pairs.links_itself(apart, start)
  proof pairs.class_is_closed(apart, start)
  var class: List<Character> = [start], seen = Set.of(class), at = 0
  while at < class.size and not (other is some(end) and seen.has(end)) {
    invariant 0 <= at <= class.size and @is_partial_class(class, seen, start, apart)
    invariant every done in class[..at] {
      every next: Character {
        if apart.has(done, next) { seen.has(next) }
      }
    }

    decreases @partners.size + 1 - at

    proof pigeonhole(class[1..], member => member, SpecMap.of(@partners).keys())
    character = class[at]
    at += 1
    partners = @partners.get(character) else continue
    spec (found, were_seen) = (class, seen)
    for partner in partners {
      invariant found.is_prefix_of(class) and @is_partial_class(class, seen, start, apart)
      invariant every next: Character {
        if were_seen.has(next) or (apart.has(character, next) and not _rest.has(next)) {
          seen.has(next)
        }
      }

      prove @approved.has(character, partner) and @approved.has(partner, character)
      prove are_partners(@partners, partner, character)
      prove (character, some(partner)) == (start, other) or apart.links(start, partner)
      if (character, some(partner)) != (start, other) and seen.add(partner) { class.push(partner) }
    }
  }

  prove every character: Character {
    if apart.links(start, character) and not (other is some(end) and seen.has(end)) {
      seen.has(character)
    }
  } by {
    if not (other is some(end) and seen.has(end)) {
      pairs.stays_inside(apart, start, character, member => seen.has(member))
    }
  }

  class
}

// Each character that a search has found is listed once, and all but the first have partners, so
// the search ends.
spec fn Equivalences.is_partial_class(
  self,
  class: [Character],
  seen: Set<Character>,
  start: Character,
  apart: Pairs,
) -> Bool {
  class.first() == start
    and class.all_distinct(member => member)
    and (every character: Character { seen.has(character) == class.has(character) })
    and every member in class {
      apart.links(start, member) and (member == start or @partners.has(member))
    }
}

fn parse_pair(change: Change) -> (Character, Character) fails Refusal {
  claim succeeds == (change.pair() is some((left, right)) and left != right)
  claim if succeeds { change.pair() == result }

  (first, second) = match change {
    :approve(left, right) | :withdraw(left, right) => (parse_one(left), parse_one(right))
  }

  if first == second { fail :same_character }
  (first, second)
}

fn parse_one(text: Str) -> Character fails Refusal {
  character = Character.parse(text) else fail :not_one_character(text)
  if character.begins_with_mark() { fail :begins_with_mark(text) }
  character
}
