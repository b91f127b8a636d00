// Runs lookups beside a plain version that tries every choice of what to skip, of which 々 to spell
// out, and every length of each run. It keeps its names and pairs in the same model as searches do,
// with another alphabet.

import itaiji { Place, RecordId }
import random
import ./both { Both }
import ./model { Alphabet, Form, Model, Name }

const alphabet: Alphabet = [" ", "\u{3000}", "*", `\`, "・", "辺", "邉", "邉\u{e0100}", "々"]
const repeat_sign: Form = 8

fn is_space(form: Form) -> Bool { form is 0 | 1 }
fn needs_backslash(form: Form) -> Bool { form is 2 | 3 }

type Piece = one | run | plain(Form) | escaped_sign

fn Piece.form(self) -> Form? {
  match self {
    :one | :run => none
    :plain(form) => form
    :escaped_sign => repeat_sign
  }
}

fn spell_pattern(pattern: [Piece]) -> Text {
  var text = ""
  for piece in pattern {
    match piece {
      :one => text.add("?")
      :run => text.add("*")
      :escaped_sign => text.add(`\々`)
      :plain(form) => text.add((if needs_backslash(form) { `\` } else { "" }) + alphabet[form])
    }
  }

  text
}

// Lists every way to leave out some of the items that may be skipped.
fn choices<T: Plain>(items: [T], may_skip: fn(T) -> Bool) -> List<List<T>> {
  var ways: List<List<T>> = [[]]
  for item in items {
    kept = ways.map(way => way + [item])
    ways = if may_skip(item) { kept + ways } else { kept }
  }

  ways
}

fn fits_as_it_is(model: Model, pattern: [Piece], name: [Form]) -> Bool {
  first = pattern.first() else return name.is_empty()
  for size in 0..=name.size {
    does_start = match first {
      :one => size == 1
      :run => true
      :escaped_sign => model.are_equal([repeat_sign], name[..size])
      :plain(form) => model.are_equal([form], name[..size])
    }

    if does_start and fits_as_it_is(model, pattern[1..], name[size..]) { return true }
  }

  false
}

// Lists every way to replace some of the signs with the characters that they repeat.
fn readings<T: Plain + Equal>(items: [T], sign: T, is_repeatable: fn(T) -> Bool) -> List<List<T>> {
  var ways: List<List<T>> = [[]]
  for at, item in items {
    var options: List<T> = [item]
    if item == sign and items[..at].last_where(other => other != sign) is some(before) {
      if is_repeatable(before) { options.push(before) }
    }

    ways = options.flat_map(option => ways.map(way => way + [option]))
  }

  ways
}

fn kept_forms(name: [Form]) -> Name { name.filter(form => not is_space(form)) }

fn kept_pieces(pattern: [Piece]) -> List<Piece> {
  pattern.filter(piece => not (piece is :plain(form) and is_space(form)))
}

fn is_exact(pattern: [Piece], name: [Form]) -> Bool {
  fits_as_it_is(Model { alphabet }, kept_pieces(pattern), kept_forms(name))
}

fn fits(model: Model, pattern: [Piece], name: [Form]) -> Bool {
  skippable = model.equal_forms(0) + model.equal_forms(1)
  names = readings(kept_forms(name), repeat_sign, _ => true)
    .flat_map(forms => choices(forms, form => skippable.has(form)))

  readings(kept_pieces(pattern), Piece.plain(repeat_sign), piece => piece is :plain(_))
    .flat_map(
      pieces => choices(pieces, piece => piece.form() is some(form) and skippable.has(form))
    )
    .any(chosen => names.any(forms => fits_as_it_is(model, chosen, forms)))
}

fn places(model: Model, pattern: [Piece]) -> List<Place> {
  fitting = model.names.filter((_, name) => fits(model, pattern, name))
  fitting.keys().map(id => Place { id, is_exact: is_exact(pattern, fitting[id]) }).sorted_by(order)
}

fn order(place: Place) -> (Bool, Int) { (not place.is_exact, Int(place.id)) }

fn random_form(edit rng: random.Rng) -> Form {
  if rng.below(8) == 0 { repeat_sign } else { Form(rng.below(alphabet.size)) }
}

fn random_name(edit rng: random.Rng) -> Name {
  List.filled_by(rng.below(6), _ => random_form(edit rng))
}

fn random_pattern(edit rng: random.Rng) -> List<Piece> {
  List.filled_by(rng.below(6), _ => match rng.below(6) {
    0 => Piece.one
    1 | 2 => Piece.run
    3 if rng.below(4) == 0 => Piece.escaped_sign
    else => Piece.plain(random_form(edit rng))
  })
}

// Pairs are withdrawn as often as they're approved, or every form would soon be linked to a space.
fn Both.change(edit self, edit rng: random.Rng) {
  match rng.below(6) {
    0 => @remove(RecordId(rng.below(20)))
    1 => @toggle(random_form(edit rng), random_form(edit rng))
    2 => @withdraw_any(edit rng)
    else => _ = @add(random_name(edit rng))
  }
}

test "after each step, a page from any place agrees with the plain version" (seed: u64) {
  var both = Both.new(alphabet, seed), rng = random.new(seed)
  for _ in 0..50 {
    both.change(edit rng)
    pattern = random_pattern(edit rng)
    all = places(both.model, pattern)
    whole = both.index.lookup(spell_pattern(pattern), limit: 100)
    expect whole.matches.map(found => found.place()) == all and not whole.has_more
    expect whole.matches.all(found => found.name == both.model.spell(both.model.names[found.id]))

    after = Place { id: RecordId(rng.below(30)), is_exact: rng.below(2) == 0 }
    limit = rng.below(4)
    rest = all.filter(place => order(place) > order(after))
    page = both.index.lookup(spell_pattern(pattern), limit, after)
    expect page.matches.map(found => found.place()) == rest.first_items(limit)
    expect page.has_more == (rest.size > limit)
    expect page.exact_total == all.count(place => place.is_exact)
    expect page.variant_total == all.count(place => not place.is_exact)
  }
}

test "a pattern with no wildcard or backslash finds all that a search does" (seed: u64) {
  var both = Both.new(alphabet, seed), rng = random.new(seed)
  for _ in 0..100 { both.change(edit rng) }
  for _, name in both.model.names {
    if name.any(needs_backslash) { continue }
    ids = both.index.lookup(both.model.spell(name), limit: 100).matches.map(found => found.id)
    expect both.index.search(both.model.spell(name)).all(found => ids.has(found.id))
  }
}

test "paging through changes shows nobody twice, and all who fitted throughout" (seed: u64) {
  var both = Both.new(alphabet, seed), rng = random.new(seed)
  for _ in 0..60 { both.change(edit rng) }
  pattern = random_pattern(edit rng)
  var seen = Set<RecordId>(), always_fitted = both.model.names.keys()
  var after: Place? = none
  loop {
    fitting = places(both.model, pattern).map(place => place.id)
    always_fitted.retain(id => fitting.has(id))
    page = both.index.lookup(spell_pattern(pattern), 2 + rng.below(3), after)
    for found in page.matches {
      expect seen.add(found.id)
      after = found.place()
    }

    if not page.has_more { break }
    for _ in 0..3 { both.change(edit rng) }
  }

  expect always_fitted.all(id => seen.has(id))
}

test "a doubled character is found either way, whatever is around it or approved" (seed: u64) {
  var both = Both.new(alphabet, seed), rng = random.new(seed)
  for _ in 0..40 { both.change(edit rng) }
  (start, end, form) = (random_name(edit rng), random_name(edit rng), random_form(edit rng))
  if is_space(form) { return }

  names = [start + [form, form] + end, start + [form, repeat_sign] + end]
  ids = names.map(name => both.add(name))
  for typed in names {
    page = both.index.lookup(spell_pattern(typed.map(next => Piece.plain(next))), limit: 100)
    for at, id in ids {
      expect page.matches.count(
        found => found.id == id and found.name == both.model.spell(names[at])
      ) == 1
    }
  }
}
