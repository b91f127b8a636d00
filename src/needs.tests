// A lookup's time goes on the records that it tries, so these count them. They need no clock, and
// so can draw small indexes of every shape.

import random
import /tests/both { Both }
import /tests/model { Alphabet, Form }

const alphabet: Alphabet = [" ", "々", "寿", "壽", "佐", "木", "子", "凜", "凜\u{e0100}"]
const space: Form = 0
const sign: Form = 1

// Each history draws its names from its own pool, so any form may be common, rare or unused.
fn random_pool(edit rng: random.Rng) -> List<Form> {
  List.filled_by(12, _ => Form(rng.below(alphabet.size)))
}

// Pairs are withdrawn more often than they're approved, or every form would soon be like a space.
fn Both.change(edit self, pool: [Form], edit rng: random.Rng) {
  match rng.below(8) {
    0 => @remove(RecordId(rng.below(40)))
    1 => @toggle(Form(rng.below(alphabet.size)), Form(rng.below(alphabet.size)))
    2 => @withdraw_any(edit rng)
    else => _ = @add(List.filled_by(rng.below(5), _ => pool[rng.below(pool.size)]))
  }
}

fn Both.may_skip(self, form: Form) -> Bool { @model.equal_forms(space).has(form) }
fn Both.tried(self, pattern: Str) -> Int { @index.worth_trying(patterns.parse(pattern)).size }

fn random_part(edit rng: random.Rng) -> Text {
  pieces = alphabet + ["々", "々", "*", "?", `\々`]
  List.filled_by(rng.below(3), _ => pieces[rng.below(pieces.size)]).join("")
}

test "a lookup tries no more records than have held a character that it needs" (seed: u64) {
  var rng = random.new(seed), both = Both.new(alphabet, seed: 0)
  pool = random_pool(edit rng)
  for _ in 0..60 {
    both.change(pool, edit rng)
    form = Form(rng.below(alphabet.size))
    if both.may_skip(form) { continue }

    // A 々 is only needed for itself if it repeats nothing.
    needed = (if form == sign { `\` } else { "" }) + alphabet[form]
    pattern = random_part(edit rng) + needed + random_part(edit rng)
    expect both.tried(pattern) <= both.model.usage(form)
  }
}

test "a lookup of a double tries no more records than have held a 々 or two forms" (seed: u64) {
  var rng = random.new(seed), both = Both.new(alphabet, seed: 0)
  pool = random_pool(edit rng)
  for _ in 0..60 {
    both.change(pool, edit rng)
    form = Form(rng.below(alphabet.size))
    if form == sign or both.may_skip(form) or both.may_skip(sign) { continue }

    // A name counts once for each time that it has the character again, in any form.
    class = both.model.equal_forms(form)
    doubles = both.model.ever_added.sum(name => max(name.count(used => class.has(used)) - 1, 0))
    pattern = random_part(edit rng) + both.model.spell([form, sign]) + random_part(edit rng)
    expect both.tried(pattern) <= both.model.usage(sign) + doubles
  }
}

test "a record is listed under just the doubles that it has, after any changes" (seed: u64) {
  var rng = random.new(seed), both = Both.new(alphabet, seed: 0)
  pool = random_pool(edit rng)
  for _ in 0..60 {
    both.change(pool, edit rng)
    form = Form(rng.below(alphabet.size))
    character = Character.parse(alphabet[form]) else panic("each spelling is one character")
    class = both.index.equivalences.class_of(character)
    listed = both.index.doubles.records(class)
    expect both.index.doubles.count(class) == listed.size

    forms = both.model.equal_forms(form)
    for number, name in both.model.ever_added {
      id = RecordId(number)
      plain = forms.count(equal => name.count(used => used == equal) >= 2)
      is_mixed = forms.count(equal => name.has(equal)) >= 2
      times = listed.count(other => other == id)

      // A removed record may be left off the mixed list, but none is on it for a pair that's gone.
      expect times == plain + Int(is_mixed) or (times == plain and both.index.name(id) is none)
    }
  }
}
