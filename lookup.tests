// A lookup's time goes on the records that it tries, so these count them. They need no clock, and
// so can draw small indexes of every shape.

import random
import ./tests/model { Form, Model, Name }

const spellings: List<Text> = [" ", "々", "寿", "壽", "佐", "木", "子", "凜", "凜\u{e0100}"]
const space: Form = 0
const sign: Form = 1

fn spell(name: [Form]) -> Text { name.map(form => spellings[form]).join("") }

data Register { index: NameIndex, model: Model = Model {}, pool: List<Form> }

// Each register draws from its own pool, so any form may be common, rare or unused.
fn Register.new(edit rng: random.Rng) -> Register {
  pool = List.filled_by(12, _ => Form(rng.below(spellings.size)))
  Register { index: NameIndex.new(seed: 0), pool }
}

// Pairs are withdrawn more often than they're approved, or every form would soon be like a space.
fn Register.change(edit self, edit rng: random.Rng) {
  match rng.below(8) {
    0 => _ = @index.remove(RecordId(rng.below(40)))
    1 => @toggle(Form(rng.below(spellings.size)), Form(rng.below(spellings.size)))
    2 => if rng.choice(@model.pairs.keys()) is some((first, second)) { @toggle(first, second) }
    else => {
      name = List.filled_by(rng.below(5), _ => @pool[rng.below(@pool.size)])
      _ = @index.add(spell(name))
      @model.ever_added.push(name)
    }
  }
}

fn Register.toggle(edit self, first: Form, second: Form) {
  if first == second { return }
  _ = @index.apply(
    if @model.is_approved(first, second) {
      :withdraw(spellings[first], spellings[second])
    } else {
      :approve(spellings[first], spellings[second])
    }
  )

  @model.toggle(first, second)
}

fn Register.may_skip(self, form: Form) -> Bool { @model.equal_forms(space).has(form) }
fn Register.tried(self, pattern: Str) -> Int { @index.worth_trying(patterns.parse(pattern)).size }

fn random_part(edit rng: random.Rng) -> Text {
  pieces = spellings + ["々", "々", "*", "?", `\々`]
  List.filled_by(rng.below(3), _ => pieces[rng.below(pieces.size)]).join("")
}

test "a lookup tries no more records than have held a character that it needs" (seed: u64) {
  var rng = random.new(seed), register = Register.new(edit rng)
  for _ in 0..60 {
    register.change(edit rng)
    form = Form(rng.below(spellings.size))
    if register.may_skip(form) { continue }

    // A 々 is only needed for itself if it repeats nothing.
    needed = (if form == sign { `\` } else { "" }) + spellings[form]
    pattern = random_part(edit rng) + needed + random_part(edit rng)
    expect register.tried(pattern) <= register.model.usage(form)
  }
}

test "a lookup of a double tries no more records than have held a 々 or two forms" (seed: u64) {
  var rng = random.new(seed), register = Register.new(edit rng)
  for _ in 0..60 {
    register.change(edit rng)
    form = Form(rng.below(spellings.size))
    if form == sign or register.may_skip(form) or register.may_skip(sign) { continue }

    // A name counts once for each time that it has the character again, in any form.
    class = register.model.equal_forms(form)
    doubles = register.model.ever_added.sum(name => max(name.count(used => class.has(used)) - 1, 0))
    pattern = random_part(edit rng) + spell([form, sign]) + random_part(edit rng)
    expect register.tried(pattern) <= register.model.usage(sign) + doubles
  }
}

test "a record is listed under just the forms that it mixes, after any changes" (seed: u64) {
  var rng = random.new(seed), register = Register.new(edit rng)
  for _ in 0..60 {
    register.change(edit rng)
    form = Form(rng.below(spellings.size))
    character = Character.parse(spellings[form]) else panic("each spelling is one character")
    listed = register.index.mixtures.listed(register.index.equivalences.standard(character))
    class = register.model.equal_forms(form)
    for number, name in register.model.ever_added {
      (id, mixes) = (RecordId(number), class.count(used => name.has(used)) >= 2)

      // A removed record may be left off, but no record is listed for a pair that's gone.
      expect listed.has(id) == mixes or (mixes and register.index.name(id) is none)
    }
  }
}
