// A plain version of the index, written from SPEC.md. It has no hashes, tables or standard forms,
// and its names are already split into characters.

import itaiji { Overlap, Record, RecordId }

pub const form_count = 9

pub type Form = Int where 0 <= it < form_count
pub type Name = List<Form>

// How each form is written. Each file of tests has its own, with the characters that matter to it.
pub type Alphabet = List<Text> where it.size == form_count

pub data Model {
  alphabet: Alphabet,
  names: Map<RecordId, Name> = Map(),
  pairs: Set<(Form, Form)> = Set(),
  ever_added: List<Name> = [],
}

pub fn Model.spell(self, name: [Form]) -> Text { name.map(form => @alphabet[form]).join("") }

pub fn Model.is_approved(self, first: Form, second: Form) -> Bool { @pairs.has((first, second)) }

// Withdraws a pair that's approved, or approves one that isn't.
pub fn Model.toggle(edit self, first: Form, second: Form) {
  for pair in [(first, second), (second, first)] {
    if not @pairs.add(pair) { @pairs.swap_remove(pair) }
  }
}

pub fn Model.spelled_pairs(self) -> List<(Text, Text)> {
  spelled: List<(Text, Text)> =
    @pairs.keys().map(((first, second)) => (@spell([first]), @spell([second])))
  spelled.filter(((first, second)) => first < second).sorted()
}

pub fn Model.equal_forms(self, form: Form) -> List<Form> {
  var forms: List<Form> = [form], previous_size = 0
  while forms.size > previous_size {
    previous_size = forms.size
    for (first, second) in @pairs {
      if forms.has(first) { forms.push_unique(second) }
    }
  }

  forms
}

pub fn Model.are_equal(self, first: [Form], second: [Form]) -> Bool {
  if first.size != second.size { return false }
  for at, form in first {
    if not @equal_forms(form).has(second[at]) { return false }
  }

  true
}

pub fn Model.search(self, query: [Form]) -> List<RecordId> {
  exact = @names.filter((_, name) => name == query)
  variants = @names.filter((_, name) => name != query and @are_equal(name, query))
  exact.keys() + variants.keys()
}

// Counts the names that contain the form, or one that's equal to it.
pub fn Model.count_containing(self, form: Form) -> Int {
  forms = @equal_forms(form)
  @names.count((_, name) => name.any(used => forms.has(used)))
}

// Counts each name, even a removed one, once for each form in it that's equal to this one.
pub fn Model.usage(self, form: Form) -> Int {
  @equal_forms(form).sum(equal => @ever_added.count(name => name.has(equal)))
}

// Gathers the records whose names are equal, by comparing each with the groups so far.
fn Model.groups(self, ids: [RecordId]) -> List<List<RecordId>> {
  var groups = List<List<RecordId>>()
  for id in ids {
    match groups.find_where(group => @are_equal(@names[group[0]], @names[id])) {
      some(at) => groups[at].push(id)
      none => groups.push([id])
    }
  }

  groups
}

fn Model.records(self, ids: [RecordId]) -> List<Record> {
  ids.map(id => Record { id, name: @spell(@names[id]) })
}

// Lists the names that are equal in one model and not in the other.
pub fn overlaps(joined: Model, apart: Model) -> List<Overlap> {
  joined.groups(joined.names.keys())
    .map(equal => Overlap { groups: apart.groups(equal).map(ids => apart.records(ids)) })
    .filter(overlap => overlap.groups.size > 1)
}
