// Chooses which records a lookup tries. A name has to meet every need of the pattern, so only the
// records that meet the rarest have to be tried.

part of itaiji

// Something that a pattern asks of every name that it fits. A `single` is any character of a class.
// A `double` is two characters of a class, or else any of the signs, which are 々 and its variants.
type Need = single(Class) | double(class: Class, signs: List<Character>)

spec fn Need.is_met_by(self, name: [Character]) -> Bool {
  match self {
    :single(class) => name.any(character => class.has(character))
    :double(class, signs) => has_double(name, class) or name.any(character => signs.has(character))
  }
}

fn Need.class(self) -> read Class {
  match self {
    :single(class) | :double(class, _) => class
  }
}

// True if the need is for a whole class, and every name that fits meets it.
spec fn NameIndex.is_needed(self, need: Need, tokens: [Token]) -> Bool {
  @equivalences.is_class(need.class()) and every name: Text {
    if fitting.fits_name(@approved(), :with_repeats, tokens, name) {
      need.is_met_by(characters_of(name))
    }
  }
}

// Returns some records in order, which include all that fit.
fn NameIndex.worth_trying(self, tokens: [Token]) -> List<RecordId> {
  claim are_rising(result) and result.all(id => @names.has(id))
  claim every id: RecordId {
    if @name(id) is some(name) and fitting.fits_name(@approved(), :with_repeats, tokens, name) {
      result.has(id)
    }
  }

  needs = @needs(tokens)
  rarest = needs.min_by(need => @cost(need)) else return @names.ids()
  match rarest {
    :single(class) => @containing_any(Set.of(class.characters))
    :double(class, signs) => in_order(@containing_any(Set.of(signs)) + @containing_double(class))
  }
}

// Lists what a pattern needs, which is nothing for a wildcard or a character that may be skipped.
// Each class is walked at most once with a 々 after it and once without, however often the pattern
// has its characters.
fn NameIndex.needs(self, tokens: [Token]) -> List<Need> {
  claim every need in result { @is_needed(need, tokens) }

  spaces = Spaces.of(@equivalences)

  // If 々 may be skipped, `田々` fits a name with just one 田, so no double is needed.
  needs_doubles = tokens.any(token => token is :ordinary(letter) and letter.is_copy())
    and not spaces.has(@equivalences.standard(repeat_sign))
  signs = if needs_doubles { @equivalences.class_of(repeat_sign).characters } else { [] }
  var needs = List<Need>(), seen = Set<(Standard, Bool)>()
  for at, token in tokens {
    invariant every done in needs { @is_needed(done, tokens) }

    :ordinary(letter) = token else continue
    if letter.is_copy() { continue }  // It's part of the need for the character that it repeats.
    character = letter.written
    standard = @equivalences.standard(character)
    needs_two =
      needs_doubles and tokens.get(at + 1) == Token.ordinary(Letter(repeat_sign, character))
    if spaces.has(standard) or not seen.add((standard, needs_two)) { continue }
    class = @equivalences.class_of(character)

    // Either need may be the rarer. `田々*` needn't try everyone who has one 田, and `寿々*`
    // needn't try everyone who has a 々.
    if needs_two {
      double = Need.double(class, signs)
      proof a_copy_needs_a_double(@approved(), tokens, at, character, double)
      needs.push(double)
    }

    single = Need.single(class)
    proof a_character_needs_its_class(@approved(), tokens, character, single)
    needs.push(single)
  }

  needs
}

// Counts the entries that would be read to find the records that meet a need, without reading them.
// So it counts removed records, and counts a record once for each list that it's on.
fn NameIndex.cost(self, need: Need) -> i128 {
  match need {
    :single(class) => @entry_count(class.characters)
    :double(class, signs) => @entry_count(signs) + @doubles.count(class)
  }
}

fn NameIndex.entry_count(self, wanted: [Character]) -> i128 {
  equivalences.total_cost(wanted, character => @occurrences.count(character))
}

// Returns the records that have a double of this class, in no order and perhaps more than once.
fn NameIndex.containing_double(self, class: Class) -> List<RecordId> {
  proved require @equivalences.is_class(class)
  claim result.all(id => @names.has(id))
  claim every id: RecordId {
    if @name(id) is some(name) and has_double(characters_of(name), class) { result.has(id) }
  } by {
    if @name(id) is some(stored) {
      doubles.every_double_is_plain_or_mixed(characters_of(stored), class)
    }
  }

  // A removed record may still be listed.
  var ids = @doubles.records(class)
  ids.retain(id => @names.has(id))
  ids
}
