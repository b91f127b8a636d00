// Looks up names by a pattern, a page at a time.

part of itaiji

pub type TrailingBackslash = patterns.TrailingBackslash

// The most matches that a page may have.
pub type Limit = Int where it >= 0

// A place in the order of a lookup's matches. No pair can change whether a match is exact, so a
// record keeps its place for as long as it fits.
pub data Place { id: RecordId, is_exact: Bool }

// The totals are for the whole index, and not just for what's on or after this page.
pub data Page { matches: List<Match>, exact_total: Size, variant_total: Size, has_more: Bool }

// Pass this to `lookup` for the next page. Unlike the match, it can be kept while the index
// changes.
pub fn Match.place(self) -> Place { Place { id: @id, is_exact: @is_exact } }

// Every place is after none, which stands for the start.
fn Place.is_after(self, other: Place?) -> Bool {
  earlier = other else return true
  if earlier.is_exact == @is_exact { earlier.id < @id } else { earlier.is_exact }
}

// Finds the records whose whole name fits the pattern, apart from spaces and approved variants. `?`
// stands for one character and `*` for any run, and a backslash makes the next one ordinary. A
// match is exact if it would fit with no pairs approved. Those come first, and each kind is in
// order of id.
pub fn NameIndex.lookup(self, pattern: Str, limit: Limit, after: Place? = none) -> Page
    fails TrailingBackslash {
  from self

  var places = @fitting(patterns.parse(pattern))
  exact_total = places.count(place => place.is_exact)
  variant_total = places.size - exact_total
  places.retain(place => place.is_after(after))
  matches = places.first_items(limit).map(place => @match_at(place))
  Page { matches, exact_total, variant_total, has_more: places.size > limit }
}

fn NameIndex.match_at(self, place: Place) -> Match {
  Match { id: place.id, name: @filed_name(place.id), is_exact: place.is_exact }
}

// Returns the place of every record that fits, in order.
fn NameIndex.fitting(self, tokens: [Token]) -> List<Place> {
  no_pairs = Equivalences.new()
  var with_pairs = Matcher.new(tokens, @equivalences), without_pairs = Matcher.new(tokens, no_pairs)
  var exact = List<Place>(), variants = List<Place>()
  for id in @worth_trying(tokens) {
    name = @filed_name(id)
    if not with_pairs.fits(name) { continue }
    if without_pairs.fits(name) {
      exact.push(Place { id, is_exact: true })
    } else {
      variants.push(Place { id, is_exact: false })
    }
  }

  exact + variants
}

// Returns some records in order, which include all that fit. A name has to have a form of each
// ordinary character that can't be skipped, so only the rarest one's records need to be tried.
fn NameIndex.worth_trying(self, tokens: [Token]) -> List<RecordId> {
  classes = @needed_classes(tokens)
  rarest = classes.min_by(class => equivalences.total_cost(class, form => @occurrences.count(form)))
    else return @names.ids()
  @containing_any(Set.of(rarest))
}

// Each class is walked only once, however often the pattern has its forms.
fn NameIndex.needed_classes(self, tokens: [Token]) -> List<List<Character>> {
  spaces = Spaces.of(@equivalences)
  var classes = List<List<Character>>(), seen = Set<Standard>()
  for token in tokens {
    :ordinary(character) = token else continue
    form = @equivalences.standard(character)
    if not spaces.has(form) and seen.add(form) { classes.push(@equivalences.class_of(character)) }
  }

  classes
}
