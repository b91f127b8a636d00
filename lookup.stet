// Looks up names by a pattern, a page at a time.

part of itaiji

pub type TrailingBackslash = patterns.TrailingBackslash

// The most matches that a page may have.
pub type Limit = Int where it >= 0

// A place in the order of a lookup's matches. No pair can change whether a match is exact, so a
// record keeps its place for as long as it fits.
pub data Place { id: RecordId, is_exact: Bool }

// The totals are for the whole index, and not just for what's on or after this page.
pub data Page { matches: List<Match>, exact_total: Size, variant_total: Size, has_more: Bool }

// Pass this to `lookup` for the next page. Unlike the match, it can be kept while the index
// changes.
pub fn Match.place(self) -> Place { Place { id: @id, is_exact: @is_exact } }

// Every place is after none, which stands for the start.
pub fn Place.is_after(self, other: Place?) -> Bool {
  earlier = other else return true
  if earlier.is_exact == @is_exact { earlier.id < @id } else { earlier.is_exact }
}

// False if a backslash has no character after it.
pub spec fn is_pattern(text: Str) -> Bool { fitting.tokens_of(text) is not none }

// True if there's such a record, and the pattern fits its name when these pairs are approved and a
// 々 may be read as a copy.
pub spec fn NameIndex.fits(self, approved: Pairs, id: RecordId, pattern: Str) -> Bool {
  opaque

  @name(id) is some(name)
    and fitting.tokens_of(pattern) is some(tokens)
    and fitting.fits_name(approved, :with_repeats, tokens, name)
}

// True if it fits with no pairs approved, and with every 々 as it's written.
pub spec fn NameIndex.fits_exactly(self, id: RecordId, pattern: Str) -> Bool {
  opaque

  @name(id) is some(name)
    and fitting.tokens_of(pattern) is some(tokens)
    and fitting.fits_name(Pairs.empty(), :as_written, tokens, name)
}

// True if a record that fits now belongs at this place.
pub spec fn NameIndex.has_match_at(self, place: Place, pattern: Str) -> Bool {
  @fits(@approved(), place.id, pattern) and place.is_exact == @fits_exactly(place.id, pattern)
}

// The ids of all the exact matches, or of all the variants.
pub spec fn NameIndex.matching(self, pattern: Str, is_exact: Bool) -> [RecordId] {
  opaque

  claim every id: RecordId {
    result.has(id) == @has_match_at(Place { id, is_exact }, pattern)
  }

  claim are_rising(result)

  names.ids_below(@ids_used()).filter(id => @has_match_at(Place { id, is_exact }, pattern))
}

pub spec fn Page.has(self, place: Place) -> Bool { @matches.any(found => found.place() == place) }

// The page has the matches that come next after this place, in order. One is only left out if it
// comes after the whole page, and more follow just if one does.
pub spec fn NameIndex.is_page(self, page: Page, pattern: Str, after: Place?) -> Bool {
  (every found in page.matches {
    @has_match_at(found.place(), pattern) and found.place().is_after(after)
  })
    and page.matches.strictly_sorted(is_listed_before)
    and page.has_more == (any place: Place { @leaves_out(page, place, pattern, after) })
    and every place: Place {
      if @leaves_out(page, place, pattern, after) {
        page.matches.all(found => place.is_after(found.place()))
      }
    }
}

pub spec fn NameIndex.leaves_out(
  self,
  page: Page,
  place: Place,
  pattern: Str,
  after: Place?,
) -> Bool {
  @has_match_at(place, pattern) and place.is_after(after) and not page.has(place)
}

// Finds the records whose whole name fits the pattern, apart from spaces and approved variants. `?`
// stands for one character and `*` for any run, and a backslash makes the next one ordinary. A 々
// also stands for the character that it repeats. A match is exact if it would fit without that, and
// with no pairs approved. Those come first, and each kind is in order of id.
//
// Each name that's tried can take time in its length times the pattern's, so limit both if they
// come from the public.
pub fn NameIndex.lookup(self, pattern: Str, limit: Limit, after: Place? = none) -> Page
    fails TrailingBackslash {
  from self
  claim succeeds == is_pattern(pattern)
  claim never panics
  claim if succeeds {
    result.exact_total == @matching(pattern, true).size
      and result.variant_total == @matching(pattern, false).size
  }

  claim if succeeds { @is_page(result, pattern, after) }
  claim if succeeds { result.matches.all(found => @name(found.id) == found.name) }
  claim if succeeds { result.matches.all_distinct(found => found.id) }
  claim if succeeds {
    if result.has_more { result.matches.size == limit } else { result.matches.size <= limit }
  }

  (exact_ids, variant_ids) = @exact_and_variant_ids(pattern)
  places = places_after(after, exact_ids, variant_ids)
  prove every place: Place {
    places.has(place) == (@has_match_at(place, pattern) and place.is_after(after))
  }

  prove every place in places { @names.has(place.id) }
  matches = places.first_items(limit).map(place => @match_at(place))
  prove every at, found in matches { found.place() == places[at] }
  page = Page {
    matches,
    exact_total: exact_ids.size,
    variant_total: variant_ids.size,
    has_more: places.size > limit,
  }

  prove if page.has_more { @leaves_out(page, places[limit], pattern, after) }
  page
}

fn NameIndex.match_at(self, place: Place) -> Match {
  Match { id: place.id, name: @filed_name(place.id), is_exact: place.is_exact }
}

fn places_after(after: Place?, exact_ids: [RecordId], variant_ids: [RecordId]) -> List<Place> {
  proved require are_rising(exact_ids) and are_rising(variant_ids)
  claim every place: Place {
    result.has(place)
      == (place.is_after(after)
        and (if place.is_exact { exact_ids } else { variant_ids }).has(place.id))
  }

  claim result.strictly_sorted((first, second) => second.is_after(first))

  var places = exact_ids.map(id => Place { id, is_exact: true })
    + variant_ids.map(id => Place { id, is_exact: false })

  prove places.strictly_sorted((first, second) => second.is_after(first))
  places.retain(place => place.is_after(after))
  places
}

fn NameIndex.exact_and_variant_ids(self, pattern: Str) -> (List<RecordId>, List<RecordId>)
    fails TrailingBackslash {
  claim succeeds == is_pattern(pattern)
  claim if succeeds {
    result.0 == @matching(pattern, true) and result.1 == @matching(pattern, false)
  }

  claim never panics

  tokens = patterns.parse(pattern)
  no_pairs = Equivalences.new()
  var with_pairs = Matcher.new(tokens, @equivalences, :with_repeats)
  var without_pairs = Matcher.new(tokens, no_pairs, :as_written)
  var exact_ids = List<RecordId>(), variant_ids = List<RecordId>()
  ids = @worth_trying(tokens)
  for at, id in ids {
    invariant every name: Text {
      with_pairs.accepts(name) == fitting.fits_name(@approved(), :with_repeats, tokens, name)
    }

    invariant every name: Text {
      without_pairs.accepts(name) == fitting.fits_name(Pairs.empty(), :as_written, tokens, name)
    }

    invariant exact_ids
      == ids[..at].filter(done => @has_match_at(Place { id: done, is_exact: true }, pattern))
    invariant variant_ids
      == ids[..at].filter(done => @has_match_at(Place { id: done, is_exact: false }, pattern))

    name = @filed_name(id)
    prove with_pairs.accepts(name) == @fits(@approved(), id, pattern)
    prove without_pairs.accepts(name) == @fits_exactly(id, pattern)
    if not with_pairs.fits(name) { continue }
    if without_pairs.fits(name) { exact_ids.push(id) } else { variant_ids.push(id) }
  }

  proof {
    all_ids = names.ids_below(@ids_used())
    chooses_the_same(ids, all_ids, id => @has_match_at(Place { id, is_exact: true }, pattern))
    chooses_the_same(ids, all_ids, id => @has_match_at(Place { id, is_exact: false }, pattern))
  }

  (exact_ids, variant_ids)
}
