// Rules that take more than one call's claims to state.

part src/lemmas/paging, src/lemmas/repeats

import ./itaiji {
  Change, Character, Match, NameIndex, Page, Pairs, Place, RecordId, is_listed_before,
}
import ./src/characters { characters_of }
import ./src/fitting { kept_characters }
import ./src/letters { Letter, Reading }
import ./src/pairs
import ./src/patterns { Token }

// Whatever changes an index has been through, its searches give the same results as any other index
// with the same pairs and names, such as a freshly built one. A fresh index has no gaps where
// records were removed, so `ids` gives each of its records' ids in the first.
pub proof fn agrees_with_a_fresh_index(
  index: NameIndex,
  fresh: NameIndex,
  ids: [RecordId],
  query: Str,
) {
  require index.approved().is_same_as(fresh.approved())
  require ids.strictly_sorted((first, second) => first < second)
  require every id: RecordId { ids.has(id) == (index.name(id) is not none) }
  require ids.size <= 0xffff_ffff
  require every id: RecordId {
    fresh.name(id) == if Int(id) < ids.size { index.name(ids[Int(id)]) } else { none }
  }

  claim index.search(query) == fresh.search(query).map(found => renumbered(found, ids))

  prove every id: RecordId {
    fresh.is_match(id, query) == (Int(id) < ids.size and index.is_match(ids[Int(id)], query))
  } by {
    if fresh.name(id) is some(name) {
      pairs.same_pairs_equate_the_same(index.approved(), fresh.approved(), name, query)
    }
  }

  (matches, others) = (index.search(query), fresh.search(query))
  expected = others.map(found => renumbered(found, ids))

  prove every found in matches { expected.has(found) } by {
    prove index.is_match(found.id, query) and ids.has(found.id)
    if ids.find(found.id) is some(at) { prove fresh.is_match(RecordId(at), query) }
  }

  same_members_sorted(matches, expected, is_listed_before)
}

spec fn renumbered(found: Match, ids: [RecordId]) -> Match {
  Match { ..found, id: ids.get(Int(found.id)) else found.id }
}

// A preview is refused just when the change is, and otherwise has the effect that the change has.
pub fn preview_foretells_the_effect(take index: NameIndex, change: Change) -> Bool {
  claim result

  foretold = some(index.preview(change).effect) catch _ { none }
  effect = some(index.apply(change)) catch _ { none }
  effect == foretold
}

// Whatever the clerks approve or withdraw, a search for my own spelling finds me.
pub proof fn nobody_is_lost(index: NameIndex, id: RecordId, name: Str) {
  require index.name(id) == name
  claim index.search(name).any(found => found.id == id and found.is_exact)

  prove every character: Character { index.approved().links(character, character) }
}

// With no pairs approved, as when they've all been withdrawn, only the very same text matches.
pub proof fn nothing_is_equal_without_approval(index: NameIndex, query: Str) {
  require index.approved().is_same_as(Pairs.empty())
  claim every found in index.search(query) { found.name == query }

  prove every a: Character {
    every b: Character {
      if index.approved().links(a, b) { a == b }
    }
  }

  prove every found in index.search(query) { found.name == query } by {
    prove index.is_match(found.id, query)
    characters.characters_tell_texts_apart(found.name, query)
  }
}

// True if the text is one kana, by itself or with one voicing mark. These code points come from
// Unicode's charts, and not from the code's own list of marks.
pub spec fn is_one_kana(text: Str) -> Bool {
  points = utf8_chars(text.bytes)
  (points.size == 1 or (points.size == 2 and is_voicing_mark(points[1]))) and is_kana(points[0])
}

spec fn is_kana(point: Int) -> Bool {
  is_hiragana = point is 0x3041..=0x3096 | 0x309d..=0x309f
  is_katakana = point is 0x30a1..=0x30ff | 0x31f0..=0x31ff
  is_half_width = point is 0xff66..=0xff9d
  is_historic = point is 0x1aff0..=0x1b16f
  is_hiragana or is_katakana or is_half_width or is_historic
}

spec fn is_voicing_mark(point: Int) -> Bool {
  is_combining = point is 0x3099 | 0x309a
  is_spacing = point is 0x309b | 0x309c
  is_half_width = point is 0xff9e | 0xff9f
  is_combining or is_spacing or is_half_width
}

// Any two kana can be approved as variants, whichever kind of voicing mark each has, if any.
pub proof fn any_two_kana_can_be_approved(index: NameIndex, first: Str, second: Str) {
  require is_one_kana(first), is_one_kana(second), first != second
  claim Change.approve(first, second).is_valid(index.approved())

  // Each side is one character, and the two differ because their texts do.
  characters.makes_one_character(first)
  characters.makes_one_character(second)
  characters.characters_tell_texts_apart(first, second)
}

// True if the text begins with a voicing mark or a variation selector.
pub spec fn has_leading_mark(text: Str) -> Bool {
  first = utf8_chars(text.bytes).first() else return false
  is_voicing_mark(first) or first is 0xfe00..=0xfe0f | 0xe0100..=0xe01ef
}

// No change is accepted if either of the texts that the clerk gave begins with a mark.
pub proof fn no_side_may_begin_with_a_mark(index: NameIndex, first: Str, second: Str) {
  require has_leading_mark(first) or has_leading_mark(second)
  claim not Change.approve(first, second).is_valid(index.approved())
  claim not Change.withdraw(first, second).is_valid(index.approved())

  // On either side, the text's leading mark is also its character's.
  characters.begins_with_its_first_code_point(first)
  characters.begins_with_its_first_code_point(second)
}

// True if a lookup lists the record, on a page that has room for everyone.
pub fn is_looked_up(index: NameIndex, id: RecordId, pattern: Str) -> Bool {
  claim result == index.fits(index.approved(), id, pattern)

  page = index.lookup(pattern, limit: Int.max_value()) catch _ { return false }
  page.matches.any(found => found.id == id)
}

pub fn approving_hides_nobody(
  take index: NameIndex,
  first: Str,
  second: Str,
  id: RecordId,
  pattern: Str,
) -> Bool {
  claim result

  if not is_looked_up(index, id, pattern) { return true }
  spec before = index.approved()
  _ = index.apply(:approve(first, second)) catch _ {}
  proof if index.name(id) is some(name) and fitting.tokens_of(pattern) is some(tokens) {
    fitting.more_links_fit_more(
      before,
      index.approved(),
      :with_repeats,
      tokens,
      fitting.letters_of(name),
    )
  }

  is_looked_up(index, id, pattern)
}

// A pattern with no wildcard or backslash finds everyone that the whole-name search finds.
pub proof fn finds_all_that_a_search_does(index: NameIndex, id: RecordId, query: Str) {
  require fitting.is_plain(characters_of(query))
  claim if index.search(query).any(found => found.id == id) { is_looked_up(index, id, query) }

  fitting.reads_a_plain_pattern(kept_characters(query), none)
  if index.name(id) is some(name) and index.is_match(id, query) {
    fitting.fits_an_equal_name(
      index.approved(),
      characters_of(query),
      characters_of(name),
      fitting.letters_of(query),
      fitting.letters_of(name),
    )
  }
}

// Says what an exact match is, with no mention of 々 or of pairs. Neither text has any spaces.
pub spec fn is_spelled_by(name: [Character], pattern: [Character]) -> Bool {
  decreases name.size + pattern.size

  first = pattern.first() else return name.is_empty()
  if fitting.is_asterisk(first) {
    return is_spelled_by(name, pattern[1..])
      or (name.size > 0 and is_spelled_by(name[1..], pattern))
  }

  next = name.first() else return false
  if fitting.is_backslash(first) {
    return pattern.get(1) == next and is_spelled_by(name[1..], pattern[2..])
  }

  (fitting.is_question_mark(first) or first == next) and is_spelled_by(name[1..], pattern[1..])
}

// Reading 々 as a copy neither makes an exact match nor loses one, whatever pairs are approved.
pub proof fn exact_matches_go_by_spelling(index: NameIndex, id: RecordId, name: Str, pattern: Str) {
  require index.name(id) == name
  claim index.has_match_at(Place { id, is_exact: true }, pattern)
    == is_spelled_by(kept_characters(name), kept_characters(pattern))

  prove every a: Character {
    every b: Character { Pairs.empty().links(a, b) == (a == b) }
  } by {
    pairs.links_itself(Pairs.empty(), a)
  }

  fits_as_written_by_spelling(kept_characters(name), kept_characters(pattern), none, none)
  if fitting.tokens_of(pattern) is some(tokens) {
    fitting.more_links_fit_more(
      Pairs.empty(),
      index.approved(),
      :as_written,
      tokens,
      fitting.letters_of(name),
    )
  }
}

// True if `short` is `long`, with 々 in place of any of the characters that follow their own
// double.
pub spec fn abbreviates(short: [Character], long: [Character]) -> Bool {
  short.size == long.size and every at in 0..long.size {
    short[at] == long[at]
      or (fitting.is_repeat_sign(short[at]) and at > 0 and long[at] == long[at - 1])
  }
}

pub spec fn only_ordinary_ones_differ(short: [Character], long: [Character]) -> Bool {
  every at, next in long {
    short.get(at) == next
      or not (fitting.is_backslash(next)
        or fitting.is_question_mark(next)
        or fitting.is_asterisk(next))
  }
}

// If a pattern fits a name when both write their doubled characters twice, it finds the record
// whichever of them either writes with 々. In the pattern, those have to be ordinary characters.
pub proof fn either_spelling_finds_both(
  index: NameIndex,
  id: RecordId,
  name: Str,
  pattern: Str,
  long_name: Str,
  long_pattern: Str,
) {
  spec (typed, typed_out) = (kept_characters(pattern), kept_characters(long_pattern))

  require index.name(id) == name, abbreviates(kept_characters(name), kept_characters(long_name))
  require abbreviates(typed, typed_out), only_ordinary_ones_differ(typed, typed_out)
  require fitting.tokens_of(long_pattern) is some(tokens)
    and fitting.fits_name(index.approved(), :as_written, tokens, long_name)

  claim is_looked_up(index, id, pattern)

  short_letters_cover(kept_characters(name), kept_characters(long_name), none)
  short_tokens_cover(typed, typed_out, none)
  if fitting.tokens_of(pattern) is some(short) and fitting.tokens_of(long_pattern) is some(long) {
    covers_fit_too(
      index.approved(),
      short,
      long,
      fitting.letters_of(name),
      fitting.letters_of(long_name),
    )
  }
}

// Nothing but a bare 々 repeats, so without one, a pattern fits just the names that it does as
// written.
pub proof fn no_other_sign_repeats(index: NameIndex, id: RecordId, name: Str, pattern: Str) {
  require index.name(id) == name,
    has_no_repeat_sign(characters_of(name)),
    has_no_repeat_sign(characters_of(pattern))
  claim is_looked_up(index, id, pattern)
    == (fitting.tokens_of(pattern) is some(tokens)
      and fitting.fits_name(index.approved(), :as_written, tokens, name))

  letters_copy_nothing(kept_characters(name), none)
  tokens_copy_nothing(kept_characters(pattern), none)
  if fitting.tokens_of(pattern) is some(tokens) {
    readings_agree(index.approved(), tokens, fitting.letters_of(name))
  }
}

pub spec fn has_no_repeat_sign(text: [Character]) -> Bool {
  every next in text { not fitting.is_repeat_sign(next) }
}

// One of a caller's lookups, with the index as it then was.
pub data Visit { index: NameIndex, page: Page }

// The place of the last match that the first `count` visits showed.
pub spec fn last_seen(visits: [Visit], count: Int) -> Place? {
  decreases count

  if not 0 < count <= visits.size { return none }
  if visits[count - 1].page.matches.last() is some(found) { return found.place() }
  last_seen(visits, count - 1)
}

pub spec fn Visit.shows(self, id: RecordId) -> Bool { @page.matches.any(found => found.id == id) }

// Each page is as `lookup` claims, for the place of the last match that was seen. Anything may
// change between pages, except that an id is never given to another name.
pub proof fn paging_shows_everyone_once(visits: [Visit], pattern: Str, id: RecordId, name: Str) {
  require every visit in visits { visit.index.name(id) is none or visit.index.name(id) == name }
  require every at, visit in visits {
    visit.index.is_page(visit.page, pattern, last_seen(visits, at))
  }

  claim visits.count(visit => visit.shows(id)) <= 1
  claim if visits.last() is some(last)
      and not last.page.has_more
      and visits.all(visit => visit.index.fits(visit.index.approved(), id, pattern)) {
    visits.any(visit => visit.shows(id))
  }

  is_exact = fitting.tokens_of(pattern) is some(tokens)
    and fitting.fits_name(Pairs.empty(), :as_written, tokens, name)
  place = Place { id, is_exact }
  always_fits = visits.all(visit => visit.index.fits(visit.index.approved(), id, pattern))

  prove every at in 0..visits.size { moves_on(visits, at, place, always_fits) } by {
    one_page_moves_on(visits, at, pattern, place, always_fits)
  }

  passes_once(visits, visits.size, place, always_fits)
}
