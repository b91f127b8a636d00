// The law about paging through an index that changes between pages.

part of proved

// One of a caller's lookups, with the index as it then was.
pub data Visit { index: NameIndex, page: Page }

// The place of the last match that the first `count` visits showed.
pub spec fn last_seen(visits: [Visit], count: Int) -> Place? {
  decreases count

  if not 0 < count <= visits.size { return none }
  if visits[count - 1].page.matches.last() is some(found) { return found.place() }
  last_seen(visits, count - 1)
}

pub spec fn Visit.shows(self, id: RecordId) -> Bool { @page.matches.any(found => found.id == id) }

// Each page is as `lookup` claims, for the place of the last match that was seen. Anything may
// change between pages, except that an id is never given to another name.
pub proof fn paging_shows_everyone_once(visits: [Visit], pattern: Str, id: RecordId, name: Str) {
  require every visit in visits { visit.index.name(id) is none or visit.index.name(id) == name }
  require every at, visit in visits {
    visit.index.is_page(visit.page, pattern, last_seen(visits, at))
  }

  claim visits.count(visit => visit.shows(id)) <= 1
  claim if visits.last() is some(last)
      and not last.page.has_more
      and visits.all(visit => visit.index.fits(visit.index.approved(), id, pattern)) {
    visits.any(visit => visit.shows(id))
  }

  is_exact = fitting.tokens_of(pattern) is some(tokens)
    and fitting.fits_name(Pairs.empty(), :as_written, tokens, name)
  place = Place { id, is_exact }
  always_fits = visits.all(visit => visit.index.fits(visit.index.approved(), id, pattern))

  prove every at in 0..visits.size { moves_on(visits, at, place, always_fits) } by {
    one_page_moves_on(visits, at, pattern, place, always_fits)
  }

  passes_once(visits, visits.size, place, always_fits)
}
