// Lemmas about going from one page of a lookup to the next.

part of proved

// The place that was last seen only moves forward. A record is only shown as that passes its own
// place, and always is then if it fits.
spec fn moves_on(visits: [Visit], at: Int, place: Place, does_fit: Bool) -> Bool {
  visit = visits.get(at) else return false
  was_ahead = place.is_after(last_seen(visits, at))
  is_ahead = place.is_after(last_seen(visits, at + 1))
  if visit.shows(place.id) { return was_ahead and not is_ahead }
  if was_ahead { not does_fit or (is_ahead and visit.page.has_more) } else { not is_ahead }
}

proof fn one_page_moves_on(visits: [Visit], at: Int, pattern: Str, place: Place, does_fit: Bool) {
  require 0 <= at < visits.size

  spec visit = visits[at]
  spec fits_now = visit.index.fits(visit.index.approved(), place.id, pattern)

  require visit.index.is_page(visit.page, pattern, last_seen(visits, at))
  require if does_fit or fits_now { visit.index.has_match_at(place, pattern) }

  claim moves_on(visits, at, place, does_fit)
}

proof fn passes_once(visits: [Visit], count: Int, place: Place, does_fit: Bool) {
  require 0 <= count <= visits.size
  require every at in 0..visits.size { moves_on(visits, at, place, does_fit) }
  decreases count

  spec times = visits[..count].count(visit => visit.shows(place.id))

  claim if place.is_after(last_seen(visits, count)) {
    times == 0
  } else {
    Int(does_fit) <= times <= 1
  }

  if count > 0 { passes_once(visits, count - 1, place, does_fit) }
}
