// Laws about whom a lookup never misses.

part of proved

// True if a lookup lists the record, on a page that has room for everyone.
pub fn is_looked_up(index: NameIndex, id: RecordId, pattern: Str) -> Bool {
  claim result == index.fits(index.approved(), id, pattern)

  page = index.lookup(pattern, limit: Int.max_value()) catch _ { return false }
  page.matches.any(found => found.id == id)
}

// Whoever a lookup finds before an approval, it still finds afterward.
pub fn approving_hides_nobody(
  take index: NameIndex,
  first: Str,
  second: Str,
  id: RecordId,
  pattern: Str,
) -> Bool {
  claim result

  if not is_looked_up(index, id, pattern) { return true }
  spec before = index.approved()
  _ = index.apply(:approve(first, second)) catch _ {}
  proof if index.name(id) is some(name) and fitting.tokens_of(pattern) is some(tokens) {
    fitting.more_links_fit_more(
      before,
      index.approved(),
      :with_repeats,
      tokens,
      fitting.letters_of(name),
    )
  }

  is_looked_up(index, id, pattern)
}

// A pattern with no wildcard or backslash finds everyone that the whole-name search finds.
pub proof fn finds_all_that_a_search_does(index: NameIndex, id: RecordId, query: Str) {
  require fitting.is_plain(characters_of(query))
  claim if index.search(query).any(found => found.id == id) { is_looked_up(index, id, query) }

  fitting.reads_a_plain_pattern(kept_characters(query), none)
  if index.name(id) is some(name) and index.is_match(id, query) {
    fitting.fits_an_equal_name(
      index.approved(),
      characters_of(query),
      characters_of(name),
      fitting.letters_of(query),
      fitting.letters_of(name),
    )
  }
}
