// A name index that treats approved character variants, such as 高 and 髙, as equal.

pub module

must only panic explicitly
must terminate

part lookup, preview, src/needs, src/overlaps, src/view
part src/lemmas/needs, src/lemmas/lookup, src/lemmas/preview

import ./src/characters { characters, characters_of }
import ./src/counts
import ./src/doubles { Doubles, has_double, has_mixed_double }
import ./src/equivalences { Class, Equivalences, Plan, Regrouping, Standard }
import ./src/fitting
import ./src/hash_table { HashTable, Hashed }
import ./src/letters { Letter, repeat_sign }
import ./src/matcher { Matcher, Spaces }
import ./src/names { Names, are_rising }
import ./src/occurrences { Occurrences }
import ./src/pairs
import ./src/patterns { Token }
import ./src/standardized { Hasher }

pub type RecordId = names.RecordId
pub type Full = names.Full
pub type Change = equivalences.Change
pub type Refusal = equivalences.Refusal

// The claims describe the approved pairs by these. No call takes or returns one.
pub type Character = characters.Character
pub type Pairs = pairs.Pairs

// `rehashed` counts the records that a change moves. `still_equal` means that its two characters
// are equal both before and after it, as when other pairs still link a pair that's withdrawn.
pub type Effect = rehashed(Size) | still_equal

// A record that a search or a lookup found. The name is borrowed from the index.
pub data Match { id: RecordId, name: Str, is_exact: Bool }

pub type NameIndex {
  seed: u64,
  names: Names,
  equivalences: Equivalences,
  table: HashTable,
  occurrences: Occurrences,
  doubles: Doubles,
}
  // The table has each record under the hash of its name by the current equivalences, and no
  // others.
  claim every id: RecordId { @table.hashes.has(id) == @names.has(id) }
  claim every id: RecordId {
    if @names.get(id) is some(name) {
      @table.hashes.get(id) == standardized.hash_of(@equivalences.forms(name), @seed)
    }
  }
  // Each record is listed under the characters of its name, and no others.
  claim every id: RecordId {
    every character: Character {
      is_listed = @occurrences.listed(character).has(id)
      match @names.get(id) {
        some(name) => is_listed == characters_of(name).has(character)
        none => not is_listed or Int(id) < @names.ids_used()
      }
    }
  }
  // The same goes for its doubles, by the current equivalences.
  claim @doubles.has_right_plain(@names)
  claim @doubles.has_right_mixed(@names, @equivalences)

// The seed never changes a result. If the public can choose the names, pass a random one, so that
// nobody can work out beforehand which names would collide and slow the index down.
pub fn NameIndex.new(seed: u64) -> NameIndex {
  claim result.ids_used() == 0 and identical(result.approved(), Pairs.empty())
  claim result.size() == 0 and every id: RecordId { result.name(id) is none }

  NameIndex {
    seed,
    names: Names.new(),
    equivalences: Equivalences.new(),
    table: HashTable.new(),
    occurrences: Occurrences.new(),
    doubles: Doubles.new(),
  }
}

// Returns the number of records.
pub fn NameIndex.size(self) -> Size { @names.size }

// Counts the ids that have been given out, including those of removed records.
pub spec fn NameIndex.ids_used(self) -> Int { @names.ids_used() }

// The pairs that are approved now.
pub spec fn NameIndex.approved(self) -> Pairs { @equivalences.approved }

// True if there's such a record, and its name differs from the query only by approved variants.
pub spec fn NameIndex.is_match(self, id: RecordId, query: Str) -> Bool {
  @name(id) is some(name) and @approved().equates(name, query)
}

// Returns a record's name exactly as it was added, or none if there's no such record.
pub fn NameIndex.name(self, id: RecordId) -> Str? { @names.get(id) }

// Adds a new record, even if another has the same name.
pub fn NameIndex.add(edit self, name: Str) -> RecordId fails Full {
  claim fails == ((old self).ids_used() >= 0xffff_ffff)
  claim if fails { identical(self, old self) }
  claim if succeeds {
    Int(result) == (old self).ids_used() and @ids_used() == Int(result) + 1
  }

  claim if succeeds { (old self).name(result) is none and @name(result) == name }
  claim if succeeds {
    every other: RecordId { other == result or @name(other) == (old self).name(other) }
  }

  claim if succeeds { @size() == (old self).size() + 1 }
  claim identical(@approved(), (old self).approved())

  // The exception is for a count of records, which would have to pass 2^56.
  claim never panics except [counts.one_more]

  id = @names.add(name)
  hash = @doubles.list_mixed_and_hash(id, name, @equivalences, @seed)
  @table.insert(id, hash)
  @doubles.list_plain_and_occurrences(id, name, edit @occurrences)
  id
}

// Removes one record, or returns false if there's no such record. Its id is never used again, and
// its memory isn't freed until the index is.
pub fn NameIndex.remove(edit self, id: RecordId) -> Bool {
  claim result == ((old self).name(id) is not none)
  claim @name(id) is none and @ids_used() == (old self).ids_used()
  claim every other: RecordId { other == id or @name(other) == (old self).name(other) }
  claim @size() == (old self).size() - Int(result)
  claim identical(@approved(), (old self).approved())
  claim never panics

  if not @names.remove(id) { return false }
  @table.remove(id)
  true
}

// Finds the records whose whole name equals the query, apart from approved variants. Exact
// spellings come first, and each kind is in the order that it was added.
pub fn NameIndex.search(self, query: Str) -> List<Match> {
  from self
  claim every id: RecordId { result.any(found => found.id == id) == @is_match(id, query) }
  claim result.all_distinct(found => found.id)
  claim every found in result { @name(found.id) == found.name }
  claim every found in result { found.is_exact == (found.name == query) }
  claim every at in 1..result.size { result[at - 1].is_exact or not result[at].is_exact }
  claim result.strictly_sorted(is_listed_before)
  claim never panics

  // Every match has the query's standard forms, and so is filed under the query's hash.
  prove every id: RecordId {
    if @name(id) is some(name) {
      @is_match(id, query) == (@equivalences.forms(name) == @equivalences.forms(query))
    }
  } by {
    if @name(id) is some(stored) {
      // Names have the same standard forms just when the pairs make them equal.
      equivalences.forms_tell_names_apart(@equivalences, stored, query)
    }
  }

  var matches = List<Match>()
  for id in @table.records(@hash(query)) {
    invariant every other: RecordId {
      matches.any(found => found.id == other)
        == (@is_match(other, query) and not _rest.remaining().has(other))
    }

    invariant matches.all_distinct(found => found.id)
    decreases _rest.remaining().size

    name = @filed_name(id)
    is_exact = name == query
    if is_exact
        or standardized.are_equal(name, query, character => @equivalences.standard(character)) {
      matches.push(Match { id, name, is_exact })
    }
  }

  matches.sort_by_int(rank)
  matches
}

pub spec fn is_listed_before(first: Match, second: Match) -> Bool {
  if first.is_exact == second.is_exact { first.id < second.id } else { first.is_exact }
}

// An id has 32 bits, so every exact spelling ranks before every variant.
fn rank(found: Match) -> Int {
  Int(found.id) + if found.is_exact { 0 } else { 1 << 32 }
}

// Returns each approved pair once, in order of code points.
pub fn NameIndex.approved_pairs(self) -> List<(Text, Text)> { @equivalences.pairs() }

// Approves or withdraws a pair of variants, and rehashes only the records that it affects.
pub fn NameIndex.apply(edit self, change: Change) -> Effect fails Refusal {
  claim succeeds == change.is_valid((old self).approved())
  claim if succeeds {
    identical(@approved(), change.applied_to((old self).approved()))
  }

  claim if fails { identical(self, old self) }
  claim every id: RecordId { @name(id) == (old self).name(id) }
  claim @ids_used() == (old self).ids_used() and @size() == (old self).size()
  claim if succeeds {
    (result is :still_equal) == change.is_redundant((old self).approved())
  }

  claim if succeeds { result == (old self).effect_of(change) }

  // The exception is for a count of withdrawals, which would have to pass 2^56.
  claim never panics except [counts.one_more]

  // It only touches the records that the change affects, and it reports all the work that it does.
  claim before HashTable.remove(_, id) { (old self).is_moved(id, change) }
  claim before HashTable.insert(_, id, _) { (old self).is_moved(id, change) }
  claim if succeeds {
    count = if result is :rehashed(moved) { moved } else { 0 }
    Names.get.calls.size == count
      and Hasher.finish.calls.size == count
      and HashTable.insert.calls.size == count
  }

  // Whatever the plan says, a name that has no form of either character never moves.
  claim before HashTable.remove(_, id) {
    change.pair() is some((first, second))
      and ((old self).has_form_of(id, first) or (old self).has_form_of(id, second))
  }

  plan = @plan(change)
  regrouping = plan.regrouping else {
    @equivalences.apply(plan)
    return :still_equal
  }

  // The plan finds the regrouped characters without this pair, and they're still linked with it.
  proof pairs.more_pairs_link_more(@approved().setting(plan.first, plan.second, false), @approved())
  affected = @affected_by(regrouping)

  // The equivalences change first, since the new hashes and doubles come from them. The old doubles
  // go before the new ones are listed, or a record would lose one that it has both before and
  // after.
  @equivalences.apply(plan)
  @doubles.unlist_mixed(regrouping, @occurrences)
  rehashed = rehash_and_relist(affected, @names, @equivalences, @seed, edit @doubles)
  @table.move_all(rehashed)

  // Every other record keeps its standard forms, so it's still under the right hash.
  prove every id: RecordId {
    if @names.get(id) is some(name) and not affected.has(id) {
      @equivalences.forms(name) == (old @equivalences).forms(name)
    }
  }

  // Each double that the change could make or break has been listed or unlisted.
  prove every id: RecordId {
    every standard: Standard {
      if @names.get(id) is some(name) {
        @doubles.lists_mixed(standard, id)
          == has_mixed_double(characters_of(name), standard, @equivalences)
      }
    }
  } by {
    if @names.get(id) is some(stored) {
      doubles.a_change_keeps_other_doubles(
        characters_of(stored),
        standard,
        old @equivalences,
        @equivalences,
        plan,
      )
    }
  }

  :rehashed(affected.size)
}

// Returns each record's new hash, and lists it under the mixed doubles that it now has. This takes
// the index's parts, since it's called while the table is out of date.
fn rehash_and_relist(
  ids: [RecordId],
  stored: Names,
  variants: Equivalences,
  seed: u64,
  edit listed: Doubles,
) -> List<Hashed> {
  claim result.size == ids.size
  claim every at, id in ids {
    result[at].id == id
      and stored.get(id) is some(name)
      and result[at].hash == standardized.hash_of(variants.forms(name), seed)
  }

  claim every standard: Standard {
    every id: RecordId {
      listed.lists_mixed(standard, id)
        == ((old listed).lists_mixed(standard, id)
          or (ids.has(id)
            and stored.get(id) is some(name)
            and has_mixed_double(characters_of(name), standard, variants)))
    }
  }

  var hashed = List<Hashed>()
  hashed.reserve(ids.size)
  for at, id in ids {
    invariant hashed.size == at
    invariant every done, record in hashed {
      record.id == ids[done]
        and stored.get(record.id) is some(name)
        and record.hash == standardized.hash_of(variants.forms(name), seed)
    }

    invariant every standard: Standard {
      every done: RecordId {
        listed.lists_mixed(standard, done)
          == ((old listed).lists_mixed(standard, done)
            or (ids[..at].has(done)
              and stored.get(done) is some(name)
              and has_mixed_double(characters_of(name), standard, variants)))
      }
    }

    name = stored.get(id) else panic("every affected record has a name")
    hash = listed.list_mixed_and_hash(id, name, variants, seed)
    hashed.push(Hashed { id, hash })
  }

  hashed
}

fn NameIndex.plan(self, change: Change) -> Plan fails Refusal {
  @equivalences.plan(change, character => @occurrences.count(character))
}

// What both `apply` and `preview` report.
spec fn NameIndex.effect_of(self, change: Change) -> Effect fails Refusal {
  regrouping = @plan(change).regrouping else return :still_equal
  :rehashed(@affected_by(regrouping).size)
}

spec fn NameIndex.has_form_of(self, id: RecordId, character: Character) -> Bool {
  @name(id) is some(name) and characters_of(name).any(form => @approved().links(character, form))
}

spec fn NameIndex.is_moved(self, id: RecordId, change: Change) -> Bool {
  plan = @plan(change) catch _ { return false }
  plan.regrouping is some(regrouping) and @is_affected(id, regrouping)
}

spec fn NameIndex.is_affected(self, id: RecordId, regrouping: Regrouping) -> Bool {
  @names.get(id) is some(name)
    and characters_of(name).any(character => regrouping.characters.has(character))
}

// Returns the records that contain any of the regrouped characters, once each and in order.
fn NameIndex.affected_by(self, regrouping: Regrouping) -> List<RecordId> {
  claim every id: RecordId { result.has(id) == @is_affected(id, regrouping) }
  claim are_rising(result)

  @containing_any(regrouping.characters)
}

// Returns the records that contain any of these characters, once each and in order.
fn NameIndex.containing_any(self, wanted: Set<Character>) -> List<RecordId> {
  claim every id: RecordId {
    result.has(id)
      == (@names.get(id) is some(name)
        and characters_of(name).any(character => wanted.has(character)))
  }

  claim are_rising(result)

  // A removed record stays listed under its characters.
  var ids = @occurrences.under_any(wanted)
  ids.retain(id => @names.has(id))
  in_order(ids)
}

// Sorts the ids, and drops any repeats.
fn in_order(take ids: List<RecordId>) -> List<RecordId> {
  claim every id: RecordId { result.has(id) == ids.has(id) }
  claim are_rising(result)

  ids.sort_by_int(id => Int(id))
  ids.dedup()
  ids
}

fn NameIndex.hash(self, name: Str) -> u32 {
  claim result == standardized.hash_of(@equivalences.forms(name), @seed)

  standardized.hash(name, @seed, character => @equivalences.standard(character))
}

fn NameIndex.filed_name(self, id: RecordId) -> Str {
  @names.get(id) else panic("every record in the hash table has a name")
}
