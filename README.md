# itaiji
A name index that treats approved character variants (*itaiji*, 異体字) as equal, so that a search for 高橋 can also find 髙橋. Clerks approve and withdraw pairs of characters, and can preview which names a pair would make indistinguishable. A change rehashes only the records that it affects. A name can also be looked up from part of it, a page at a time.

Add the package to your program with `stet add PATH/TO/THIS/FOLDER town/itaiji`.

```stet
import town/itaiji { NameIndex }

fn main() {
  // A random seed makes it hard to submit names whose hashes collide. It changes no result.
  var index = NameIndex.new(seed: u64(Random.below(Int.max_value())))
  for name in ["髙橋花子", "高橋花子"] { _ = index.add(name) }

  for overlap in index.preview(:approve("高", "髙")).overlaps {
    Console.print(overlap.groups.map(group => group[0].name).join(" would match "))
  }

  _ = index.apply(:approve("高", "髙"))
  for found in index.search("高橋花子") {
    Console.print("#{found.id} {found.name}, exact: {found.is_exact}")
  }
}
```
```text
髙橋花子 would match 高橋花子
#1 高橋花子, exact: true
#0 髙橋花子, exact: false
```
demo/main.stet goes on to withdraw the pair. Run it with `stet build demo/main.stet -o tmp/demo && tmp/demo`.

| Call | What it does |
|-|-|
| `NameIndex.new(seed: …)` | Makes an empty index. The seed is required, and any number will do, but pass a random one if the public can choose the names. |
| `add(name)` | Adds a record and returns its id. Ids count up from 0, so they can index a list of your own. Limit the length of a name that comes from the public, since a long one can slow lookups. |
| `remove(id)` | Removes a record, or returns false if there's none. |
| `name(id)`, `size()` | Return a record's original spelling, and the number of records. |
| `search(query)` | Finds whole names: exact spellings and then variants, each in the order that they were added. The matches borrow from the index, so keep just their ids if you're going to change it. |
| `lookup(pattern, limit, after: …)` | Finds names by a pattern, and returns one page of matches, which borrow from the index too. See below, and limit the length of a pattern that comes from the public. |
| `apply(change)` | Makes an `:approve(a, b)` or a `:withdraw(a, b)`. It returns `:rehashed(count)`, or `:still_equal` if the two characters are equal both before and after. |
| `preview(change)` | Says what `apply` would return, and lists the groups of records that whole-name searches would join or set apart. See the warnings below. |
| `approved_pairs()` | Lists the pairs that are approved. |

**A preview holds only for the index as it then is.** With 斉藤 and 齋藤 in the index, neither 斉 = 斎 nor 齋 = 斎 shows an overlap, yet approving both joins them. So preview each change just before you apply it, with nothing changed in between.

**A preview speaks only of whole-name searches, and not of lookups.** With 高橋　花子 and 髙橋花子 in the index, 高 = 髙 shows no overlap, yet a lookup for `高橋花子` then finds both. Nor does a preview warn you when a pair links a character to a space, directly or through other pairs, though every lookup may then skip that character.

Pairs chain, so approving 斉 = 斎 and 斎 = 齋 makes all three equal. A kanji with a variation selector counts as one character, and so does a kana with a voicing mark, whether that's combining (U+3099), spacing (タ゛) or half-width (ﾀﾞ). Nothing is normalized, so no two characters are equal until that's approved.

A character has at most one such mark, and any other combining mark is a separate character. So Ō can't be approved as a variant of O with a combining macron.

`apply` and `preview` refuse a side that begins with a selector or a voicing mark, with `:begins_with_mark(text)`. Give the whole characters instead, such as ｶﾞ = ガ. Names and queries may hold stray marks, and are never refused for them.

The index lives in memory, so keep the names and pairs in your own storage. It gives out at most 4,294,967,295 ids, and a removed record's memory isn't freed until you build a new index. A new index numbers its records from 0 again, so if any were removed, an id that you saved may then be someone else's.

## Looking up part of a name
```stet
import town/itaiji { NameIndex, Place }

fn main() {
  var index = NameIndex.new(seed: u64(Random.below(Int.max_value())))
  for name in ["髙橋 花子", "高橋花子", "大高 花", "高橋 太郎"] { _ = index.add(name) }
  _ = index.apply(:approve("高", "髙"))

  var after: Place? = none
  loop {
    page = index.lookup("高橋*", limit: 2, after: after)
    Console.print("Of {page.exact_total} exact and {page.variant_total} variant:")
    for found in page.matches {
      Console.print("  #{found.id} {found.name}, exact: {found.is_exact}")
      after = found.place()
    }

    if not page.has_more { break }
  }
}
```
```text
Of 2 exact and 1 variant:
  #1 高橋花子, exact: true
  #3 高橋 太郎, exact: true
Of 2 exact and 1 variant:
  #0 髙橋 花子, exact: false
```
Spaces (U+0020 and U+3000) are dropped from the pattern and the name. What's left of the pattern has to fit all that's left of the name.

| In a pattern | What it fits |
|-|-|
| `?` or `？` | Exactly one character, with its mark if it has one. |
| `*` or `＊` | Any run of characters, including none. |
| `\` and a character | That character as an ordinary one, so `\?` finds a question mark. If none follows, the lookup fails with `TrailingBackslash`. Nothing else is refused. |
| 々 after an ordinary character | Whatever that character fits, or a written 々. See below. |
| Any other character, including a space, wildcard or backslash with a mark | Itself, or any that approved pairs link to it. |

An ordinary character that pairs link to either space may be skipped or counted, in the pattern or the name. So once ・ is approved as a variant of a space, `アンリー` finds アン・リー.

A match is exact if it would fit with no pairs approved, and without reading any 々 as a copy. Exact matches come first and then variants, each in order of id. `limit` is the most matches that you want, from 0 up, and the totals are always for the whole index. For the next page, pass the last match's `place()`, or build a `Place { id, is_exact }` from any id. The index may change between pages.

Trying a pattern on a name takes time in their lengths multiplied, at most. It stops when the name runs out, so a very long pattern is only slow on long names, or if it's full of characters that may be skipped.

**If you take patterns or names from the public, limit the length of both.** The package sets no limit, and one long pattern can tie up the index. Choose your limits by these times, which are on one core.

| Names | Pattern | Time |
|-|-|-|
| A million of 4 characters, with ・ approved as a variant of a space | 30 of ・ | 0.3 s |
| The same | 100 of ・ | 0.8 s |
| The same | 10,000 of ・ | 85 s |
| A million of 30 characters, with that pair | 30 of ・ | 1.6 s |
| One of 1,000 山, with no pairs | `*`, 1,000 of 山 and `*` | 2.4 ms |
| One of 100,000 山, with no pairs | `*`, 100,000 of 山 and `*` | 25 s |

### The repeat sign 々
Once spaces are dropped, a lookup reads 々 (U+3005) as another copy of the character before it, mark and all. Each 々 of a run is one more copy, so 佐々々 is 佐佐佐. The copy fits whatever that character fits, so approving 寿 = 壽 lets `寿々子` find 壽壽子. A match that needs this reading is a variant, so that a clerk can see that the spelling differs.

| Pattern | 佐々木 | 佐佐木 |
|-|-|-|
| `佐々木` | exact | variant |
| `佐佐木` or `?佐木` | variant | exact |
| `*々*`, `?々木` or `佐\々木` | exact | not found |

A 々 that comes first repeats nothing. In a pattern, nor does one that follows a wildcard or is made ordinary by a backslash. A 々 with a mark is an ordinary character, and no other sign, such as 〻 or ゝ, repeats anything.

A 々 that repeats also still counts as a written 々, in a name or a pattern, so pairs that name 々 apply to it. They never change what it repeats. With 々 = 〻 approved, `佐々木` finds 佐〻木, as a search does. If you approved pairs such as 々 = 佐 to stand in for this reading, withdraw them.

Searches, changes and previews never read 々 as a copy, so they tell 佐々木 from 佐佐木.

## How it works
Names are stored as written, in one buffer. A flat hash table files each record under the hash of its standardized characters, and a second flat table lists the records that contain each original character. When a change joins or parts two classes of characters, only the records of the less used class move. Such a change also walks the pairs of both classes, so building one class of thousands of forms takes time in the square of their number.

A lookup reads the second table too. It tries only the records that have a form of the pattern's rarest character, or all of them if the pattern has only wildcards and characters that may be skipped. It walks the pairs of each character's class to find its forms.

The index also lists the records that have a character twice, whether in one form or in two, as 寿壽子 has once 寿 = 壽 is approved. So where a 々 repeats a character, a lookup need only try those records and the ones with a form of 々, if they're fewer. Keeping that list makes a name that has two forms of one character two or three times as slow to add or move.

A lookup is only slow if nothing that it needs is rare, or if its pattern or the names that it tries are very long. Removed records still count toward how common a character is. Writing a character twice, as in `田田*`, narrows a lookup no more than writing it once.

These times are for a million invented names, on one core. To measure your own, run `stet build test/large.stet -o tmp/large && tmp/large 1000000`, and for lookups `stet build test/large_lookups.stet -o tmp/lookups && tmp/lookups`.

| Work | Time |
|-|-|
| Building the whole index | 250 ms |
| One search | 0.5 µs |
| Previewing, approving or withdrawing an average pair | 0.3 to 0.5 ms |
| Looking up `高*`, `*髙*` or `高田*子`, where 1,000 names have 高 or 髙 and half have 田 | 0.1 to 0.3 ms |
| The same, if 高 has 500 more forms and all their 124,750 pairs are approved | 1.2 ms |
| Looking up `田々*`, where half of the names have 田 and 1,000 double it | 0.2 ms |
| Looking up `*寿々子`, where 100 names have 寿 and up to half have a 々 | 0.02 ms |
| Looking up `寿々*`, where 100 names double 寿, and up to half have 寿 once and as many have 壽 | 0.01 to 0.06 ms |
| Looking up `*子`, which a third of the names fit | 40 ms |
| Looking up `*` or `????` | 90 to 110 ms |
| Trying `田` and 30 of `*山` on one name of 2,001 characters | 0.4 ms |

## What's proved and what's tested
Here two names are *equal* if a path of approved pairs links each character of one to the character at the same place in the other. src/pairs.stet defines that, without any hash or table. A pattern *fits* a name by the rules under "Looking up part of a name". src/fitting.stet states those separately from the code that does a lookup.

These are proved, for every index, seed and history of changes:
- A name reads back exactly as it was added. Approving or withdrawing a pair never alters it, and nor does adding or removing another record.
- Each name that's added gets an id that no other record has had, even if their names are the same. Adding fails only when the ids have run out. `size` is the number of records that have been added and not removed.
- A search finds every record whose name is equal to the query, once each, and no others. Each has its original spelling, and is marked as exact just when that's the query. Exact spellings come first, and each kind is in the order that it was added.
- A search for a record's own spelling always finds it. With no pairs approved, a search finds only the very same text.
- After any changes, searches give the same results as a freshly built index with the same pairs, and the same names in the same order. Only the ids differ, if records were removed.
- A change is accepted just if it names two different characters, neither begins with a mark and, for a withdrawal, that pair is approved. It then approves or withdraws that pair and no other. A change that's refused leaves the index as it was.
- Any two different kana can be approved as variants, each with no voicing mark or with one of any of the three kinds.
- No approved pair has a side that begins with a voicing mark or a variation selector (U+FE00 to U+FE0F, or U+E0100 to U+E01EF).
- A change moves only records that have a character from one of the two classes that it joins or parts. The count that it reports is the number of names that it reads and hashes, and of records that it files again.
- A preview is refused just when the change would be, and otherwise reports the same effect. It lists exactly the records that the change would join or set apart, once each and in the right groups.
- A lookup is refused just if a backslash has no character after it.
- A page has the records that fit and come next after the given place, up to the limit. They're in order, once each and in their own spelling. The totals count every record that fits and no others, and `has_more` is true just when another match follows.
- A lookup marks a match as exact just when it would fit with no pairs approved, and with no 々 read as a copy. Its spacing may still differ from the pattern's.
- Approving a pair never hides a record from a lookup, and a pattern with no wildcard or backslash finds everyone that a search finds.
- A lookup finds a doubled character whether the pattern or the name writes it twice or with 々, so `佐佐木` and `佐々木` each find both spellings. The pattern has to give the character itself, since `?々木` needs a written 々. One rare case is only tested, and is listed below.
- Nothing is read as a copy unless the pattern or the name has a 々 with no mark.
- Paging to the end shows nobody twice, and misses nobody who fitted at every page, whatever is added, removed, approved or withdrawn between pages. That doesn't hold if you build a new index between pages and the ids change, so start again from the first page then.
- Every call ends, and every position in the two flat tables is in range. `search`, `lookup`, `preview` and `remove` never panic, and `add` and `apply` only would if a count passed 2^56. But passing a negative `limit` panics in your own code, so check one that comes from outside.

The proofs trust Stet's own library, and assume that memory doesn't run out. They say nothing about speed, or about how well the hash spreads names. `stet prove --list-claims` lists the claims. A program that imports the package proves some of them again, which adds 30 to 90 seconds to its first `stet prove`.

These are only tested:
- Where one character of a name ends and the next begins, and that nothing else counts as a mark. The proofs split text just as the code does, so they could miss a mistake there. They do show that splitting loses nothing, and the two rules above about kana and marks are proved against separate lists.
- That a pattern's 々 finds both spellings after a wildcard or backslash that's been made ordinary, as in `\?々`.
- That it's the less used class that moves, and the second character's in a tie.
- That a lookup tries no more records than have held each form of its rarest character put together, and for a character with a 々 after it, only about as many as have held a 々 or doubled it. These are tested by counting the records that it tries in random indexes, and by timing it.
- How a lookup's time grows.
- The order of a preview's overlaps, groups and records.
- Which reason a refusal gives.
- That the hash depends on the seed that you pass, and that a program with no seed doesn't compile.
- What `approved_pairs` lists. That each of its characters can be spelled is checked at run time.

The tests also run the index beside a plain model that compares names one by one, through random histories and every history of four changes among four characters. Lookups run beside a plain version that tries every choice of what to skip, and of which 々 to spell out. Others cover which records a change really touches, that an approved pair applies whatever comes before it in a name, names whose hashes collide, a register of 200,000 names, lookups among a million, and the time that it takes to approve and withdraw every pair of 500 forms. slow/importer.sh proves and runs each example above as a project of its own. The gate leaves that out, so run it from this folder after changing a claim.
