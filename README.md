# itaiji
The same Japanese name can be written with different forms of a character (*itaiji*, 異体字), as 高橋 and 髙橋 are. This Stet package is an index of names that treats two forms as equal once a clerk approves them as a pair, so that a search for either spelling finds both. It keeps each name as it was written, and never merges records. A clerk can preview which names a pair would make indistinguishable, and a change rehashes only the records that it affects.

## Searching for a name
In your own project, add the package with `stet add PATH/TO/THIS/FOLDER town/itaiji`. Save this example as src/main.stet, and run it with `stet run src/main.stet`. It adds two names, previews and approves a pair, and then searches.

```stet
import town/itaiji { NameIndex }

fn main() {
  var index = NameIndex.new(seed: u64(Random.below(Int.max_value())))
  for name in ["髙橋花子", "高橋花子"] { _ = index.add(name) }

  for overlap in index.preview(:approve("高", "髙")).overlaps {
    Console.print(overlap.groups.map(group => group[0].name).join(" would match "))
  }

  _ = index.apply(:approve("高", "髙"))
  for found in index.search("高橋花子") {
    Console.print("#{found.id} {found.name}, exact: {found.is_exact}")
  }
}
```
```text
髙橋花子 would match 高橋花子
#1 高橋花子, exact: true
#0 髙橋花子, exact: false
```
A longer example goes on to withdraw the pair. Run it from this folder with `stet run demo/main.stet`.

| Call | What it does |
|-|-|
| `NameIndex.new(seed: …)` | It makes an empty index. The seed is required, may be any number, and changes no result. |
| `add(name)` | It adds a record for any text, and returns its id. Ids count up from 0. |
| `remove(id)` | It removes a record, or returns false if there's none. |
| `name(id)`, `size()` | These return a record's original spelling, and the number of records. |
| `search(query)` | It takes any text, and finds the whole names that equal it. Exact spellings come first and then variants, each in order of id. |
| `lookup(pattern, limit, after: …)` | It finds names by a pattern, in that same order. The next section shows how. |
| `apply(change)` | It makes an `:approve(a, b)` or a `:withdraw(a, b)`, or fails with a `Refusal` that says why it can't. It returns `:rehashed(count)`, or `:still_equal` if the two characters are equal both before and after. |
| `preview(change)` | It says what `apply` would return, and lists the *overlaps*, which are the groups of records that searches would join or set apart. |
| `approved_pairs()` | It lists each approved pair once, in order of code points. |

Nothing is normalized, so characters that differ only in width, case or Unicode form aren't equal until that's approved. Pairs chain, so approving 斉 = 斎 and 斎 = 齋 makes all three equal, and a withdrawn pair stays equal while others link it.

Each side of a pair is one character. That includes one *mark* if it has one, which is a variation selector or a voicing mark, so タ゛ and ﾀﾞ are each one character. A side that begins with a mark is refused, so give whole characters, such as ｶﾞ = ガ. Any other combining mark is a separate character, so Ō can't be paired with an O and a combining macron.

## Looking up part of a name
A lookup returns one page of up to `limit` matches, with totals for the whole index. For the next page, pass the last match's `place()`, or build a `Place { id, is_exact }` from any id.

```stet
import town/itaiji { NameIndex, Place }

fn main() {
  var index = NameIndex.new(seed: u64(Random.below(Int.max_value())))
  for name in ["髙橋 花子", "高橋花子", "大高 花", "高橋 太郎"] { _ = index.add(name) }
  _ = index.apply(:approve("高", "髙"))

  var after: Place? = none
  loop {
    page = index.lookup("高橋*", limit: 2, after: after)
    Console.print("Of {page.exact_total} exact and {page.variant_total} variant:")
    for found in page.matches {
      Console.print("  #{found.id} {found.name}, exact: {found.is_exact}")
      after = found.place()
    }

    if not page.has_more { break }
  }
}
```
```text
Of 2 exact and 1 variant:
  #1 高橋花子, exact: true
  #3 高橋 太郎, exact: true
Of 2 exact and 1 variant:
  #0 髙橋 花子, exact: false
```
Spaces (U+0020 and U+3000) are dropped from the pattern and the name. What's left of the pattern has to fit all that's left of the name.

- `?` or `？` fits exactly one character.
- `*` or `＊` fits any run of characters, including none.
- A backslash makes the next character ordinary, so `\?` finds a question mark. If none follows, the lookup fails with `TrailingBackslash`.
- An ordinary character fits itself, or any that pairs link to it. If they link it to a space, it may also be skipped, in the pattern or the name. So once ・ is paired with a space, `アンリー` finds アン・リー.
- The repeat sign 々 counts both as itself and as a copy of the character before it, mark and all, so 佐々々 is also 佐佐佐. It repeats nothing if it comes first, has a mark, or follows a wildcard or the backslash that makes it ordinary. No other sign, such as 〻 or ゝ, repeats anything, and only lookups read 々 this way.

A match is exact if it would fit with no pairs approved, and with no 々 read as a copy.

| Pattern | 佐々木 | 佐佐木 |
|-|-|-|
| `佐々木` | exact | variant |
| `佐佐木` or `?佐木` | variant | exact |
| `*々*`, `?々木` or `佐\々木` | exact | not found |

## Warnings
- **If you take names or patterns from the public, limit the length of both.** The package sets no limit, and one long pattern can tie up the index. Choose your limits by the second table under "Speed". Use a random seed too, so that it's hard to submit names whose hashes collide. Check a `limit` that comes from outside, since passing a negative one panics in your own code.
- **A preview holds only for the index as it then is.** With 斉藤 and 齋藤 in the index, neither 斉 = 斎 nor 齋 = 斎 shows an overlap, yet approving both joins them. So preview each change just before you apply it, with nothing changed in between.
- **A preview speaks only of whole-name searches, and not of lookups.** With 高橋　花子 and 髙橋花子 in the index, 高 = 髙 shows no overlap, yet a lookup for `高橋花子` then finds both. Nor does a preview warn you when a pair links a character to a space, directly or through other pairs, though every lookup may then skip that character.
- **A selector may be invisible.** So a lookup for `髙橋` can miss a name that looks just like it, but has a selector after 髙. A `?` in that kanji's place finds it, as in `?橋`.
- **Each page costs a whole lookup,** so an export should ask for one large page. For 333,334 matches among a million names, one page took 41 ms, and pages of 100 took 131 s in all.
- **Don't pair 々 with a character that it might repeat.** With 々 = 佐 approved, `奈佐` finds 奈々. If you have such pairs, withdraw them.
- **The index lives in memory,** so keep the names and pairs in your own storage. It gives out at most 4,294,967,295 ids, and a removed record's name stays in memory until you build a new index.
- **A new index numbers its records from 0 again.** If any were removed, an id that you saved may then be someone else's, and paging has to start again from the first page.
- **Matches borrow from the index,** so keep just their ids or places if you're going to change it.

## Speed
When a change joins or parts two *classes* of equal characters, only the records of the less used class move. It also walks the pairs of both, so building one class of thousands of forms takes time in the square of their number. A name that has two forms of one character, such as 寿壽子, is two or three times as slow to add or move.

A lookup tries only the records that have a form of the pattern's rarest character, counting removed records too. So it tries them all if the pattern has only wildcards and characters that may be skipped. For `田々*` it need only try those that have a 々 or two of 田, but `田田*` tries everyone with one 田.

These times are for a million invented names, on one core. To measure your own, run `stet build test/large.stet -o tmp/large && tmp/large 1000000`, and for lookups `stet build test/large_lookups.stet -o tmp/lookups && tmp/lookups`.

| Work | Time |
|-|-|
| Building the whole index | 250 ms |
| One search | 0.5 µs |
| Previewing, approving or withdrawing an average pair | 0.3 to 0.5 ms |
| Looking up `高*`, `*髙*` or `高田*子`, where 1,000 names have 高 or 髙 and half have 田 | 0.1 to 0.3 ms |
| The same, if 高 has 500 more forms and all their 124,750 pairs are approved | 1.2 ms |
| Looking up `田々*`, where half of the names have 田 and 1,000 double it | 0.2 ms |
| Looking up `*寿々子`, where 100 names have 寿 and up to half have a 々 | 0.02 ms |
| Looking up `寿々*`, where 100 names double 寿, and up to half have 寿 once and as many have 壽 | 0.01 to 0.06 ms |
| Looking up `*子`, which a third of the names fit | 40 ms |
| Looking up `*` or `????` | 90 to 110 ms |
| Trying `田` and 30 of `*山` on one name of 2,001 characters | 0.4 ms |

Trying a pattern on a name takes time in their lengths multiplied, at most. It stops when the name runs out, so a very long pattern is only slow on long names, or if it's full of characters that may be skipped.

| Names | Pattern | Time |
|-|-|-|
| A million of 4 characters, with ・ approved as a variant of a space | 30 of ・ | 0.3 s |
| The same | 100 of ・ | 0.8 s |
| The same | 10,000 of ・ | 85 s |
| A million of 30 characters, with that pair | 30 of ・ | 1.6 s |
| One of 1,000 山, with no pairs | `*`, 1,000 of 山 and `*` | 2.4 ms |
| One of 100,000 山, with no pairs | `*`, 100,000 of 山 and `*` | 25 s |

## What's proved and what's tested
These are proved, for every index, seed and history of changes:
- A name reads back exactly as it was added, whatever happens to the pairs or to other records.
- Each record gets an id that no other has had, and adding fails only when the ids have run out. `size` counts the records that have been added and not removed.
- A search finds every record whose name differs from the query only by characters that pairs link, and no others. They come once each, in order and in their own spelling, and are marked as exact just when that's the query. So a record's own spelling always finds it, and with no pairs, nothing else does.
- After any changes, searches give the same results as a freshly built index with the same pairs, and the same names in the same order. Only the ids differ, if records were removed.
- A change is accepted just if it names two different characters, neither begins with a mark and, for a withdrawal, that pair is approved. It then approves or withdraws that pair and no other, and a refused change alters nothing. Any two different kana can be paired, each with any one voicing mark or none.
- A change moves only records that have a character from one of the two classes that it joins or parts. The count that it reports is the number of names that it reads, hashes and files again.
- A preview is refused just when the change would be, and otherwise reports the same effect. It lists exactly the records that the change would join or set apart, once each and in the right groups.
- A lookup is refused just if a backslash has no character after it. Otherwise its page has the records that fit and come next, up to the limit. They come once each, in order and in their own spelling, and just the exact ones are marked as exact. The totals count every record that fits and no others, and `has_more` is true just when another match follows.
- Approving a pair never hides a record from a lookup, and a pattern with no wildcard or backslash finds everyone that a search finds.
- A pattern that gives a doubled character finds it whether the pattern or the name writes it twice or with 々, apart from one rare case that's listed below. Nothing but a 々 with no mark is read as a copy.
- Paging to the end of one index shows nobody twice, and misses nobody who fitted at every page, whatever is added, removed, approved or withdrawn between pages.
- Every call ends. `search`, `lookup`, `preview` and `remove` never panic, and `add` and `apply` only would if a count passed 2^56.

The proofs trust Stet's own library, and assume that memory doesn't run out. They say nothing about speed, or about how well the hash spreads names. `stet prove --list-claims` lists the claims. A program that imports the package proves some of them again, which adds 30 to 90 seconds to its first `stet prove`.

These are only tested:
- A name is split into the right characters, and nothing else counts as a mark. The proofs split text just as the code does, so they could miss a mistake there. They do show that splitting loses nothing, and they have their own lists of kana and marks.
- A pattern's 々 finds both spellings after a wildcard or backslash that's been made ordinary, as in `\?々`.
- A change moves the less used class, and the second character's in a tie.
- A lookup tries as few records as "Speed" says, and its time grows no faster than it says.
- A preview's overlaps, groups and records are in order of id.
- A refusal gives the right reason.
- The hash depends on the seed that you pass, and a program with no seed doesn't compile.
- `approved_pairs` lists the right pairs. That each of their characters can be spelled is checked on every call.

The tests also compare searches, previews and lookups with a slow, plain model, through random histories of changes. AGENTS.md says where the tests are, and how to run them.
