# itaiji
A name index that treats approved character variants (*itaiji*, 異体字) as equal, so that a search for 高橋 can also find 髙橋. Clerks approve and withdraw pairs of characters, and can preview which names a pair would make indistinguishable. A change rehashes only the records that it affects.

Add the package to your program with `stet add PATH/TO/THIS/FOLDER town/itaiji`.

```stet
import town/itaiji { NameIndex }

fn main() {
  // A random seed makes it hard to submit names whose hashes collide. It changes no result.
  var index = NameIndex.new(seed: u64(Random.below(Int.max_value())))
  for name in ["髙橋花子", "高橋花子"] { _ = index.add(name) }

  for overlap in index.preview(:approve("高", "髙")).overlaps {
    Console.print(overlap.groups.map(group => group[0].name).join(" would match "))
  }

  _ = index.apply(:approve("高", "髙"))
  for found in index.search("高橋花子") {
    Console.print("#{found.id} {found.name}, exact: {found.is_exact}")
  }
}
```
```text
髙橋花子 would match 高橋花子
#1 高橋花子, exact: true
#0 髙橋花子, exact: false
```
demo/main.stet goes on to withdraw the pair. Run it with `stet build demo/main.stet -o tmp/demo && tmp/demo`.

| Call | What it does |
|-|-|
| `NameIndex.new(seed: …)` | Makes an empty index. The seed is required, and any number will do, but pass a random one if the public can choose the names. |
| `add(name)` | Adds a record and returns its id. Ids count up from 0, so they can index a list of your own. |
| `remove(id)` | Removes a record, or returns false if there's none. |
| `name(id)`, `size()` | Return a record's original spelling, and the number of records. |
| `search(query)` | Finds whole names: exact spellings and then variants, each in the order that they were added. The matches borrow from the index, so keep just their ids if you're going to change it. |
| `apply(change)` | Makes an `:approve(a, b)` or a `:withdraw(a, b)`. It returns `:rehashed(count)`, or `:still_equal` if the two characters are equal both before and after. |
| `preview(change)` | Says what `apply` would return, and lists the groups of records that would be joined or set apart. |
| `approved_pairs()` | Lists the pairs that are approved. |

Pairs chain, so approving 斉 = 斎 and 斎 = 齋 makes all three equal. A kanji with a variation selector counts as one character, and so does a kana with a voicing mark, whether that's combining (U+3099), spacing (タ゛) or half-width (ﾀﾞ). Nothing is normalized, so no two characters are equal until that's approved.

A character has at most one such mark, and any other combining mark is a separate character. So Ō can't be approved as a variant of O with a combining macron.

`apply` and `preview` refuse a side that begins with a selector or a voicing mark, with `:begins_with_mark(text)`. Give the whole characters instead, such as ｶﾞ = ガ. Names and queries may hold stray marks, and are never refused for them.

The index lives in memory, so keep the names and pairs in your own storage. It gives out at most 4,294,967,295 ids, and a removed record's memory isn't freed until you build a new index. A new index numbers its records from 0 again, so if any were removed, an id that you saved may then be someone else's.

## How it works
Names are stored as written, in one buffer. A flat hash table files each record under the hash of its standardized characters, and a second flat table lists the records that contain each original character. When a change joins or parts two classes of characters, only the records of the less used class move. Such a change also walks the pairs of both classes, so building one class of thousands of forms takes time in the square of their number.

These times are for a million invented names, on one core. To measure your own, run `stet build test/large.stet -o tmp/large && tmp/large 1000000`.

| Work | Time |
|-|-|
| Building the whole index | 310 ms |
| One search | 0.6 µs |
| Previewing, approving or withdrawing an average pair | 0.4 to 0.5 ms |

## What's proved and what's tested
Here two names are *equal* if a path of approved pairs links each character of one to the character at the same place in the other. src/pairs.stet defines that, without any hash or table.

These are proved, for every index, seed and history of changes:
- A name reads back exactly as it was added. Approving or withdrawing a pair never alters it, and nor does adding or removing another record.
- Each name that's added gets an id that no other record has had, even if their names are the same. Adding fails only when the ids have run out. `size` is the number of records that have been added and not removed.
- A search finds every record whose name is equal to the query, once each, and no others. Each has its original spelling, and is marked as exact just when that's the query. Exact spellings come first, and each kind is in the order that it was added.
- A search for a record's own spelling always finds it. With no pairs approved, a search finds only the very same text.
- After any changes, searches give the same results as a freshly built index with the same pairs and names, apart from the gaps that removed records leave in the ids.
- A change is accepted just if it names two different characters, neither begins with a mark and, for a withdrawal, that pair is approved. It then approves or withdraws that pair and no other. A change that's refused leaves the index as it was.
- Any two different kana can be approved as variants, each with no voicing mark or with one of any of the three kinds.
- No approved pair has a side that begins with a voicing mark or a variation selector (U+FE00 to U+FE0F, or U+E0100 to U+E01EF).
- A change moves only records that have a character from one of the two classes that it joins or parts. The count that it reports is the number of names that it reads and hashes, and of records that it files again.
- A preview is refused just when the change would be, and otherwise reports the same effect. It lists exactly the records that the change would join or set apart, once each and in the right groups.
- Every call ends, and every position in the two flat tables is in range. `search`, `preview` and `remove` never panic, and `add` and `apply` only would if a count passed 2^56.

The proofs trust Stet's own library, and assume that memory doesn't run out. They say nothing about speed, or about how well the hash spreads names. `stet prove --list-claims` lists the claims. A program that imports the package proves some of them again, which adds 30 to 90 seconds to its first `stet prove`.

These are only tested:
- Where one character of a name ends and the next begins, and that nothing else counts as a mark. The claims use the same rule as the code, except for the two above about kana and marks, which have their own lists. It's proved that splitting loses nothing.
- That it's the less used class that moves, and the second character's in a tie.
- The order of a preview's overlaps, groups and records.
- Which reason a refusal gives.
- That the hash depends on the seed that you pass, and that a program with no seed doesn't compile.
- What `approved_pairs` lists. That each of its characters can be spelled is checked at run time.

The tests also run the index beside a plain model that compares names one by one, through random histories and every history of four changes among four characters. Others cover which records a change really touches, that an approved pair applies whatever comes before it in a name, names whose hashes collide, a register of 200,000 names, and the time that it takes to approve and withdraw every pair of 500 forms. slow/importer.sh proves and runs the example above as a project of its own. The gate leaves that out, so run it from this folder after changing a claim.
