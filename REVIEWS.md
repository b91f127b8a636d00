# Reviews

## 2027-01-08, at 8f187b8
I found one bug, which is in speed, and no wrong answer.

I ran a built caller beside a model that I wrote separately, in Python, through 4,000 random histories of about 620,000 calls in all. They had searches, lookups, previews, changes, refusals, removals and lists of pairs, with stray marks, NUL, U+10FFFF, runs of 々, pairs that name spaces, wildcards or 々, and the largest limit, id and seed. Every answer agreed, including its order. I timed lookups and changes among a million names, also with half a million of each of two spellings. slow/importer.sh passes.

### Bugs
**1. A lookup of a rare character is slow if 々 follows it.**

Input: for each i from 0 to 999,999, add 山田　寿々子 if i % 10,000 is 1, or else 佐々木　花子 if i % k is 0, or else 山田　太郎. Approve nothing. So 100 names have 寿, and none has 凜. Look up `*寿々子` and `凜々*`, with a limit of 100.

Right answer: each should take about as long as it did before 々 was read as a copy (b3dccbb), however many people are called 佐々木. That ticket says "Lookups keep their speed". The one before it asks for about a millisecond if a pattern needs a rare character, "however common the others are". README.md says that a lookup "tries only the records that have a form of the pattern's rarest character".

What it did: the totals are right, but the time grows with the number of unrelated names that have a 々. These are medians of 21 runs.

| Pattern | Before, for each k | Now, k = 100 | k = 10 | k = 2 |
|-|-|-|-|-|
| `*寿々子` | 0.025 ms | 1.3 ms | 17 ms | 58 ms |
| `凜々*` | under 0.001 ms | 1.5 ms | 10 ms | 66 ms |
| `*寿?子`, to compare | 0.025 ms | 0.027 ms | 0.027 ms | 0.027 ms |

A real register is nearest to k = 100, where that's 50 times slower than before, but too short for a clerk to notice.

### For the owner to decide
The rules allow each of these, but each could hurt a user. I saw them all.

1. **Should a pattern's length be limited?** Patterns may come from the public. With ・ approved as a variant of a space, and a million four-character names, a pattern of 1,000 ・ took 8 s, and one of 10,000 (30 KB) took 85 s. With no pairs, `*`, 100,000 of 山 and `*` took 24 s on one name of 100,000 山. README.md calls both cases slow, but doesn't tell a caller to limit lengths.
2. **Should every page cost a whole lookup?** Among a million names, `*子` had 333,334 matches. One page of them all took 41 ms, and paging to the end by 100 took 131 s. That would hurt an export, and README.md doesn't mention it.
3. **Should ids and places survive a new index?** Add 高橋一, 高橋二 and 高橋三, and get a page of two for `高橋*`. Build a new index without 高橋一, as a restart would once that record was removed. The next page is empty and says that no more follow, so 高橋三 is never shown. Id 1, which was 高橋二's, is now 高橋三's.
4. **Should 々 repeat a character that stands for a space?** With ・ approved as a variant of a space, `佐佐木` finds 佐 々木 but misses 佐・々木, which `佐木` finds instead. `*・々*` finds everyone.
5. **Should a 々 that repeats still count as a written one?** This is the open question in NOTES.md. With 々 = 佐 approved, `奈佐` finds 奈々.

## 2027-01-08, at 1be9877
I found no new bug. The code hasn't changed since the review above, so its bug and its questions are still open. I looked where it didn't:

- **Large tables as they change.** I ran a built caller beside a new Python model, on six indexes of 30,000 names with many namesakes. They went through 1,500 previews and changes, 628,200 removals and 90,000 searches, and each was emptied and refilled halfway. Every search, overlap and list of pairs agreed, including its order, and every count of moved records was that of one of the two classes.
- **Large changes.** Approving and withdrawing 60,000 pairs among a million names took 80 ms. A preview with 490,000 overlaps took 1.1 s, and one with a million namesakes took 0.2 s. Adding about 800,000 different characters with selectors took 0.4 s.
- **Speed across the tickets.** Adding, searching, previewing and changing take about as long as before either lookup ticket (4dc9cad). `*` and `????` are 10 to 25% slower since the 々 ticket, and took under 0.3 s among a million names, even in half-width kana.
- **A program that imports it.** One that says `must only panic explicitly` and has a claim of its own is proved, and `stet prove deps` passes there. So does `stet release` on a copy of the package. Using a match after its index has changed doesn't compile, changing a copy of an index leaves the original alone, and a `Place` or a `Change` can be written as JSON.
- **Several threads.** Eight jobs added, searched and changed pairs through one locked port, and lost none of their 160,000 records. Lookups in parallel gave the same answers as in turn.

### For the owner to decide
The rules allow each of these, but each could hurt a user. I saw them all.

1. **Should a preview show what lookups will no longer tell apart?** Add 高橋　花子 and 髙橋花子. A preview of approving 高 = 髙 lists no overlap, since searches tell spaces apart. Yet the lookup `高橋花子` finds one of them before it and both afterward. Likewise, with ー = 一 and ・ = U+3000 approved, and the names 山田　太一 and 山田　太, a preview of ー = ・ lists no overlap. But 一 may then be skipped, so `*一*` finds everyone.
2. **Should a change be refused if its preview is out of date?** Add 斉藤 and 齋藤. One clerk previews 斉 = 斎 and another 齋 = 斎, and each sees no overlap. Both apply theirs, and the two names are joined without either clerk having been shown that. The same happens to one clerk who previews a whole list and then applies it. README.md doesn't tell a caller to preview again.
3. **Should a lookup for a kanji find it with a selector?** Add 髙 U+E0100 橋, which may look just like 髙橋 on a screen, and approve 高 = 髙. Searches for 高橋 and 髙橋 find nobody, and nor do `髙橋`, `*髙*` and `髙?橋`. The lookup ticket asks for this, but a clerk could conclude that the person isn't registered. No call lists the selectors that are in use, so that they could be approved.
4. **Is it acceptable that 々 slows a lookup when two forms are common?** README.md names this gap. Among a million names, 100 are 寿々子, a tenth are 寿子, a tenth are 壽子 and the rest are 太郎. With 寿 = 壽 approved, `寿々*` took 0.013 ms before the 々 ticket and takes 7 ms now, for the same answer. With a hundredth of each it takes 0.6 ms. Unlike in the bug above, no other name has a 々.
