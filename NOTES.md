# Notes

## Rules that must always hold
A *search* is for a whole name, and a *lookup* is by a pattern.

1. My name comes back exactly as it was written, whatever happens to the equivalences, and a search for its own spelling finds it, stray marks and all.
2. My record is never merged with anyone else's, even if we have the same name.
3. A search finds every name that differs from it only by approved variants, and no others.
4. Exact spellings are listed before variant matches.
5. After any change to the equivalences, searches give the same results as a freshly built index.
6. A change moves only entries that contain a character that it affects.
7. A preview shows exactly the names that the change would make indistinguishable, once each, and changes nothing.
8. A kana with one voicing mark can be approved as a variant, whether the mark is combining, spacing or half-width.
9. No approved pair has a side that begins with a mark, and a refused change alters nothing.
10. A lookup finds every record that fits and no others, whatever changes came before, and its totals count just those. It changes nothing.
11. Approving a pair never hides a record from a lookup, and a pattern with no wildcard or backslash finds everyone that the search finds.
12. When I page to the end, I see nobody twice, and miss nobody who fitted throughout, whatever is added, removed, approved or withdrawn between pages.
13. The time to try a pattern on a name grows only as their lengths multiplied.
14. Whether I type a doubled character twice or with 々, a lookup finds the people who wrote it either way, once each and in their own spelling.
15. Reading 々 as a copy never changes which of a lookup's matches are exact.
16. A lookup that needs a rare character is quick, whatever follows that character and however common the other names are. A character is rare if few records have ever held it, in any of its forms.
17. A lookup of a character with a 々 after it is quick if few records have ever held a 々, or held that character twice, counting all the forms of each. It makes no difference how many have just one form, so long as neither may be skipped.

## Other rules
- Pairs chain. Approving 斉 = 斎 and 斎 = 齋 also makes 斉 equal to 齋. So a change can move names that hold a form linked to the pair, and withdrawing a pair changes no search while other pairs still link it.
- Nothing is equal without approval. Unicode normalization, character width, case and spaces are all left alone, so U+FA19 differs from 神. The only exceptions are that a lookup drops U+0020 and U+3000, and reads 々 as the character that it repeats.
- A character is a code point and at most one mark, which is a variation selector (U+FE00 to U+FE0F, U+E0100 to U+E01EF) or a voicing mark (U+3099 to U+309C, U+FF9E, U+FF9F). So approving カ = ヵ doesn't reach カ゛. Any other combining mark is a separate character, and one character can't be approved as equal to two.
- Every index is given its seed, which may be any number, including 0. There's no default, since anyone could work out names that crowd the table for it.
- A pair is the same either way round. Approving it again changes nothing, and one withdrawal removes it.
- A change is refused if a side isn't exactly one character, or is one that begins with a mark. The first side is checked, and then the second. After that, it's refused if both are the same, or if it withdraws a pair that wasn't itself approved, even one that other pairs link.
- Any text is a name or a query, including an empty one or one with stray marks. Any text is a pattern too, unless it ends in a backslash that has nothing to make ordinary.
- A pattern's spaces are dropped before its backslashes are read, so a backslash reaches past spaces to the next character. ＼ (U+FF3C) and ¥ are ordinary.
- A character after a backslash is ordinary in every way, so it fits its variants, and may be skipped if pairs link it to a space. A wildcard is never skipped for that reason.
- A 々 that repeats also counts as a written 々, in names and in patterns, so a pair such as 々 = 佐 applies to it. Rule 11 depends on that.
- What a 々 repeats never depends on the pairs. After a character that may be skipped, it repeats that one, and may be skipped too.
- A 々 that repeats nothing, or that carries a mark, is an ordinary character, so a 々 after it is a copy of it. `*々々` needs two written 々.
- A preview leaves out records that merely share a name. It lists them only where the change joins them to, or parts them from, some other record.
- The less used class is the one whose characters have been in fewer records, counting a record once for each such character, and counting removed records too. In a tie, the class of the pair's second character moves. This affects the count in `:rehashed`, and never a search.
- No call returns a removed record again, but its name may stay in memory.
- No class will have thousands of forms, so joining forms one by one may take time in the square of their number.
