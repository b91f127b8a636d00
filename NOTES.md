# Notes

## Rules that must always hold
A *search* is for a whole name, and a *lookup* is by a pattern.

1. My name comes back exactly as it was written, whatever happens to the equivalences, and a search for its own spelling finds it, stray marks and all.
2. My record is never merged with anyone else's, even if we have the same name.
3. A search finds every name that differs from it only by approved variants, and no others. So after any change to the equivalences, it gives the same results as in a freshly built index.
4. Exact spellings are listed before variant matches.
5. A change moves only entries that contain a character that it affects.
6. A preview shows exactly the names that the change would make indistinguishable, once each, and changes nothing.
7. A kana with one voicing mark can be approved as a variant, whether the mark is combining, spacing or half-width.
8. No approved pair has a side that begins with a mark, and a refused change alters nothing.
9. A lookup finds every record that fits and no others, whatever changes came before, and its totals count just those. It changes nothing.
10. Approving a pair never hides a record from a lookup, and a pattern with no wildcard or backslash finds everyone that the search finds.
11. When I page to the end, I see nobody twice, and miss nobody who fitted throughout, whatever is added, removed, approved or withdrawn between pages.
12. The time to try a pattern on a name grows only as their lengths multiplied.
13. Whether I type a doubled character twice or with 々, a lookup finds the people who wrote it either way, once each and in their own spelling. Reading 々 as a copy never changes which matches are exact.
14. A lookup that needs something rare is quick, whatever follows it in the pattern and however common the other names are. A character is rare if few records have ever held it, in any of its forms. A character with a 々 after it is also rare if neither may be skipped, and few records have ever held a 々 or held that character twice, counting all the forms of each. Then it makes no difference how many have the character just once.

## Other rules
These are the ones that neither SPEC.md nor README.md gives.

- A character is a code point and at most one mark, which is a variation selector (U+FE00 to U+FE0F, U+E0100 to U+E01EF) or a voicing mark (U+3099 to U+309C, U+FF9E, U+FF9F). So approving カ = ヵ doesn't reach カ゛.
- A pair is the same either way round. Approving it again changes nothing, and one withdrawal removes it.
- A refusal gives the first reason that applies. The first side is checked, and then the second, for being exactly one character and then for beginning with a mark. After that, a change is refused if both sides are the same, or if it withdraws a pair that wasn't itself approved, even one that other pairs link.
- A pattern's spaces are dropped before its backslashes are read, so a backslash reaches past spaces to the next character. ＼ (U+FF3C) and ¥ are ordinary, and so is a space, a wildcard or a backslash that carries a mark.
- A character after a backslash is ordinary in every way, so it fits its variants, and may be skipped if pairs link it to a space. A wildcard is never skipped for that reason.
- A 々 counts both as itself and as the ordinary character before it, in names and in patterns, and no pair changes which character that is. So a pair such as 々 = 〻 applies to it, which rule 10 depends on, and it may be skipped if what it repeats may be. A 々 that repeats nothing, or that carries a mark, is itself an ordinary character for the next 々 to repeat, so `*々々` needs two written 々.
- A preview leaves out records that merely share a name. It lists them only where the change joins them to, or parts them from, some other record.
- The less used class, which is the one that a change moves, is the one whose characters have been in fewer records, counting a record once for each such character, and counting removed records too. In a tie, the class of the pair's second character moves. This affects the count in `:rehashed`, and never a search.
