# Notes

## Open questions
- **Do equivalences chain?** SPEC.md calls variants "equal", so they do. Approving 斉 = 斎 and 斎 = 齋 also makes 斉 equal to 齋, though no clerk approved that pair. So a change can move names that hold a form linked to the pair, and withdrawing a pair changes no search while other pairs still link it.
- **What is one character?** Here it's a code point, together with one variation selector or kana voicing mark if that comes next. So 葛 followed by U+E0100 is a form of its own, and so is ｶﾞ. Any other combining mark is a separate character, and one character can't be approved as equal to two. So no approval makes ガ equal to カ゛, which has the spacing mark U+309B, or Ō equal to O with a combining macron. Those marks could be joined too, but then approving カ = ヵ would no longer reach カ゛.
- **Should a pair with a bare mark be refused?** Here it's accepted, and applies only where that mark stands alone. So after ｶ = カ and ﾞ = U+3099 are approved, ｶﾞ still differs from カ followed by U+3099, until that whole pair is approved. A refusal would tell the clerk so.
- **Should anything be equal without approval?** Here nothing is. Unicode normalization, character width, case and spaces are all left alone, since normalizing would equate forms such as U+FA19 and 神 without a clerk's say.
- **Should the seed be required?** It defaults to 0, so anyone can work out names that crowd the table. Adding 100,000 of those took 9 s, and 0.03 s with another seed. Requiring one would break callers that write `NameIndex.new()`.
- **Should removing a record erase it?** No call returns it again, but its name stays in memory, and it still counts toward which class moves. Adding and removing one name 5 million times took 290 MB. Freeing that would need a call that compacts the index.
- **Will one class ever have thousands of forms?** Here it's assumed that none will. Joining 2,000 forms one by one takes about 0.1 s in all, and 16,000 take 3 to 5 s. To keep that in proportion, the rule for which class moves would have to count its characters as well as its records.

## Rules that must always hold
1. My name comes back exactly as it was written, whatever happens to the equivalences.
2. My record is never merged with anyone else's, even if we have the same name.
3. A search finds every name that differs from it only by approved variants, and no others.
4. Exact spellings are listed before variant matches.
5. After any change to the equivalences, searches give the same results as a freshly built index.
6. A change moves only entries that contain a character that it affects.
7. A preview shows exactly the names that the change would make indistinguishable, once each, and changes nothing.

## Other rules
- A pair is the same either way round. Approving it again changes nothing, and one withdrawal removes it.
- A change is refused if either side isn't exactly one character, if both are the same, or if it withdraws a pair that wasn't itself approved, even one that other pairs link.
- Any text is a name, including an empty one.
- A preview leaves out records that merely share a name. It lists them only where the change joins them to, or parts them from, some other record.
- The less used class is the one whose characters have been in fewer records, counting a record once for each such character, and counting removed records too. In a tie, the class of the pair's second character moves. This affects the count in `:rehashed`, and never a search.
