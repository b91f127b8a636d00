// Helpers for tests of single cases. They write each answer as a short text.

import itaiji { Change, Match, NameIndex, Page }

// Names with both forms of 高, and with each kind of space or none.
pub const takahashis: List<Text> = [
  "髙橋\u{3000}花子",
  "高橋 花子",
  "高橋花子",
  "高橋\u{3000}太郎",
  "大高\u{3000}花",
  "髙橋\u{3000}一",
]

pub fn index_of(names: [Text], seed: u64 = 0) -> NameIndex {
  var index = NameIndex.new(seed)
  for name in names { _ = index.add(name) }
  index
}

// Lists the matches' ids, with a v after each variant, as in "1 2 0v".
pub fn ids_of(matches: [Match]) -> Text {
  matches.map(found => "{found.id}{if found.is_exact { "" } else { "v" }}").join(" ")
}

pub fn searched(index: NameIndex, query: Str) -> Text { ids_of(index.search(query)) }

pub fn looked_up(index: NameIndex, pattern: Str) -> Text {
  ids_of(index.lookup(pattern, limit: 100).matches)
}

// Gives a page's matches, and then its exact and variant totals, as in "[1 0v] of 1 and 2, more".
pub fn summary(page: Page) -> Text {
  more = if page.has_more { ", more" } else { "" }
  "[{ids_of(page.matches)}] of {page.exact_total} and {page.variant_total}{more}"
}

// Writes each overlap as its ids, with a bar between its groups, as in "0 4 | 2".
pub fn previewed(index: NameIndex, change: Change) -> List<Text> {
  index.preview(change).overlaps.map(overlap => {
    overlap.groups.map(group => group.map(record => "{record.id}").join(" ")).join(" | ")
  })
}
