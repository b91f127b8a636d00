// A clerk previews a pair of variants, approves it, and then withdraws it. The names are invented.

import itaiji { Change, NameIndex }

fn print_search(index: NameIndex, query: Str) {
  Console.print("Search for {query}")
  for found in index.search(query) {
    Console.print("  #{found.id} {found.name} ({if found.is_exact { "exact" } else { "variant" }})")
  }
}

fn preview_and_apply(edit index: NameIndex, change: Change) {
  Console.print(match change {
    :approve(first, second) => "Approving {first} = {second} would make these indistinguishable"
    :withdraw(first, second) => "Withdrawing {first} = {second} would set these apart"
  })

  for overlap in index.preview(change).overlaps {
    groups =
      overlap.groups.map(group => group.map(record => "#{record.id} {record.name}").join(", "))
    Console.print("  {groups.join(" | ")}")
  }

  Console.print(match index.apply(change) {
    :rehashed(count) => "Rehashed {count} of {index.size()} records"
    :still_equal => "No search has changed"
  })
}

fn main() {
  var index = NameIndex.new(seed: u64(Random.below(Int.max_value())))
  for name in ["髙橋花子", "高橋花子", "渡辺一郎", "高橋花子", "高木実", "日髙誠"] {
    _ = index.add(name)
  }

  preview_and_apply(edit index, :approve("高", "髙"))
  print_search(index, "高橋花子")
  preview_and_apply(edit index, :withdraw("高", "髙"))
  print_search(index, "高橋花子")
}
