// Going through a lookup's matches a page at a time.

import itaiji { Place }
import ./helpers { ids_of, index_of, summary, takahashis }

test "each page goes on from a place, and has the totals of the whole index" {
  var index = index_of(takahashis)
  _ = index.apply(:approve("高", "髙"))
  expect summary(index.lookup("高橋*", limit: 0)) == "[] of 3 and 2, more"

  first = index.lookup("高橋*", limit: 2)
  second = index.lookup("高橋*", limit: 2, after: first.matches[1].place())
  third = index.lookup("高橋*", limit: 2, after: second.matches[1].place())
  expect summary(first) == "[1 2] of 3 and 2, more"
  expect summary(second) == "[3 0v] of 3 and 2, more"
  expect summary(third) == "[5v] of 3 and 2"

  limit = each(5, 100, Int.max_value())
  id: itaiji.RecordId = each(99, 0xffff_ffff)
  expect summary(index.lookup("高橋*", limit)) == "[1 2 3 0v 5v] of 3 and 2"
  expect summary(index.lookup("高橋*", limit, Place { id, is_exact: true })) == "[0v 5v] of 3 and 2"
  expect summary(index.lookup("高橋*", limit, Place { id, is_exact: false })) == "[] of 3 and 2"
}

test "each page shows the index as it then is" {
  var index = index_of(takahashis)
  _ = index.apply(:approve("高", "髙"))
  expect ids_of(index.lookup("高橋*", limit: 2).matches) == "1 2"

  expect index.remove(2) and index.add("高橋\u{3000}学") == 6
  expect summary(index.lookup("高橋*", 2, Place { id: 2, is_exact: true }))
    == "[3 6] of 3 and 2, more"

  expect index.remove(1)
  expect summary(index.lookup("高橋*", 2, Place { id: 6, is_exact: true })) == "[0v 5v] of 2 and 2"

  _ = index.apply(:withdraw("高", "髙"))
  expect summary(index.lookup("高橋*", 2, Place { id: 0, is_exact: false })) == "[] of 2 and 0"
}

test "an empty page says whether more follow its place" {
  var index = index_of(["高橋", "髙橋"])
  _ = index.apply(:approve("高", "髙"))
  expect summary(index.lookup("高*", 0, Place { id: 0, is_exact: true })) == "[] of 1 and 1, more"
  expect summary(index.lookup("高*", 0, Place { id: 1, is_exact: false })) == "[] of 1 and 1"
}
