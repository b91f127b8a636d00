fn Equivalences.make(edit self, change: Change) { @apply(@plan(change, _ => 1)) }

fn Equivalences.are_equal(self, first: Str, second: Str) -> Bool {
  @standard(parse_one(first)) == @standard(parse_one(second))
}

test "approvals chain, and a withdrawal breaks the chain" {
  var list = Equivalences.new()
  list.make(:approve("斉", "斎"))
  list.make(:approve("斎", "齋"))
  expect list.are_equal("斉", "齋") and not list.are_equal("斉", "齊")

  list.make(:withdraw("斎", "斉"))
  expect list.are_equal("斎", "齋") and not list.are_equal("斉", "齋")
  expect list.pairs() == [("斎", "齋")]
}

test "a withdrawn pair stays equal while another path links it" {
  var list = Equivalences.new()
  for (first, second) in [("辺", "邊"), ("邊", "邉"), ("邉", "辺")] {
    list.make(:approve(first, second))
  }

  list.make(:withdraw("辺", "邊"))
  expect list.are_equal("辺", "邊")
  expect list.make(:withdraw("辺", "邊")) fails :not_approved
}

test "one withdrawal undoes a pair that was approved twice" {
  var list = Equivalences.new()
  list.make(:approve("高", "髙"))
  list.make(:approve("髙", "高"))
  list.make(:withdraw("高", "髙"))
  expect not list.are_equal("高", "髙") and list.pairs() == []
}

test "a pair has to be two different characters" {
  var list = Equivalences.new()
  expect list.make(:approve("高橋", "髙")) fails :not_one_character("高橋")
  expect list.make(:withdraw("高", "")) fails :not_one_character("")
  expect list.make(:approve("高", "高")) fails :same_character
}

test "the cheaper side moves, whichever way round the pair is written" {
  (first, second) = each(("高", "髙"), ("髙", "高"))
  rare = parse_one("髙")
  var list = Equivalences.new()
  for change in [Change.approve(first, second), Change.withdraw(first, second)] {
    plan = list.plan(change, character => if character == rare { 1 } else { 100 })
    expect (try plan.regrouping).characters.keys() == [rare]
    list.apply(plan)
  }
}

test "in a tie, the class of the second character moves" {
  (first, second) = each(("高", "髙"), ("髙", "高"))
  var list = Equivalences.new()
  for change in [Change.approve(first, second), Change.withdraw(first, second)] {
    plan = list.plan(change, _ => 1)
    expect (try plan.regrouping).characters.keys() == [parse_one(second)]
    list.apply(plan)
  }
}
