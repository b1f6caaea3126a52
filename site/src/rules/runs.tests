fn marked(text: Str) -> List<Bool> { text.bytes.map(letter => letter == 'x') }

test "a run that crosses the join is one run" {
  expect longer_than(marked("xx.x.xxx"), 4) == [Run { first: 5, length: 5 }]
  expect longer_than(marked("xx.x.xxx"), 5) == []
  expect longest(marked("xx.x.xxx")) == 5
}

test "a cycle that's all marked is longer than any limit" {
  expect longer_than(marked("xxx"), 99) == [Run { first: 0, length: none }]
  expect longest(marked("xxx")) is none
}

test "the longest run is that of the cycle written out twice" (marks: List<Bool>) {
  if not marks.has(false) { return }
  var length = 0, most = 0
  for mark in marks + marks {
    length = if mark { length + 1 } else { 0 }
    most = max(most, length)
  }

  expect longest(marks) == most
}
