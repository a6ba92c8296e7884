fn finding(expected: Size, missing: Size = 0, surplus: Size = 0, undercount: Size = 0) -> Finding {
  Finding { expected, missing, surplus, undercount }
}

test "a loss is found by the first count that misses it, and by no later one" {
  var pile = Pile { unread: 10 }
  expect pile.count(1, 10) == finding(10)
  expect pile.count(2, 8) == finding(10, missing: 2)
  expect pile.count(3, 8) == finding(8)
  expect pile.shred(4, 7) == finding(8, missing: 1)
  expect pile.missing == 3 and pile.unscanned() == 10
}

test "a fuller count doesn't bring a missing disk back" {
  var pile = Pile { unread: 10 }
  _ = pile.count(1, 9)
  expect pile.count(2, 10) == finding(9, surplus: 1)
  expect pile.missing == 1 and pile.strangers == 1
}

test "a disk that was read elsewhere explains one shortfall" {
  var pile = Pile { read_elsewhere: [9], unread: 9 }
  expect pile.count(1, 9) == finding(10)
  expect pile.count(2, 8) == finding(9, missing: 1)
}

test "a disk isn't expected once it's been shredded, and those that are shredded first leave first" {
  var pile = Pile { read_elsewhere: [4, 9, 2], unread: 1 }
  expect pile.count(1, 3) == finding(4)
  expect pile.count(3, 3) == finding(3)
  expect pile.count(5, 3) == finding(2, surplus: 1)
}

test "a total can't include a disk that was shredded elsewhere" {
  var pile = Pile { read_elsewhere: [9], unread: 9 }
  expect pile.shred(1, 10) == finding(9, surplus: 1)
}

test "a disk that was read isn't missing, whatever a count says" {
  var pile = Pile { read_here: 4, unread: 1 }
  expect pile.count(1, 2) == finding(5, missing: 1, undercount: 2)
  expect pile.expected_at(2) == 4
}

test "one stranger explains a bin's repeated surplus, but not another bin's" {
  var pile = Pile { unread: 3 }, other = Pile { unread: 2 }
  _ = pile.count(1, 4)
  _ = pile.count(2, 4)
  expect pile.strangers == 1

  _ = other.count(3, 3)
  pile.pour_in(other)
  expect pile == Pile { unread: 5, strangers: 2 }
}
