fn bounds_from_first(limits: List<Limit>) -> List<Int?> {
  Network(limits, 4).extend(Reach(0, 4)).bounds
}

test "limits add up along the tightest chain, even if it's the last to be found" {
  expect bounds_from_first([
    Limit { from: 0, to: 1, at_most: 5 },
    Limit { from: 1, to: 3, at_most: 1 },
    Limit { from: 0, to: 2, at_most: 6 },
    Limit { from: 2, to: 1, at_most: -4 },
  ]) == [0, 2, 6, 3]
}

test "a limit only counts one way, and a circle of them adds nothing" {
  expect bounds_from_first([
    Limit { from: 0, to: 1, at_most: 2 },
    Limit { from: 1, to: 0, at_most: -2 },
    Limit { from: 2, to: 0, at_most: 1 },
  ]) == [0, 2, none, none]
}
