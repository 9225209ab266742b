test "bands are divided at gaps that stand out, and at the widest if there are too many" {
  expect find_gaps([]).is_empty() and find_gaps([1000]).is_empty()
  expect find_gaps([1000, 1001, 1003, 1007, 1008]).is_empty()
  expect find_gaps([10, 1000, 1001, 1002, 1003, 1500]) == [1, 5]

  // Each band has three carriers, and each gap is wider than the last.
  many = List.filled_by(60, at => Hertz(100 * (at / 3 + 1).pow(2) + at % 3))
  expect find_gaps(many) == List.filled_by(15, at => Size(15 + 3 * at))
}
