test "a share of the roll is rounded up, and more than half isn't half" {
  half = Quorum { comparison: :at_least, numerator: 1, denominator: 2 }
  expect [0, 1, 9, 10].map(size => half.required_attendance(size)) == [1, 1, 5, 5]

  majority = Quorum { ..half, comparison: :more_than }
  expect [0, 1, 9, 10].map(size => majority.required_attendance(size)) == [1, 1, 5, 6]
}

test "the minimum holds even if the roll is smaller" {
  third = Quorum { comparison: :at_least, numerator: 1, denominator: 3, minimum: 7 }
  expect [4, 21, 22].map(size => third.required_attendance(size)) == [7, 7, 8]
}
