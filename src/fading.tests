test "today counts in full, and each earlier day for a fixed fraction less" {
  expect faded([], 10) == 0
  expect faded([1000], 10) == 1000
  expect faded([1000, 0, 0], 10) == 810
  expect faded([1000, 500, 7], 10) == 810 + 450 + 7
  expect faded([1000, 500, 7], 100) == 7
}

test "even the slowest fade forgets the last hundredth" { expect faded([1, 0], 0.01) == 0 }
