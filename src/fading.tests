test "today counts in full, and each earlier day for a fixed fraction less" {
  expect faded([], 10) == 0
  expect faded([1000], 10) == 1000
  expect faded([1000, 0, 0], 10) == 810
  expect faded([1000, 500, 7], 10) == 810 + 450 + 7
  expect faded([1000, 500, 7], 100) == 7
}

test "even the slowest fade forgets the last hundredth" { expect faded([1, 0], 0.01) == 0 }

test "days are counted until usage is at the limit or under it" {
  expect [1000, 999, 900, 899].map(limit => days_to_fade(1000, Amount(limit), 10)) == [0, 1, 1, 2]
  expect days_to_fade(1000, 0, 100) == 1
}

// 2^100 is more than 1,000 full sites could ever charge, and the date has to be before 9999.
test "the largest usage at the slowest fade is gone within 2,000 years" {
  expect days_to_fade(i128(1) << 100, 0, 0.01) < 2000 * 365
}
