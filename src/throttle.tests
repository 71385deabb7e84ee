// A share of 50% has an allowance of 43,200,000 hundredths here.
const grid = Policy { capacity: 1, fade: 10 }

fn cap_at(share: Share, usage: Amount) -> Share? { cap(Account { group: "g", share, usage }, grid) }

test "a throttle starts just over the allowance, and tightens with usage" {
  expect cap_at(50, 43_200_000) is none
  expect cap_at(50, 43_200_001) == 50
  expect cap_at(50, 86_400_000) == 25
  expect cap_at(50, 1_000_000_000_000_000) == 0.01
}

test "a group with no share is stopped by any usage" {
  expect cap_at(0, 0) is none and cap_at(0, 1) == 0
}
