// A share of 50% has an allowance of 43,200,000 hundredths here.
const grid = Policy { capacity: 1, fade: 10 }

fn cap_at(share: Share, usage: Amount) -> Share? {
  cap(Account { group: "g", share, usage, allowance: grid.allowance(share) })
}

test "a throttle starts just over the allowance, and tightens with usage" {
  expect cap_at(50, 43_200_000) is none
  expect cap_at(50, 43_200_001) == 50
  expect cap_at(50, 86_400_000) == 25
  expect cap_at(50, 1_000_000_000_000_000) == 0.01
}

test "a group with no share is stopped by any usage" {
  expect cap_at(0, 0) is none and cap_at(0, 1) == 0
}

// The proofs don't rule out an overflow. 2^100 is more than 1,000 full sites could ever charge.
test "the largest usage has a priority and a throttle, at the largest allowance" {
  largest = Policy { capacity: 1_000_000_000_000, fade: 0.01 }
  account = Account {
    group: "g",
    share: 100,
    usage: i128(1) << 100,
    allowance: largest.allowance(100),
  }

  expect account.priority() == 1 and cap(account) == 0.01
}
