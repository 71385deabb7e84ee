import ./policy { Policy }
import ./units { Amount }

// A share of 50% has an allowance of 43,200,000 hundredths here.
const smallest = Policy { capacity: 1, fade: 10 }

fn cap_at(share: Share, usage: Amount) -> Share? {
  cap(Account { group: "g", share, usage, allowance: smallest.allowance(share) })
}

test "a throttle starts just over the allowance, and tightens with usage" {
  expect cap_at(50, 43_200_000) is none
  expect cap_at(50, 43_200_001) == 50
  expect cap_at(50, 86_400_000) == 25
  expect cap_at(50, 1_000_000_000_000_000) == 0.01
}

test "a group with no share is stopped by any usage" {
  expect cap_at(0, 0) is none and cap_at(0, 1) == 0
}

// The proofs don't rule out an overflow. 2^100 is more than 1,000 full sites could ever charge.
test "the largest usage has a priority and a throttle, at the largest allowance" {
  largest = Policy { capacity: 1_000_000_000_000, fade: 0.01 }
  account = Account {
    group: "g",
    share: 100,
    usage: i128(1) << 100,
    allowance: largest.allowance(100),
  }

  expect account.priority() == 1 and cap(account) == 0.01
}

fn days_at(share: Share, usage: Amount, policy: Policy) -> Int {
  account = Account { group: "g", share, usage, allowance: policy.allowance(share) }
  days_to_recover(account, Grid(policy), 0)
}

test "days are counted until usage is at the allowance or under it" {
  usages: List<Amount> = [43_200_000, 43_200_001, 48_000_001, 48_000_002]
  expect usages.map(usage => days_at(50, usage, smallest)) == [0, 1, 1, 2]
  expect days_at(0, 1000, Policy { capacity: 1, fade: 100 }) == 1
}

// 2^100 is more than 1,000 full sites could ever charge, and the date has to be before 9999.
test "the largest usage at the slowest fade is gone within 2,000 years" {
  expect days_at(0, i128(1) << 100, Policy { capacity: 1, fade: 0.01 }) < 2000 * 365
}
