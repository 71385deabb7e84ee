import ./policy { Policy }

// Each percent of this grid has an allowance of 864,000 hundredths.
const grid = Policy { capacity: 1, fade: 10 }

fn order(accounts: [(Str, Share, Amount)]) -> Text {
  places = rank(accounts.map(((group, share, usage)) => {
    Account { group, share, usage, allowance: grid.allowance(share) }
  }))

  places.map(place => "{place.rank}:{place.account.group}").join(" ")
}

test "priority halves at the allowance" {
  expect [0, 100, 300].map(usage => priority(Amount(usage), 100)) == [1_000_000, 500_000, 250_000]
}

test "groups are ranked by usage for the size of their share" {
  expect order([("small", 10, 2_000_000), ("large", 50, 5_000_000)]) == "1:large 2:small"
}

test "a hundredth of a unit decides between equal shares, even if priorities tie" {
  expect order([("a", 50, 1002), ("b", 50, 1001)]) == "1:b 2:a"
}

test "groups that tie share a rank" {
  expect order([("a", 10, 9), ("b", 10, 5), ("c", 10, 5)]) == "1:b 1:c 3:a"
  expect order([]) == ""
}

test "a group with no share comes after one that has a share, however much that has used" {
  expect order([("none", 0, 0), ("greedy", 0.01, 1_000_000_000_000_000)]) == "1:greedy 2:none"
}

test "groups with the same share and usage tie, wherever they are in the list" {
  expect order([("a", 10, 5), ("b", 20, 1), ("c", 10, 5)]) == "1:b 2:a 2:c"
}

test "a group that's 0.001% over its allowance comes after a larger one that's within its own" {
  expect order([("over", 10, 8_640_087), ("within", 50, 43_200_000)]) == "1:within 2:over"

  // A smaller excess can round to the same priority, and then less usage wins. See NOTES.md.
  expect order([("over", 10, 8_640_001), ("within", 50, 43_200_000)]) == "1:over 2:within"
}
