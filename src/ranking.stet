// Turning shares and faded usage into priorities and ranks.
import ./units { Amount, Share }

const top_priority = 1_000_000

pub type Priority = Int where 0 <= it <= top_priority

spec fn exact_priority(usage: Int, allowance: Int) -> Int {
  if allowance <= 0 or usage < 0 { 0 } else { (1_000_000 * allowance).ceil_div(allowance + usage) }
}

// Falls from the top with no usage, through half of it at the allowance, toward 0. It's
// rounded up, so that only a group with no share gets 0.
fn priority(usage: Amount, allowance: Amount) -> Priority {
  claim (result == 0) == (allowance == 0)
  claim result == exact_priority(usage, allowance)

  if allowance == 0 { return 0 }
  top_priority - Int(top_priority * usage / (allowance + usage))
}

// A group's faded usage and its allowance on one day.
pub data Account { group: Text, share: Share, usage: Amount, allowance: Amount }
  where (allowance == 0) == (share == 0)

// This holds for the accounts of one grid on one day.
pub spec fn allowances_follow_shares(accounts: [Account]) -> Bool {
  every a in accounts {
    every b in accounts {
      if a.share >= b.share { a.allowance >= b.allowance }
    }
  }
}

pub fn Account.priority(self) -> Priority {
  claim result == @promised_priority()

  priority(@usage, @allowance)
}

// The priority that README.md's formula gives.
pub spec fn Account.promised_priority(self) -> Int {
  opaque
  exact_priority(@usage, @allowance)
}

// The order that README.md gives: by priority, and then by less usage.
pub spec fn Account.goes_before(self, other: Account) -> Bool {
  (mine, theirs) = (@promised_priority(), other.promised_priority())
  mine > theirs or (mine == theirs and @usage < other.usage)
}

pub proof fn less_usage_never_lowers_priority(a: Account, b: Account) {
  require a.allowance >= b.allowance and a.usage <= b.usage

  claim a.promised_priority() >= b.promised_priority()

  priority_is_monotonic(a.usage, a.allowance, b.usage, b.allowance)
}

proof fn priority_is_monotonic(less: Int, larger: Int, more: Int, smaller: Int) {
  require 0 <= less <= more, 0 <= smaller <= larger

  claim exact_priority(less, larger) >= exact_priority(more, smaller)

  if smaller > 0 {
    spec better = exact_priority(less, larger)
    prove better * (larger + less) >= 1_000_000 * larger
    prove 0 <= better <= 1_000_000        // So a smaller allowance costs the right side no less.
    prove better * more >= better * less  // And more usage only adds to the left.

    // So `better` is at least the worse priority before that's rounded up.
    prove better * (smaller + more) >= 1_000_000 * smaller
  }
}

// Priorities are rounded, so usage settles a tie between them.
data Score { priority: Priority, usage: Amount }

fn Score.beats(self, other: Score) -> Bool {
  @priority > other.priority or (@priority == other.priority and @usage < other.usage)
}

fn rank_among(scores: [Score], score: Score) -> Int {
  1 + scores.count(other => other.beats(score))
}

// Rank 1 is the best. Groups that tie share a rank.
pub data Place { account: Account, rank: Int }

pub spec fn Account.rank_in(self, accounts: [Account]) -> Int {
  1 + accounts.count(other => other.goes_before(self))
}

// Returns a place for each account, best first. Those that tie keep their order.
pub fn rank(accounts: [Account]) -> List<Place> {
  proved require allowances_follow_shares(accounts)

  claim result.size == accounts.size
  claim every account in accounts { result.any(place => place.account == account) }
  claim every place in result { accounts.has(place.account) }
  claim every i in 1..result.size { result[i - 1].rank <= result[i].rank }
  claim every place in result { place.rank == place.account.rank_in(accounts) }
  claim every a in result {
    every b in result {
      if a.account.share == b.account.share and a.account.usage < b.account.usage {
        a.rank < b.rank
      }
    }
  }

  scores = accounts.map(account => Score { priority: account.priority(), usage: account.usage })
  var places = List.filled_by(accounts.size, at => {
    Place { account: accounts[at], rank: rank_among(scores, scores[at]) }
  })

  prove every i in 0..places.size { places[i].rank == accounts[i].rank_in(accounts) }
  prove every i in 0..places.size {
    every j in 0..places.size {
      if accounts[i].share == accounts[j].share and accounts[i].usage < accounts[j].usage {
        places[i].rank < places[j].rank
      }
    }
  } by {
    ranks_are_fair(accounts, i, j)
  }

  places.sort_by(place => place.rank)
  places
}

// What no group should ever have to complain of, whatever the formula for priorities is.
pub proof fn ranks_are_fair(accounts: [Account], i: Int, j: Int) {
  require allowances_follow_shares(accounts), 0 <= i < accounts.size, 0 <= j < accounts.size

  spec (a, b) = (accounts[i], accounts[j])
  spec (a_rank, b_rank) = (a.rank_in(accounts), b.rank_in(accounts))

  claim if a.share == b.share and a.usage == b.usage { a_rank == b_rank }
  claim if a.share >= b.share and a.usage < b.usage { a_rank < b_rank }
  claim if a.share >= b.share and a.usage == b.usage { a_rank <= b_rank }
  claim if a.share > 0 and b.share == 0 { a_rank < b_rank }

  // Shares count. Priorities have six digits, so they may not show an excess of under 0.001%.
  claim if a.share > 0 and a.usage <= a.allowance and b.usage * 100_000 >= b.allowance * 100_001 {
    a_rank < b_rank
  }

  if a.share >= b.share and a.usage <= b.usage { less_usage_never_lowers_priority(a, b) }
  ranks_follow_the_order(accounts, i, j)
}

// Whatever goes before the better of two goes before the worse too, and so does the better itself.
proof fn ranks_follow_the_order(accounts: [Account], i: Int, j: Int) {
  require 0 <= i < accounts.size, 0 <= j < accounts.size

  spec (a, b) = (accounts[i], accounts[j])
  claim if a.goes_before(b) { a.rank_in(accounts) < b.rank_in(accounts) }
  claim if not b.goes_before(a) { a.rank_in(accounts) <= b.rank_in(accounts) }
}
