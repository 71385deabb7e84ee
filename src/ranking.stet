// Turning shares and faded usage into priorities and ranks.
import ./policy { Policy }
import ./units { Amount, Share }

const top_priority = 1_000_000

pub type Priority = Int where 0 <= it <= top_priority

// Falls from the top with no usage, through half of it at the allowance, toward 0. It's
// rounded up, so that only a group with no share gets 0.
fn priority(usage: Amount, allowance: Amount) -> Priority {
  claim (result == 0) == (allowance == 0)

  if allowance == 0 { return 0 }
  top_priority - Int(top_priority * usage / (allowance + usage))
}

pub data Account { group: Text, share: Share, usage: Amount }

pub fn Account.priority(self, policy: Policy) -> Priority {
  priority(@usage, policy.allowance(@share))
}

pub proof fn less_usage_never_lowers_priority(a: Account, b: Account, policy: Policy) {
  require a.share == b.share and a.usage <= b.usage

  claim a.priority(policy) >= b.priority(policy)
}

// Priorities are rounded, so usage settles a tie between them.
data Score { priority: Priority, usage: Amount }

fn Score.beats(self, other: Score) -> Bool {
  @priority > other.priority or (@priority == other.priority and @usage < other.usage)
}

fn rank_among(scores: [Score], score: Score) -> Int {
  1 + scores.count(other => other.beats(score))
}

// Whatever beats the better of two scores beats the worse too, and so does the better one itself.
proof fn better_score_ranks_higher(scores: [Score], at: Int, worse: Score) {
  require 0 <= at < scores.size and scores[at].beats(worse)

  claim rank_among(scores, scores[at]) < rank_among(scores, worse)

  prove scores.without(at).count(other => other.beats(scores[at]))
    <= scores.without(at).count(other => other.beats(worse))
}

// Rank 1 is the best. Groups that tie share a rank.
pub data Place { account: Account, rank: Int }

// Returns a place for each account, best first. Those that tie keep their order.
pub fn rank(accounts: [Account], policy: Policy) -> List<Place> {
  claim result.size == accounts.size
  claim every account in accounts { result.any(place => place.account == account) }
  claim every i in 1..result.size { result[i - 1].rank <= result[i].rank }
  claim every a in result {
    every b in result {
      if a.account.share == b.account.share and a.account.usage < b.account.usage {
        a.rank < b.rank
      }
    }
  }

  scores =
    accounts.map(account => Score { priority: account.priority(policy), usage: account.usage })
  var places = List.filled_by(accounts.size, at => {
    Place { account: accounts[at], rank: rank_among(scores, scores[at]) }
  })

  prove every i in 0..places.size {
    every j in 0..places.size {
      if accounts[i].share == accounts[j].share and accounts[i].usage < accounts[j].usage {
        places[i].rank < places[j].rank
      }
    }
  } by {
    if accounts[i].share == accounts[j].share and accounts[i].usage < accounts[j].usage {
      less_usage_never_lowers_priority(accounts[i], accounts[j], policy)

      // So its score wins, by priority or else by usage.
      better_score_ranks_higher(scores, i, scores[j])
    }
  }

  places.sort_by(place => place.rank)
  places
}
