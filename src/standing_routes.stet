// The routes that show where groups stand today.
import error
import format { Flat }
import json { Json }
import settings
import time { Date }
import server/http { Request, SignedIn }
import server/verbs { Verbs }
import ./access
import ./capacity
import ./fading { Fade }
import ./grid { a_larger_share_has_no_less, Grid }
import ./policy { Policy }
import ./ranking { Account }
import ./state { database, State }
import ./throttle
import ./units { amount_text, Name, Share }
import ./usage

pub fn add_routes(edit router: http.Router<Text>) {
  // These read all of history. Without a time limit of their own, they'd be stopped after 250 ms of
  // CPU time whenever the server was short of memory.
  router.with(http.Options { time_limit: 30s }, long_reads => {
    long_reads.read("GET /rankings", show_rankings)
    long_reads.read("GET /groups/:group", show_group)
  })
}

data Standing {
  group: Text,
  share: Share,
  faded_usage: Text,
  allowance: Text,
  priority: Int,
  throttle: Share?,
}

Standing is Json { writes_null = true }

fn standing(account: Account) -> Standing {
  Standing {
    group: account.group,
    share: account.share,
    faded_usage: amount_text(account.usage),
    allowance: amount_text(account.allowance),
    priority: account.priority(),
    throttle: throttle.cap(account),
  }
}

fn account_of(state: State, group: Text, today: Date, grid: Grid) -> Account {
  claim if succeeds {
    result.allowance == grid.allowance_on(result.share, today.day_number())
  }

  share = error.found(state.groups.get(group)).share
  Account {
    group,
    share,
    usage: usage.faded_usage(state, group, today.day_number(), grid.policy.fade),
    allowance: grid.allowance(share, today.day_number()),
  }
}

fn all_accounts(state: State, today: Date, grid: Grid) -> List<Account> {
  claim if succeeds { ranking.allowances_follow_shares(result) }

  accounts = state.groups.all().keys().map(group => account_of(state, group, today, grid))
  prove every a in accounts {
    every b in accounts {
      if a.share >= b.share { a.allowance >= b.allowance }
    }
  } by {
    if a.share >= b.share {
      a_larger_share_has_no_less(grid, a.share, b.share, today.day_number())
    }
  }

  accounts
}

data RankView { rank: Int, standing: Flat<Standing> }
data RankingsView is Json { date: Date, capacity: Text, daily_fade: Fade, groups: List<RankView> }

fn show_rankings(_: SignedIn<Text>, request: Request) -> RankingsView {
  (policy, today) = (settings.Given<Policy>.get(), time.date(Clock.now()))
  database.read(request, state => {
    grid = capacity.grid_of(state, policy)
    groups = ranking.rank(all_accounts(state, today, grid)).map(place => {
      RankView { rank: place.rank, standing: Flat(standing(place.account)) }
    })

    offered = grid.capacity(today.day_number())
    RankingsView { date: today, capacity: amount_text(offered), daily_fade: policy.fade, groups }
  })
}

data GroupView {
  date: Date,
  daily_fade: Fade,
  standing: Flat<Standing>,
  days_to_recover: Int,
  recovers_on: Date?,
}

GroupView is Json { writes_null = true }

fn show_group(caller: SignedIn<Text>, request: Request, group: Name) -> GroupView {
  (policy, today) = (settings.Given<Policy>.get(), time.date(Clock.now()))
  database.read(request, state => {
    access.check_leader(state, caller, group)
    grid = capacity.grid_of(state, policy)
    account = account_of(state, group, today, grid)
    days = throttle.days_to_recover(account, grid, today.day_number())
    recovery = today.plus_days(days) else panic("any usage fades within 2,000 years")
    GroupView {
      date: today,
      daily_fade: policy.fade,
      standing: Flat(standing(account)),
      days_to_recover: days,
      recovers_on: if days == 0 { none } else { recovery },
    }
  })
}
