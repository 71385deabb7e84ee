// The rules in NOTES.md that compare two days or two states, stated of `usage_on`, which is the
// faded usage that the routes show. Nothing here runs.
part of usage

import ./capacity
import ./fading { left_after }
import ./grid { Grid }
import ./jobs { Job }
import ./reporting { refusal_due }
import ./units { Share }

// A group's total for any day moves by just as much as its charge at the corrected site does.
pub proof fn a_correction_moves_only_its_sites_part(
  before: State,
  after: State,
  site: Text,
  group: Text,
  day: Day,
) {
  require after.only_rerates(before, site)

  claim day_total(after, group, day) - after.charged(group, site, day)
    == day_total(before, group, day) - before.charged(group, site, day)

  total_splits_at(before, site, group, day)

  // So each total is this site's part plus the rest, and the rest is the same in both.
  total_splits_at(after, site, group, day)
  prove charged_elsewhere(after.sites.entries(), before.ledger, site, group, day)
    == charged_elsewhere(before.sites.entries(), before.ledger, site, group, day)
}

spec fn charged_elsewhere(
  sites: [(Text, Ratings)],
  ledger: Ledger,
  site: Text,
  group: Text,
  day: Day,
) -> Int {
  sites.sum(((name, ratings)) => if name == site {
    0
  } else {
    price(ratings, day, ledger.used(group, name, day))
  })
}

proof fn total_splits_at(state: State, site: Text, group: Text, day: Day) {
  spec sites = state.sites.entries()
  claim day_total(state, group, day)
    == state.charged(group, site, day) + charged_elsewhere(sites, state.ledger, site, group, day)

  if sites.find_where(((name, _)) => name == site) is some(at) {
    sum_differs_at(
      sites,
      at,
      ((name, _)) => state.charged(group, name, day),
      ((name, ratings)) => if name == site {
        0
      } else {
        price(ratings, day, state.ledger.used(group, name, day))
      },
    )
  }
}

pub proof fn a_correction_spares_groups_that_ran_elsewhere(
  before: State,
  after: State,
  site: Text,
  group: Text,
  today: Day,
  fade: Fade,
) {
  require after.only_rerates(before, site)
  require every day: Day { before.ledger.used(group, site, day) == 0 }
  decreases today - earliest_day

  claim usage_on(after, group, today, fade) == usage_on(before, group, today, fade)

  a_correction_moves_only_its_sites_part(before, after, site, group, today)
  if today > earliest_day {
    a_correction_spares_groups_that_ran_elsewhere(before, after, site, group, today - 1, fade)
  }
}

// A group that keeps to its share is never throttled: this keeps it within its allowance, and
// `throttle.cap` claims to throttle only a group that's over that.
pub proof fn keeping_to_a_share_stays_within_the_allowance(
  state: State,
  group: Text,
  share: Share,
  today: Day,
  grid: Grid,
) {
  require capacity.describes(grid, state)

  // A day of the whole grid is its capacity * 86,400, and both sides are in hundredths.
  require every day: Day {
    day > today
      or day_total(state, group, day) * 10_000
        <= capacity.capacity_on(state, grid.policy, day) * 86_400 * share.units
  }

  decreases today - earliest_day

  claim usage_on(state, group, today, grid.policy.fade) <= grid.allowance_on(share, today)

  if today > earliest_day {
    keeping_to_a_share_stays_within_the_allowance(state, group, share, today - 1, grid)
  }
}

// `throttle.days_to_recover` forecasts by `left_after`. Other groups may do as they like meanwhile.
pub proof fn a_group_that_stops_fades_as_forecast(
  now: State,
  later: State,
  group: Text,
  today: Day,
  then: Day,
  fade: Fade,
) {
  require today <= then
  require every day: Day {
    day_total(later, group, day) == if day <= today { day_total(now, group, day) } else { 0 }
  }

  decreases then - earliest_day

  claim usage_on(later, group, then, fade)
    == left_after(usage_on(now, group, today, fade), fade, then - today)

  if then > today {
    a_group_that_stops_fades_as_forecast(now, later, group, today, then - 1, fade)
  }
}

// `throttle.days_to_recover` forecasts the allowance from today's grid. Whatever is reported
// meanwhile, the grid that's worked out on a later day gives the same.
pub proof fn the_allowance_comes_out_as_forecast(
  now: State,
  later: State,
  grid_now: Grid,
  grid_later: Grid,
  share: Share,
  then: Day,
) {
  require capacity.describes(grid_now, now), capacity.describes(grid_later, later)
  require identical(now.sites, later.sites), identical(now.counts, later.counts)
  require grid_now.policy == grid_later.policy
  decreases then - earliest_day

  claim grid_later.allowance_on(share, then) == grid_now.allowance_on(share, then)

  if grid_now.is_counted(then) {
    the_allowance_comes_out_as_forecast(now, later, grid_now, grid_later, share, then - 1)
  }
}

pub proof fn a_count_changes_no_usage(
  before: State,
  after: State,
  counted: Text,
  group: Text,
  today: Day,
  fade: Fade,
) {
  require after.only_recounts(before, counted)
  decreases today - earliest_day

  claim every site: Text {
    after.charged(group, site, today) == before.charged(group, site, today)
  }

  claim usage_on(after, group, today, fade) == usage_on(before, group, today, fade)

  if today > earliest_day {
    a_count_changes_no_usage(before, after, counted, group, today - 1, fade)
  }
}

pub proof fn a_count_refuses_no_job(
  before: State,
  after: State,
  counted: Text,
  site: Text,
  id: Text,
  job: Job,
  now: Int,
) {
  require after.only_recounts(before, counted)

  claim refusal_due(after, site, id, job, now) == refusal_due(before, site, id, job, now)
}

// So a standing on data from before there were counts is what it always was.
pub proof fn with_no_counts_the_allowance_is_the_settings(
  state: State,
  grid: Grid,
  share: Share,
  today: Day,
) {
  require capacity.describes(grid, state)
  require every site: Text { state.counts_at(site).entries.is_empty() }

  claim grid.allowance_on(share, today) == grid.policy.allowance(share)
}
