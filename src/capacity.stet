// Adding up the sites' counts and ratings into the grid's capacity.
import ./charges
import ./counts { CountDay, Counts }
import ./grid { Grid, Step }
import ./policy { Policy }
import ./ratings { Ratings }
import ./state { State }
import ./units { Day }

// A site's cores times its speed, in hundredths. A site with no count yet adds nothing.
pub spec fn offer_at(state: State, site: Text, day: Day) -> Int {
  (state.counts.row(site)?.cores_on(day) else 0)
    * (state.sites.row(site)?.speed_on(day)?.units else 0)
}

spec fn sum_of_offers(state: State, sites: [(Text, Counts)], day: Day) -> Int {
  sites.sum(((site, _)) => offer_at(state, site, day))
}

spec fn total_offer(state: State, day: Day) -> Int {
  sum_of_offers(state, state.counts.entries(), day)
}

spec fn any_counted(sites: [(Text, Counts)], day: Day) -> Bool {
  sites.any(((_, counts)) => counts.cores_on(day) is not none)
}

// Whether any site has a count by this day.
pub spec fn is_counted(state: State, day: Day) -> Bool { any_counted(state.counts.entries(), day) }

spec fn offered_on(state: State, day: Day) -> Int? {
  if is_counted(state, day) { total_offer(state, day) } else { none }
}

// A day's capacity as README.md defines it, in hundredths.
pub spec fn capacity_on(state: State, policy: Policy, day: Day) -> Int {
  if is_counted(state, day) { max(total_offer(state, day), 100) } else { policy.capacity * 100 }
}

pub spec fn describes(grid: Grid, state: State) -> Bool {
  every day: Day {
    grid.capacity_on(day) == capacity_on(state, grid.policy, day)
      and grid.is_counted(day) == is_counted(state, day)
  }
}

// A forecast may look centuries ahead, so this doesn't add up every site for every day. It only
// visits the days on which a site's offer may change.
pub fn grid_of(state: State, policy: Policy) -> Grid {
  claim result.policy == policy and describes(result, state)
  claim before charges.day_has_no_rating() { not state.is_valid() }

  changes = changes_of(state)
  days = changes.keys().sorted()
  var grid = Grid(policy), offered = 0
  spec var last: Day = -1
  for at, from in days {
    invariant grid.policy == policy and last == if at == 0 { -1 } else { days[at - 1] }
    invariant offered == total_offer(state, last)
    invariant grid.steps.size == at and (at == 0 or grid.steps[at - 1].from == last)

    // The grid is right through `last`, the latest change so far, and is level after it.
    invariant every day: Day { grid.offered_on(day) == offered_on(state, min(day, last)) }

    prove every day: Day {
      if last <= day < from { is_steady(state, last, day) }
    } by {
      if last <= day < from { steady_between_changes(state, changes, last, day) }
    }

    offered += changes[from]

    // The total was level until yesterday, so this one change makes it today's.
    prove offered_on(state, from) == some(offered)
    grid.add_step(Step { from, offered })
    spec last = from
  }

  prove every day: Day { grid.offered_on(day) == offered_on(state, day) } by {
    if last <= day { steady_between_changes(state, changes, last, day) }
  }

  grid
}

// Whether `changes` says how each day's total differs from the day before's. It may leave out a day
// with no change, unless that has the earliest count.
spec fn lists_changes(changes: Map<Day, Int>, state: State) -> Bool {
  every day: Day {
    if changes.get(day) is some(change) {
      day >= 0
        and is_counted(state, day)
        and change == total_offer(state, day) - total_offer(state, day - 1)
    } else {
      day < 0 or is_steady(state, day - 1, day)
    }
  }
}

spec fn is_steady(state: State, from: Day, to: Day) -> Bool {
  total_offer(state, from) == total_offer(state, to)
    and is_counted(state, from) == is_counted(state, to)
}

proof fn steady_between_changes(state: State, changes: Map<Day, Int>, from: Day, to: Day) {
  require lists_changes(changes, state), -1 <= from <= to
  require every day: Day {
    if from < day <= to { not changes.has(day) }
  }

  decreases to - from

  claim is_steady(state, from, to)

  if from < to { steady_between_changes(state, changes, from, to - 1) }
}

fn changes_of(state: State) -> Map<Day, Int> {
  claim lists_changes(result, state)
  claim before charges.day_has_no_rating() { not state.is_valid() }

  var changes = Map<Day, Int>()
  spec sites = state.counts.entries()
  for done, site in state.counts.all().keys() {
    invariant every day: Day {
      if changes.has(day) { day >= 0 and any_counted(sites[..done], day) }
    }

    invariant every day: CountDay {
      (changes.get(day) else 0)
        == sum_of_offers(state, sites[..done], day) - sum_of_offers(state, sites[..done], day - 1)
    }

    invariant every day: CountDay {
      changes.has(day) or any_counted(sites[..done], day) == any_counted(sites[..done], day - 1)
    }

    ratings = state.sites.get(site) else charges.day_has_no_rating()
    add_changes(edit changes, ratings, state.counts_at(site))
  }

  changes
}

fn add_changes(edit changes: Map<Day, Int>, ratings: Ratings, counts: Counts) {
  claim every day: Day {
    changes.has(day) == ((old changes).has(day) or may_change(ratings, counts, day))
  }

  claim every day: CountDay {
    (changes.get(day) else 0)
      == ((old changes).get(day) else 0)
        + exact_offer(ratings, counts, day)
        - exact_offer(ratings, counts, day - 1)
  }

  claim before charges.day_has_no_rating() {
    any count in counts.entries { count.from < ratings.first_day() }
  }

  days = change_days(ratings, counts)
  for day in days {
    invariant every d: Day {
      changes.has(d) == ((old changes).has(d) or (days.has(d) and not _rest.has(d)))
    }

    invariant every d: CountDay {
      (changes.get(d) else 0)
        == ((old changes).get(d) else 0)
          + if days.has(d) and not _rest.has(d) {
            exact_offer(ratings, counts, d) - exact_offer(ratings, counts, d - 1)
          } else {
            0
          }
    }

    change = offer(ratings, counts, day) - offer(ratings, counts, day - 1)
    changes.get_or_insert(day, 0) += change
  }

  prove every day: CountDay {
    days.has(day) or exact_offer(ratings, counts, day) == exact_offer(ratings, counts, day - 1)
  } by {
    site_is_steady(ratings, counts, day)
  }
}

spec fn exact_offer(ratings: Ratings, counts: Counts, day: Day) -> Int {
  (counts.cores_on(day) else 0) * (ratings.speed_on(day)?.units else 0)
}

// The hundredths of a unit that a site offers in each second of this day.
pub fn offer(ratings: Ratings, counts: Counts, day: Day) -> Int {
  claim result == exact_offer(ratings, counts, day)
  claim before charges.day_has_no_rating() {
    any count in counts.entries { count.from < ratings.first_day() }
  }

  cores = counts.cores_on(day) else return 0
  speed = ratings.speed_on(day) else charges.day_has_no_rating()
  cores * speed.units
}

// Whether this is the date of one of a site's counts, or of a rating that comes after its first.
spec fn may_change(ratings: Ratings, counts: Counts, day: Day) -> Bool {
  counts.entries.any(count => count.from == day)
    or (ratings.has_one_from(day) and counts.cores_on(day) is not none)
}

proof fn site_is_steady(ratings: Ratings, counts: Counts, day: CountDay) {
  claim may_change(ratings, counts, day) or counts.cores_on(day) == counts.cores_on(day - 1)
  claim may_change(ratings, counts, day)
    or exact_offer(ratings, counts, day) == exact_offer(ratings, counts, day - 1)

  prove ratings.has_one_from(day) or ratings.speed_on(day) == ratings.speed_on(day - 1)
}

fn change_days(ratings: Ratings, counts: Counts) -> Set<Day> {
  claim every day: Day { result.has(day) == may_change(ratings, counts, day) }

  var days = Set<Day>()
  for count in counts.entries { days.add(count.from) }
  for rating in ratings.entries {
    if counts.cores_on(rating.from) is not none { days.add(rating.from) }
  }

  days
}

// The sites that have a rating on this day but no count yet, in order.
pub fn uncounted(state: State, day: Day) -> List<Text> {
  claim every site: Text {
    result.has(site)
      == (state.is_rated(site, day) and state.counts.row(site)?.cores_on(day) is none)
  }

  state.sites.all().keys().filter(site => {
    state.sites.get(site)?.speed_on(day) is not none and state.counts_at(site).cores_on(day) is none
  })
}
