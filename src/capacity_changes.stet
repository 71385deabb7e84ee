// Working out every day's capacity, from the days on which it changes.
part of capacity

// A forecast may look centuries ahead, so this doesn't add up every site for every day. It only
// visits the days on which a site's offer may change.
pub fn grid_of(state: State, policy: Policy) -> Grid {
  claim result.policy == policy and describes(result, state)
  claim before rating_is_missing() { not state.is_valid() }

  changes = changes_of(state)
  days = changes.keys().sorted()
  var grid = Grid(policy), offered = 0
  spec var last: Day = -1
  for at, from in days {
    invariant grid.policy == policy and last == if at == 0 { -1 } else { days[at - 1] }
    invariant offered == offered_by_all(state, last)
    invariant grid.steps.size == at and (at == 0 or grid.steps[at - 1].from == last)

    // The grid is right through `last`, the latest change so far, and is level after it.
    invariant every day: Day {
      grid.offered_on(day) == offered_if_counted(state, min(day, last))
    }

    prove every day: Day {
      if last <= day < from { is_steady(state, last, day) }
    } by {
      if last <= day < from { steady_between_changes(state, changes, last, day) }
    }

    offered += changes[from]

    // The total was level until yesterday, so this one change makes it today's.
    prove offered_if_counted(state, from) == some(offered)
    grid.add_step(Step { from, offered })
    spec last = from
  }

  prove every day: Day { grid.offered_on(day) == offered_if_counted(state, day) } by {
    if last <= day { steady_between_changes(state, changes, last, day) }
  }

  grid
}

// How the sites' total differs from the day before's, on each day that it may.
fn changes_of(state: State) -> Map<Day, Int> {
  claim lists_changes(result, state)
  claim before rating_is_missing() { not state.is_valid() }

  var changes = Map<Day, Int>()
  spec sites = state.counts.entries()
  for done, site in state.counts.all().keys() {
    invariant every day: Day {
      if changes.has(day) { day >= 0 and any_is_counted(sites[..done], day) }
    }

    invariant every day: CountDay {
      (changes.get(day) else 0)
        == offered_by_these(state, sites[..done], day)
          - offered_by_these(state, sites[..done], day - 1)
    }

    invariant every day: CountDay {
      changes.has(day)
        or any_is_counted(sites[..done], day) == any_is_counted(sites[..done], day - 1)
    }

    ratings = state.sites.get(site) else rating_is_missing()
    add_changes(edit changes, ratings, state.counts_at(site))
  }

  changes
}

fn add_changes(edit changes: Map<Day, Int>, ratings: Ratings, counts: Counts) {
  claim every day: Day {
    changes.has(day) == ((old changes).has(day) or may_change(ratings, counts, day))
  }

  claim every day: CountDay {
    (changes.get(day) else 0)
      == ((old changes).get(day) else 0)
        + cores_times_speed(ratings, counts, day)
        - cores_times_speed(ratings, counts, day - 1)
  }

  claim before rating_is_missing() {
    any count in counts.entries { count.from < ratings.first_day() }
  }

  days = change_days(ratings, counts)
  for day in days {
    invariant every d: Day {
      changes.has(d) == ((old changes).has(d) or (days.has(d) and not _rest.has(d)))
    }

    invariant every d: CountDay {
      (changes.get(d) else 0)
        == ((old changes).get(d) else 0)
          + if days.has(d) and not _rest.has(d) {
            cores_times_speed(ratings, counts, d) - cores_times_speed(ratings, counts, d - 1)
          } else {
            0
          }
    }

    change = site_offer(ratings, counts, day) - site_offer(ratings, counts, day - 1)
    changes.get_or_insert(day, 0) += change
  }

  prove every day: CountDay {
    days.has(day)
      or cores_times_speed(ratings, counts, day) == cores_times_speed(ratings, counts, day - 1)
  } by {
    site_is_steady(ratings, counts, day)
  }
}

fn change_days(ratings: Ratings, counts: Counts) -> Set<Day> {
  claim every day: Day { result.has(day) == may_change(ratings, counts, day) }

  var days = Set<Day>()
  for count in counts.entries { days.add(count.from) }
  for rating in ratings.entries {
    if counts.cores_on(rating.from) is not none { days.add(rating.from) }
  }

  days
}
