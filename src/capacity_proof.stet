// The terms and lemmas for proving that `grid_of` gives the capacity that's defined. Nothing here
// runs, and no rule depends on how it's worded.
part of capacity

// `offered_by_all` and `is_counted`, for just the sites that a loop has been through.
spec fn offered_by_these(state: State, sites: [(Text, Counts)], day: Day) -> Int {
  sites.sum(((site, _)) => offered_by(state, site, day))
}

spec fn any_is_counted(sites: [(Text, Counts)], day: Day) -> Bool {
  sites.any(((_, counts)) => counts.cores_on(day) is not none)
}

// What `Grid.offered_on` has to come to.
spec fn offered_if_counted(state: State, day: Day) -> Int? {
  if is_counted(state, day) { offered_by_all(state, day) } else { none }
}

// Whether `changes` says how each day's total differs from the day before's. It may leave out a day
// with no change, unless that has the earliest count.
spec fn lists_changes(changes: Map<Day, Int>, state: State) -> Bool {
  every day: Day {
    if changes.get(day) is some(change) {
      day >= 0
        and is_counted(state, day)
        and change == offered_by_all(state, day) - offered_by_all(state, day - 1)
    } else {
      day < 0 or is_steady(state, day - 1, day)
    }
  }
}

spec fn is_steady(state: State, from: Day, to: Day) -> Bool {
  offered_by_all(state, from) == offered_by_all(state, to)
    and is_counted(state, from) == is_counted(state, to)
}

proof fn steady_between_changes(state: State, changes: Map<Day, Int>, from: Day, to: Day) {
  require lists_changes(changes, state), -1 <= from <= to
  require every day: Day {
    if from < day <= to { not changes.has(day) }
  }

  decreases to - from

  claim is_steady(state, from, to)

  if from < to { steady_between_changes(state, changes, from, to - 1) }
}

// Whether this is the date of one of a site's counts, or of a rating that comes after its first.
spec fn may_change(ratings: Ratings, counts: Counts, day: Day) -> Bool {
  has_one_from(counts.entries, day)
    or (has_one_from(ratings.entries, day) and counts.cores_on(day) is not none)
}

proof fn site_is_steady(ratings: Ratings, counts: Counts, day: CountDay) {
  claim may_change(ratings, counts, day) or counts.cores_on(day) == counts.cores_on(day - 1)
  claim may_change(ratings, counts, day)
    or cores_times_speed(ratings, counts, day) == cores_times_speed(ratings, counts, day - 1)

  prove has_one_from(ratings.entries, day) or ratings.speed_on(day) == ratings.speed_on(day - 1)
}
