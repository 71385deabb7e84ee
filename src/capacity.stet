// What a day's capacity is. Each figure here is in hundredths of a unit for each second of the day.
//
// capacity_changes.stet has `grid_of`, which works it out for all days at once, and
// capacity_proof.stet has what only the proof of that needs.
part capacity_changes, capacity_proof

import ./counts { CountDay, Counts }
import ./dated { has_one_from }
import ./grid { Grid, Step }
import ./policy { Policy }
import ./ratings { rating_is_missing, Ratings }
import ./state { State }
import ./units { Day }

// A day's capacity as README.md defines it.
pub spec fn capacity_on(state: State, policy: Policy, day: Day) -> Int {
  if is_counted(state, day) { max(offered_by_all(state, day), 100) } else { policy.capacity * 100 }
}

// Whether any site has a count by this day.
pub spec fn is_counted(state: State, day: Day) -> Bool {
  state.counts.entries().any(((_, counts)) => counts.cores_on(day) is not none)
}

spec fn offered_by_all(state: State, day: Day) -> Int {
  state.counts.entries().sum(((site, _)) => offered_by(state, site, day))
}

pub spec fn offered_by(state: State, site: Text, day: Day) -> Int {
  ratings = state.sites.row(site) else return 0
  counts = state.counts.row(site) else return 0
  cores_times_speed(ratings, counts, day)
}

// A site with no count yet adds nothing.
spec fn cores_times_speed(ratings: Ratings, counts: Counts, day: Day) -> Int {
  (counts.cores_on(day) else 0) * (ratings.speed_on(day)?.units else 0)
}

// Whether the grid has each day's capacity right.
pub spec fn describes(grid: Grid, state: State) -> Bool {
  every day: Day {
    grid.capacity_on(day) == capacity_on(state, grid.policy, day)
      and grid.is_counted(day) == is_counted(state, day)
  }
}

// What the site with these ratings and counts offers.
pub fn site_offer(ratings: Ratings, counts: Counts, day: Day) -> Int {
  claim result == cores_times_speed(ratings, counts, day)
  claim before rating_is_missing() {
    any count in counts.entries { count.from < ratings.first_day() }
  }

  cores = counts.cores_on(day) else return 0
  speed = ratings.speed_on(day) else rating_is_missing()
  cores * speed.units
}

// The sites that have a rating on this day but no count yet, in order.
pub fn uncounted(state: State, day: Day) -> List<Text> {
  claim every site: Text {
    result.has(site)
      == (state.is_rated(site, day) and state.counts.row(site)?.cores_on(day) is none)
  }

  state.sites.all().keys().filter(site => {
    state.sites.get(site)?.speed_on(day) is not none and state.counts_at(site).cores_on(day) is none
  })
}
