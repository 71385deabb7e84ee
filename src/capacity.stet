// Adding up the sites' counts and ratings into the grid's capacity.
import ./charges
import ./counts { Counts }
import ./grid { Grid, Step }
import ./policy { Policy }
import ./ratings { Ratings }
import ./state { State }
import ./units { Day }

// A site's cores times its speed, in hundredths. A site with no count yet adds nothing.
pub spec fn offer_at(state: State, site: Text, day: Day) -> Int {
  (state.counts.row(site)?.cores_on(day) else 0)
    * (state.sites.row(site)?.speed_on(day)?.units else 0)
}

spec fn total_offer(state: State, day: Day) -> Int {
  state.counts.entries().sum(((site, _)) => offer_at(state, site, day))
}

// Whether any site has a count by this day.
pub spec fn is_counted(state: State, day: Day) -> Bool {
  state.counts.entries().any(((_, counts)) => counts.cores_on(day) is not none)
}

// A day's capacity as README.md defines it, in hundredths.
pub spec fn capacity_on(state: State, policy: Policy, day: Day) -> Int {
  if is_counted(state, day) { max(total_offer(state, day), 100) } else { policy.capacity * 100 }
}

pub spec fn describes(grid: Grid, state: State) -> Bool {
  every day: Day {
    grid.capacity_on(day) == capacity_on(state, grid.policy, day)
      and grid.is_counted(day) == is_counted(state, day)
  }
}

// A forecast may look centuries ahead, so this doesn't add up every site for every day. It only
// visits the days on which a site's offer may change.
pub fn grid_of(state: State, policy: Policy) -> Grid {
  claim result.policy == policy and describes(result, state)

  var changes = Map<Day, Int>()
  for (site, counts) in state.counts.all().to_list() {
    ratings = state.sites.get(site) else charges.day_has_no_rating()
    for day in change_days(ratings, counts) {
      change = offer(ratings, counts, day) - offer(ratings, counts, day - 1)
      changes.get_or_insert(day, 0) += change
    }
  }

  var grid = Grid(policy), offered = 0
  for day in changes.keys().sorted() {
    offered += changes[day]
    grid.add_step(Step { from: day, offered })
  }

  grid
}

// The hundredths of a unit that a site offers in each second of this day.
pub fn offer(ratings: Ratings, counts: Counts, day: Day) -> Int {
  cores = counts.cores_on(day) else return 0
  speed = ratings.speed_on(day) else charges.day_has_no_rating()
  cores * speed.units
}

// The dates of a site's counts, and of the ratings that come after its first count.
fn change_days(ratings: Ratings, counts: Counts) -> Set<Day> {
  var days = Set<Day>()
  for count in counts.entries { days.add(count.from) }
  for rating in ratings.entries {
    if counts.cores_on(rating.from) is not none { days.add(rating.from) }
  }

  days
}

// The sites that have a rating on this day but no count yet, in order.
pub fn uncounted(state: State, day: Day) -> List<Text> {
  claim every site: Text {
    result.has(site)
      == (state.is_rated(site, day) and state.counts.row(site)?.cores_on(day) is none)
  }

  state.sites.all().keys().filter(site => {
    state.sites.get(site)?.speed_on(day) is not none and state.counts_at(site).cores_on(day) is none
  })
}
