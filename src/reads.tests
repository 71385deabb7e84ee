// A server whose memory is full only lets a request have a little more. So what a read needs
// mustn't grow with the rows that it goes through.
import tasks
import ./capacity
import ./counts { Count, Counts }
import ./delivery
import ./jobs { Job }
import ./listing
import ./policy { Policy }
import ./ratings { Rating, Ratings }
import ./reporting
import ./state { Group, State }
import ./statements
import ./usage

type UpToTheLimit = Int where 1 <= it <= 1000
type Months = Int where 0 <= it <= 600
type Years = Int where 1 <= it <= 50

// Each site has a rating or a count in each of so many months, and a group has years of work.
data Extent {
  groups: UpToTheLimit,
  sites: UpToTheLimit,
  rated: Months,
  counted: Months,
  ran: Years,
}

const today = 20_825
const year = 365 * 86_400

fn grid_with(extent: Extent) -> State {
  var state = State {}, ratings = Ratings(Rating { from: 0, speed: 1 }), counts = Counts()
  for month in 0..extent.rated { ratings.set(Rating { from: month * 30, speed: 2 }) }
  for month in 0..extent.counted { counts.set(Count { from: month * 31, cores: month }) }
  for group in 0..extent.groups { state.groups.put("g{group}", Group { share: 0.1 }) }
  for site in 0..extent.sites {
    state.sites.put("s{site}", ratings)
    state.counts.put("s{site}", counts)
  }

  // A read keeps coming to earlier work as it goes through the sites.
  for at in 0..extent.ran {
    job = Job("g0", 1, 0, (extent.ran - 1 - at) * year, year)
    _ = reporting.record(edit state, "s{at % extent.sites}", "j{at}", job, today * 86_400)
  }

  state
}

// With a limit of 128M, this is what README.md says that a read can count on.
const allowed = tasks.Limits { memory: 1 << 20 }

fn read_within_a_megabyte(extent: Extent) {
  state = Frozen.of(grid_with(extent))
  policy = Policy { capacity: 1000, fade: 10 }
  tasks.isolated(limits: allowed, () => {
    grid = capacity.grid_of(state, policy)
    _ = usage.faded_usage(state, "g0", today, grid.policy.fade)
    _ = capacity.uncounted(state, today)
    _ = statements.for_group(state, "g0", 0, 30)
    _ = statements.for_job(state, "s0", "j0")
    _ = listing.runs_after(state, "s0", "")
    _ = delivery.for_site(state, "s0", today - 30, today)
  })
}

test "a read needs little memory, however many rows it goes through" (extent: Extent) {
  set_time_limit(5m)
  read_within_a_megabyte(extent)
}

test "a read needs little memory on the largest of those grids" {
  read_within_a_megabyte(Extent { groups: 1000, sites: 1000, rated: 600, counted: 600, ran: 50 })
}

// The capacity has a step for each date, and README.md gives the memory that those take.
test "with 16M more for each 1,000 dates past 5,000, the capacity can still be worked out" {
  dates = each(5000, 8200, 16_400, 32_800, 65_600)
  var state = State {}
  for day in 0..dates {
    site = "s{day % 1000}"
    _ = state.rate_site(site, Rating { from: 0, speed: 1 })
    expect state.set_count(site, Count { from: day, cores: day % 7 })
  }

  frozen = Frozen.of(state)
  memory_limit = (128 << 20) + (16 << 20) * (dates - 5000) / 1000
  tasks.isolated(limits: tasks.Limits { memory: memory_limit / 128 }, () => {
    grid = capacity.grid_of(frozen, Policy { capacity: 1000, fade: 10 })
    expect grid.steps.size == dates
  })
}
