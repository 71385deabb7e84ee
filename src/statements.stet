// What was charged for one job, or for a group's month.
import ./charges { Bill, Charge }
import ./jobs { Job }
import ./ratings { rating_is_missing, Ratings }
import ./state { State }
import ./units { Amount, Day }

// Returns a stored run and its bill, or none if the site has no run with that name.
pub fn for_job(state: State, site: Text, name: Text) -> (Job, Bill)? {
  claim (result is none) == (state.jobs.row((site, name)) is none)
  claim if result is some((job, bill)) {
    state.jobs.row((site, name)) == job
      and state.sites.row(site) is some(ratings)
      and bill == charges.bill_for(job, ratings)
  }

  claim before rating_is_missing() { not state.is_valid() }

  job = try state.jobs.get((site, name))
  ratings = state.sites.get(site) else rating_is_missing()
  (job, charges.bill_for(job, ratings))
}

pub data Line { site: Text, charge: Charge }
pub data Statement { lines: List<Line>, total: Amount }

spec fn Line.is_right(self, state: State, group: Text) -> Bool {
  Charge { day, core_seconds, speed, amount } = @charge
  core_seconds > 0
    and core_seconds == state.ledger.used(group, @site, day)
    and state.sites.row(@site)?.speed_on(day) == speed
    and amount == state.charged(group, @site, day)
}

spec fn site_total(state: State, group: Text, site: Text, first: Day, end: Int) -> Int {
  range_list(first, end)
    .sum(day => if Day.of(day) is some(d) { state.charged(group, site, d) } else { 0 })
}

// Returns a line for each site and day, from `first` through `last`, that the group has work on.
pub fn for_group(state: State, group: Text, first: Day, last: Day) -> Statement {
  require first <= last

  claim every line in result.lines {
    line.is_right(state, group) and first <= line.charge.day <= last
  }

  claim every site: Text, day: Day {
    if first <= day <= last and state.charged(group, site, day) > 0 {
      any line in result.lines { line.site == site and line.charge.day == day }
    }
  }

  // So nothing is listed twice.
  claim result.total == result.lines.sum(line => line.charge.amount)
  claim result.total
    == state.sites.entries().sum(((site, _)) => site_total(state, group, site, first, last + 1))
  claim before rating_is_missing() { not state.is_valid() }

  var lines = List<Line>()
  spec sites = state.sites.entries()
  for done, site in state.sites.all().keys() {
    invariant every i in 0..done {
      every day: Day {
        if first <= day <= last and state.charged(group, sites[i].0, day) > 0 {
          any line in lines { line.site == sites[i].0 and line.charge.day == day }
        }
      }
    }

    invariant lines.sum(line => line.charge.amount)
      == sites[..done].sum(((name, _)) => site_total(state, group, name, first, last + 1))

    ratings = state.sites.get(site) else rating_is_missing()
    lines.append(lines_at(state, group, site, ratings, first, last))
  }

  var total: Amount = 0
  for line in lines { total += line.charge.amount }

  Statement { lines, total }
}

fn lines_at(
  state: State,
  group: Text,
  site: Text,
  ratings: Ratings,
  first: Day,
  last: Day,
) -> List<Line> {
  require first <= last
  proved require identical(state.sites.row(site), some(ratings))

  claim every line in result {
    line.is_right(state, group) and first <= line.charge.day <= last
  }

  claim every day: Day {
    if first <= day <= last and state.charged(group, site, day) > 0 {
      any line in result { line.site == site and line.charge.day == day }
    }
  }

  claim result.sum(line => line.charge.amount) == site_total(state, group, site, first, last + 1)
  claim before rating_is_missing() { not state.is_valid() }

  var lines = List<Line>()
  for day in first..last + 1 {
    invariant lines.sum(line => line.charge.amount) == site_total(state, group, site, first, day)

    core_seconds = state.ledger.used(group, site, day)
    if core_seconds > 0 {
      lines.push(Line { site, charge: charges.charge_for(ratings, day, core_seconds) })
    }
  }

  lines
}
