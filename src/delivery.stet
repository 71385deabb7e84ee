// What a site offered on each day, beside what all of the groups were charged there.
import ./capacity { offered_by }
import ./charges
import ./jobs { seconds_per_day }
import ./ratings { rating_is_missing, Ratings }
import ./state { State }
import ./units { Amount, Day }

pub data Line { day: Day, offered: Amount, charged: Amount }
pub data Delivery { lines: List<Line>, offered: Amount, charged: Amount }

// `State.charged` is also what `statements.for_group` claims to show to each group.
spec fn charged_to_all(state: State, site: Text, day: Day) -> Int {
  state.groups.entries().sum(((group, _)) => state.charged(group, site, day))
}

// Returns a line for each day, from `first` through `last`, on which the site offered or charged
// anything, or none if there's no such site.
pub fn for_site(state: State, site: Text, first: Day, last: Day) -> Delivery? {
  claim (result is none) == (state.sites.row(site) is none)
  claim if result is some(delivery) {
    lists_days(delivery.lines, state, site, first, last + 1)
      and delivery.offered == delivery.lines.sum(line => line.offered)
      and delivery.charged == delivery.lines.sum(line => line.charged)
  }

  claim before rating_is_missing() { not state.is_valid() }

  (ratings, counts) = (try state.sites.get(site), state.counts_at(site))
  var lines = List<Line>()
  for day in first..last + 1 {
    offered = i128(capacity.site_offer(ratings, counts, day)) * seconds_per_day
    charged = charges_on(state, site, ratings, day)
    if offered > 0 or charged > 0 { lines.push(Line { day, offered, charged }) }
  }

  (offered, charged) = (lines.sum(line => line.offered), lines.sum(line => line.charged))
  Delivery { lines, offered, charged }
}

// Whether these are just the lines that are due for the days from `first` until `end`, in order.
spec fn lists_days(lines: [Line], state: State, site: Text, first: Day, end: Int) -> Bool {
  are_right = every line in lines {
    first <= line.day < end
      and line.offered == offered_by(state, site, line.day) * 86_400
      and line.charged == charged_to_all(state, site, line.day)
      and (line.offered > 0 or line.charged > 0)
  }

  are_in_order = every i in 1..lines.size { lines[i - 1].day < lines[i].day }
  are_right and are_in_order and every day: Day {
    if first <= day < end
        and (offered_by(state, site, day) > 0 or charged_to_all(state, site, day) > 0) {
      any line in lines { line.day == day }
    }
  }
}

fn charges_on(state: State, site: Text, ratings: Ratings, day: Day) -> Amount {
  proved require identical(state.sites.row(site), some(ratings))

  claim result == charged_to_all(state, site, day)
  claim before rating_is_missing() { not state.is_valid() }

  var total: Amount = 0
  for (group, _) in state.groups.all().to_list() {
    core_seconds = state.ledger.used(group, site, day)
    if core_seconds > 0 {
      total += charges.charge_for(ratings, day, core_seconds).amount
    }
  }

  total
}
