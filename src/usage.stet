// A group's faded usage, over all of the sites.
part promises

import ./charges
import ./fading { Fade, faded_sum, left_overnight }
import ./ledger { first_day_of, Ledger, Page, page_with }
import ./ratings { rating_is_missing, Ratings }
import ./state { State }
import ./units { Amount, Day }

// The first day that a date can name.
const earliest_day = -719_528

// What the group is charged for one day, at all of the sites together.
pub spec fn day_total(state: State, group: Text, day: Day) -> Int {
  state.sites.entries().sum(((site, _)) => state.charged(group, site, day))
}

// Faded usage as README.md defines it: yesterday's less the fade, plus today's charges.
pub spec fn usage_on(state: State, group: Text, day: Day, fade: Fade) -> Int {
  decreases day - earliest_day

  yesterday = if day > earliest_day { usage_on(state, group, day - 1, fade) } else { 0 }
  left_overnight(yesterday, fade) + day_total(state, group, day)
}

pub fn faded_usage(state: State, group: Text, today: Day, fade: Fade) -> Amount {
  claim result == usage_on(state, group, today, fade)
  claim before rating_is_missing() { not state.is_valid() }

  daily = daily_charges(state, group, today)
  proof daily_charges_fade_to_usage(state, group, today, daily, fade)
  fading.faded(daily, fade)
}

// Whether `daily` ends with today's total, and goes back as far as the group has any charges.
spec fn lists_totals(daily: [Amount], state: State, group: Text, today: Day) -> Bool {
  daily.size <= today - earliest_day + 1 and every day: Day {
    at = daily.size - 1 - (today - day)
    day > today or day_total(state, group, day) == if at >= 0 { daily[at] } else { 0 }
  }
}

// What the group was charged on each day from its first until today.
fn daily_charges(state: State, group: Text, today: Day) -> List<Amount> {
  claim lists_totals(result, state, group, today)
  claim before rating_is_missing() { not state.is_valid() }

  var tally = Tally { today }
  spec sites = state.sites.entries()
  for done, site in state.sites.all().keys() {
    invariant every day: Day {
      day > today
        or tally.on(day) == sites[..done].sum(((name, _)) => state.charged(group, name, day))
    }

    ratings = state.sites.get(site) else rating_is_missing()
    tally.add_site(state.ledger, group, site, ratings)
  }

  var daily = take tally.by_age
  daily.reverse()
  daily
}

// Charges by day, up to today. A day can only be ahead if the clock was set back, and it counts
// again once it comes.
type Tally { today: Day, by_age: List<Amount> = [] }
  claim @by_age.size <= @today - earliest_day + 1

spec fn Tally.on(self, day: Day) -> Int {
  if 0 <= @today - day < @by_age.size { @by_age[@today - day] } else { 0 }
}

spec fn price(ratings: Ratings, day: Day, core_seconds: Int) -> Int {
  core_seconds * (ratings.speed_on(day)?.units else 0)
}

fn Tally.add_site(edit self, ledger: Ledger, group: Text, site: Text, ratings: Ratings) {
  claim @today == old @today
  claim every day: Day {
    day > @today
      or @on(day) == (old self).on(day) + price(ratings, day, ledger.used(group, site, day))
  }

  claim before rating_is_missing() {
    any day: Int {
      day < ratings.first_day() and ledger.used(group, site, day) > 0
    }
  }

  for row in ledger.pages.all().under((group, site)) {
    invariant @today == old @today
    invariant every day: Day {
      is_done = not _rest.rows_left().has((group, site, page_with(day)))
      day > @today
        or @on(day)
          == (old self).on(day)
            + if is_done { price(ratings, day, ledger.used(group, site, day)) } else { 0 }
    }

    (_, _, number) = row.key()
    (first_day, page) = (first_day_of(number), row.value())
    prove every offset, used in page.core_seconds {
      used == ledger.used(group, site, first_day + offset)
    }

    @add_page(first_day, page, ratings)
  }
}

fn Tally.add_page(edit self, first_day: Int, page: Page, ratings: Ratings) {
  claim @today == old @today
  claim every day: Day {
    day > @today
      or @on(day)
        == (old self).on(day)
          + if 0 <= day - first_day < page.core_seconds.size {
            price(ratings, day, page.core_seconds[day - first_day])
          } else {
            0
          }
  }

  claim before rating_is_missing() {
    any offset, used in page.core_seconds { used > 0 and first_day + offset < ratings.first_day() }
  }

  for offset, core_seconds in page.core_seconds {
    invariant every day: Day {
      day > @today
        or @on(day)
          == (old self).on(day)
            + if 0 <= day - first_day < offset {
              price(ratings, day, page.core_seconds[day - first_day])
            } else {
              0
            }
    }

    if core_seconds > 0 and first_day + offset <= @today {
      charge = charges.charge_for(ratings, first_day + offset, core_seconds)
      @by_age.grow_to(@today - charge.day + 1, 0)
      @by_age[@today - charge.day] += charge.amount
    }
  }
}

proof fn daily_charges_fade_to_usage(
  state: State,
  group: Text,
  today: Day,
  daily: [Amount],
  fade: Fade,
) {
  require lists_totals(daily, state, group, today)
  decreases today - earliest_day

  claim faded_sum(daily, fade) == usage_on(state, group, today, fade)

  if today > earliest_day {
    daily_charges_fade_to_usage(state, group, today - 1, daily[..max(daily.size - 1, 0)], fade)
  }
}
