// A group's faded usage, over all of the sites.
import ./charges
import ./fading { Fade }
import ./state { State }
import ./units { Amount, Day }

pub fn faded_usage(state: State, group: Text, today: Day, fade: Fade) -> Amount {
  fading.faded(daily_charges(state, group, today), fade)
}

// What the group was charged on each day from its first until today.
fn daily_charges(state: State, group: Text, today: Day) -> List<Amount> {
  var by_age = List<Amount>()
  for site in state.sites.all() {
    ratings = site.value()
    state.ledger.each_day(group, site.key(), (day, core_seconds) => {
      // A day can only be ahead if the clock was set back. It counts again once it comes.
      if day <= today {
        by_age.grow_to(today - day + 1, 0)
        by_age[today - day] += charges.charge_for(ratings, day, core_seconds).amount
      }
    })
  }

  by_age.reverse()
  by_age
}
