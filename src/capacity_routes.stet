// The routes that show what the sites offer, and what they delivered.
import error
import json { Json }
import settings
import time { Date, YearMonth }
import server/http { Request, SignedIn }
import server/verbs { Verbs }
import ./access
import ./capacity
import ./delivery
import ./policy { Policy }
import ./state { database }
import ./units { amount_text, Name }

pub fn add_routes(edit router: http.Router<Text>) {
  // This reads every count, so it has the same time limit as a ranking.
  router.with(http.Options { time_limit: 30s }, long_reads => {
    long_reads.read("GET /capacity/:date", show_capacity)
  })

  router.read("GET /sites/:site/delivery/:month", show_delivery)
}

data CapacityView is Json { date: Date, capacity: Text, uncounted: List<Text> }

fn show_capacity(_: SignedIn<Text>, request: Request, date: Date) -> CapacityView {
  (policy, day) = (settings.Given<Policy>.get(), date.day_number())
  database.read(request, state => CapacityView {
    date,
    capacity: amount_text(capacity.grid_of(state, policy).capacity(day)),
    uncounted: capacity.uncounted(state, day),
  })
}

data DayView { date: Date, offered: Text, charged: Text }

data DeliveryView is Json {
  site: Text,
  month: YearMonth,
  days: List<DayView>,
  offered: Text,
  charged: Text,
}

fn show_delivery(
  caller: SignedIn<Text>,
  request: Request,
  site: Name,
  month: YearMonth,
) -> DeliveryView {
  today = time.date(Clock.now())
  database.read(request, state => {
    access.check_site(state, caller, site)
    last = min(month.last_day().day_number(), today.day_number())
    delivered = error.found(delivery.for_site(state, site, month.first_day().day_number(), last))
    DeliveryView {
      site,
      month,
      days: delivered.lines.map(line => DayView {
        date: Date.from_day_number(line.day),
        offered: amount_text(line.offered),
        charged: amount_text(line.charged),
      }),
      offered: amount_text(delivered.offered),
      charged: amount_text(delivered.charged),
    }
  })
}
