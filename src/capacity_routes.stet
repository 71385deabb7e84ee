// The routes that show what the sites offer.
import json { Json }
import settings
import time { Date }
import server/http { Request, SignedIn }
import server/verbs { Verbs }
import ./capacity
import ./policy { Policy }
import ./state { database }
import ./units { amount_text }

pub fn add_routes(edit router: http.Router<Text>) {
  // This reads every count, so it has the same time limit as a ranking.
  router.with(http.Options { time_limit: 30s }, long_reads => {
    long_reads.read("GET /capacity/:date", show_capacity)
  })
}

data CapacityView is Json { date: Date, capacity: Text, uncounted: List<Text> }

fn show_capacity(_: SignedIn<Text>, request: Request, date: Date) -> CapacityView {
  (policy, day) = (settings.Given<Policy>.get(), date.day_number())
  database.read(request, state => CapacityView {
    date,
    capacity: amount_text(capacity.grid_of(state, policy).capacity_on(day)),
    uncounted: capacity.uncounted(state, day),
  })
}
