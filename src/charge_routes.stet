// The route that shows a group's charges for a month, and how any reply shows a charge.
import error
import json { Json }
import time { Date, YearMonth }
import server/http { Request, SignedIn }
import server/verbs { Verbs }
import ./access
import ./charges { Charge }
import ./state { database }
import ./statements
import ./units { amount_text, Name, Speed }

pub fn add_routes(edit router: http.Router<Text>) {
  router.read("GET /groups/:group/charges/:month", show_month)
}

pub data ChargeView { date: Date, site: Text, core_seconds: Int, speed: Speed, charge: Text }

pub fn charge_view(site: Str, charge: Charge) -> ChargeView {
  ChargeView {
    date: Date.from_day_number(charge.day),
    site,
    core_seconds: charge.core_seconds,
    speed: charge.speed,
    charge: amount_text(charge.amount),
  }
}

data MonthView is Json { group: Text, month: YearMonth, charges: List<ChargeView>, total: Text }

fn show_month(
  caller: SignedIn<Text>,
  request: Request,
  group: Name,
  month: YearMonth,
) -> MonthView {
  database.read(request, state => {
    access.check_leader(state, caller, group)
    if not state.groups.has(group) { fail error.not_found() }

    (first, last) = (month.first_day().day_number(), month.last_day().day_number())
    statement = statements.for_group(state, group, first, last)
    MonthView {
      group,
      month,
      charges: statement.lines.map(line => charge_view(line.site, line.charge)),
      total: amount_text(statement.total),
    }
  })
}
