// The routes that show a site's jobs, and what was charged for one job or for a group's month.
import error
import format { Flat }
import json { Json }
import time { Date, YearMonth }
import server/http { Later, Request, SignedIn }
import server/verbs { Verbs }
import ./access
import ./charges { Charge }
import ./jobs { Job }
import ./listing
import ./state { database }
import ./statements
import ./units { amount_text, Name, Speed }

pub fn add_routes(edit router: http.Router<Text>) {
  router.read("GET /sites/:site/jobs", list_jobs)
  router.read("GET /sites/:site/jobs/:id", show_job)
  router.read("GET /groups/:group/charges/:month", show_month)
}

data ChargeView { date: Date, site: Text, core_seconds: Int, speed: Speed, charge: Text }

fn charge_view(site: Str, charge: Charge) -> ChargeView {
  ChargeView {
    date: Date.from_day_number(charge.day),
    site,
    core_seconds: charge.core_seconds,
    speed: charge.speed,
    charge: amount_text(charge.amount),
  }
}

data RunView {
  id: Text,
  group: Text,
  cores: Int,
  memory_mb: Int,
  started_at: Moment,
  seconds: Int,
  billed_cores: Int,
}

fn run_view(id: Str, job: Job) -> RunView {
  RunView {
    id,
    group: job.group,
    cores: job.cores,
    memory_mb: job.memory_mb,
    started_at: Moment.from_seconds(job.start),
    seconds: job.seconds,
    billed_cores: job.billed_cores,
  }
}

data Cursor is http.Query { after: Text = "" }
data JobList { jobs: List<RunView>, next: Text? }
JobList is Json { writes_null = true }

fn list_jobs(
  caller: SignedIn<Text>,
  request: Request,
  site: Name,
  cursor: Later<Cursor>,
) -> JobList {
  database.read(request, state => {
    access.check_site(state, caller, site)
    if not state.sites.has(site) { fail error.not_found() }

    page = listing.runs_after(state, site, cursor.read().after)
    JobList { jobs: page.runs.map(run => run_view(run.name, run.job)), next: page.next }
  })
}

data JobView is Json { run: Flat<RunView>, charges: List<ChargeView>, total: Text }

fn show_job(caller: SignedIn<Text>, request: Request, site: Name, id: Str) -> JobView {
  database.read(request, state => {
    access.check_site(state, caller, site)
    (job, bill) = error.found(statements.for_job(state, site, id))
    JobView {
      run: Flat(run_view(id, job)),
      charges: bill.days.map(charge => charge_view(site, charge)),
      total: amount_text(bill.total),
    }
  })
}

data MonthView is Json { group: Text, month: YearMonth, charges: List<ChargeView>, total: Text }

fn show_month(
  caller: SignedIn<Text>,
  request: Request,
  group: Name,
  month: YearMonth,
) -> MonthView {
  database.read(request, state => {
    access.check_leader(state, caller, group)
    if not state.groups.has(group) { fail error.not_found() }

    (first, last) = (month.first_day().day_number(), month.last_day().day_number())
    statement = statements.for_group(state, group, first, last)
    MonthView {
      group,
      month,
      charges: statement.lines.map(line => charge_view(line.site, line.charge)),
      total: amount_text(statement.total),
    }
  })
}
