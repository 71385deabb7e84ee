// The routes under /sites/:site/jobs, which report, withdraw, list and show finished jobs.
//
// The API has the one word "id", both for the id in a report and for a stored run's name (see
// runs.stet). So a path's `:id` is a name. It keeps that spelling because the audit log prints it.
import error
import format { Flat }
import json { Json }
import server/http { Later, Request, Response, SignedIn }
import server/verbs { Verbs }
import ./access
import ./charge_routes { charge_view, ChargeView }
import ./jobs { Cores, Job, Megabytes, Seconds, Timestamp }
import ./listing
import ./memory
import ./receipts { Outcomes }
import ./reporting { Refusal }
import ./state { database, State }
import ./statements
import ./units { amount_text, Name }

pub fn add_routes(edit router: http.Router<Text>) {
  router.with(http.Options { max_body: 1 << 20 }, group => {
    group.write("POST /sites/:site/jobs", report_jobs)
  })

  router.write("DELETE /sites/:site/jobs/:id", withdraw_job)
  router.read("GET /sites/:site/jobs", list_jobs)
  router.read("GET /sites/:site/jobs/:id", show_job)
}

const id_letters = ascii_set_where(c => {
  c is 'a'..='z' | 'A'..='Z' | '0'..='9' | '-' | '_' | '.' | ':' | '#' | '@'
})

// What a site calls one of its jobs. It has to work as a part of a path, which ".." wouldn't. It
// has no "~", which is kept for the names of reruns.
type JobId = Text
  where 1 <= it.size <= 200 and it.bytes.all(c => id_letters.has(c)) and not it.starts_with("."),
    "must be 1 to 200 letters, digits and -_.:#@, and not begin with a dot"

data ReportedJob {
  id: JobId,
  group: Name,
  cores: Cores,
  memory_mb: Megabytes,
  started_at: Moment,
  seconds: Seconds,
}

type ReportedJobs = List<ReportedJob> where it.size <= 1000
data Report is Json { jobs: ReportedJobs }

// The whole report is saved or none of it is, so a site can always just send it again.
fn report_jobs(caller: SignedIn<Text>, request: Request, site: Name, report: Report) -> Response {
  room = memory.room()
  kept = database.write(request, caller, (state, tx) => {
    access.check_reporter(state, tx, site)
    if not state.sites.has(site) { fail error.not_found() }
    outcomes = room.admit(() => record_jobs(edit state, site, report.jobs, tx.now))
    outcomes.reply_to_keep()
  })

  receipts.reply_to_send(kept, report.jobs.map(job => job.id))
}

// Fails at the first job that's refused, and says which that was.
fn record_jobs(edit state: State, site: Text, sent: [ReportedJob], now: Moment) -> Outcomes {
  var outcomes = Outcomes()
  for index, reported in sent {
    // A report only adds jobs, each with the billed cores that are due today.
    invariant every key: (Text, Text) {
      if (old state).jobs.row(key) is some(stored) {
        state.jobs.row(key) == stored
      } else if state.jobs.row(key) is some(added) {
        added.billed_cores == jobs.cores_to_bill(added.cores, added.memory_mb)
      } else {
        true
      }
    }

    job = job_from(reported, index)
    outcome = reporting.record(edit state, site, reported.id, job, now.seconds()) catch refusal {
      fail error.with_field(error_for(refusal), "jobs[{index}]")
    }

    outcomes.add(outcome)
  }

  outcomes
}

fn job_from(reported: ReportedJob, index: Int) -> Job {
  start = error.check_field(
    "jobs[{index}].started_at",
    Timestamp.of(reported.started_at.seconds()),
    "must be between 1970 and 9000",
  )

  ReportedJob { group, cores, memory_mb, seconds, .. } = reported
  Job(group, cores, memory_mb, start, seconds)
}

fn error_for(refusal: Refusal) -> error.Error {
  code: error.Sentence = "{refusal}"
  match refusal {
    :id_reused => error.conflict("has the id of a different job", code)
    :unknown_group => error.new(422, "is for a group that doesn't exist", code)
    :not_finished => error.new(422, "ends in the future", code)
    :no_rating => error.new(422, "starts before the site's first rating", code)
    :too_much_usage => error.new(422, "makes a day's usage too large to count", code)
  }
}

fn withdraw_job(caller: SignedIn<Text>, request: Request, site: Name, id: Str) -> Response {
  name = id
  database.write(request, caller, (state, tx) => {
    access.check_reporter(state, tx, site)
    if not reporting.withdraw(edit state, site, name) { fail error.not_found() }
    http.empty(204)
  })
}

data RunView {
  name: Text,
  group: Text,
  cores: Int,
  memory_mb: Int,
  started_at: Moment,
  seconds: Int,
  billed_cores: Int,
}

RunView is Json { name as "id" }

fn run_view(name: Str, job: Job) -> RunView {
  RunView {
    name,
    group: job.group,
    cores: job.cores,
    memory_mb: job.memory_mb,
    started_at: Moment.from_seconds(job.start),
    seconds: job.seconds,
    billed_cores: job.billed_cores,
  }
}

data Cursor is http.Query { after: Text = "" }
data JobList { jobs: List<RunView>, next: Text? }
JobList is Json { writes_null = true }

fn list_jobs(
  caller: SignedIn<Text>,
  request: Request,
  site: Name,
  cursor: Later<Cursor>,
) -> JobList {
  database.read(request, state => {
    access.check_site(state, caller, site)
    if not state.sites.has(site) { fail error.not_found() }

    page = listing.runs_after(state, site, cursor.read().after)
    JobList { jobs: page.runs.map(run => run_view(run.name, run.job)), next: page.next }
  })
}

data JobView is Json { run: Flat<RunView>, charges: List<ChargeView>, total: Text }

fn show_job(caller: SignedIn<Text>, request: Request, site: Name, id: Str) -> JobView {
  name = id
  database.read(request, state => {
    access.check_site(state, caller, site)
    (job, bill) = error.found(statements.for_job(state, site, name))
    JobView {
      run: Flat(run_view(name, job)),
      charges: bill.days.map(charge => charge_view(site, charge)),
      total: amount_text(bill.total),
    }
  })
}
