// Accepting a site's report of a finished job, and taking one back.
import ./jobs { Job }
import ./ledger { part_of }
import ./runs { RunNumber }
import ./state { State }

// A job that's recorded has the number of the run that it was stored as.
pub type Outcome = recorded(RunNumber) | repeated
pub type Refusal = id_reused | unknown_group | not_finished | no_rating | too_much_usage

// Why NOTES.md says that this report has to be refused, or none if it has to be accepted.
pub spec fn refusal_due(state: State, site: Text, id: Text, job: Job, now: Int) -> Refusal? {
  if runs.is_repeat(state, site, id, job) { return none }
  if not runs.is_apart(state, site, id, job) { return :id_reused }
  if runs.are_taken(state, site, id, 100) { return :id_reused }
  if state.groups.row(job.group) is none { return :unknown_group }
  if job.start + job.seconds > now { return :not_finished }
  ratings = state.sites.row(site) else return :no_rating
  if job.start < ratings.first_day() * 86_400 { return :no_rating }
  if state.ledger.has_room_for(site, job) { none } else { :too_much_usage }
}

// Records a job and books it, unless the site has already reported the very same run. `now` is in
// seconds since 1970. After a failure, the caller has to discard the State.
pub fn record(edit state: State, site: Text, id: Text, job: Job, now: Int) -> Outcome {
  claim if refusal_due(old state, site, id, job, now) is some(refusal) {
    fails refusal
  } else {
    succeeds
  }

  claim if succeeds and (old state).is_valid() { state.is_valid() }
  claim if succeeds {
    (result is :repeated) == runs.is_repeat(old state, site, id, job)
  }

  claim if succeeds and result is :recorded(number) {
    name = runs.name_of(id, number)
    runs.is_first_free(old state, site, id, number)
      and runs.run_named(state, site, id, name) == job
      and changes_only_run(state, old state, site, name)
  }

  claim if fails {
    identical(state, State { ..old state, ledger: state.ledger })
      and state.ledger.differs_only_at((old state).ledger, site)
  }

  // Sending it again is a repeat, and it's never charged for a second that another run is.
  claim if succeeds { runs.is_repeat(state, site, id, job) }
  claim if succeeds and result is :recorded(_) {
    every name: Text, second: Int {
      if runs.run_named(old state, site, id, name) is some(run) {
        not (run.start <= second < run.end() and job.start <= second < job.end())
      }
    }
  }

  // No job that was stored is changed or lost.
  claim every key: (Text, Text) {
    if (old state).jobs.row(key) is some(stored) { state.jobs.row(key) == stored }
  }

  claim if succeeds and result is :repeated { identical(state, old state) }
  claim if succeeds and result is :recorded(_) {
    every g: Text, s: Text, d: Int {
      state.ledger.used(g, s, d) == (old state).ledger.used(g, s, d) + part_of(job, site, g, s, d)
    }
  }

  number = match runs.slot_for(state, site, id, job) {
    :already_stored => return :repeated
    :no_slot => fail Refusal.id_reused
    :free(free) => free
  }

  if not state.groups.has(job.group) { fail Refusal.unknown_group }
  if job.end() > now { fail Refusal.not_finished }
  if state.sites.get(site)?.speed_on(job.first_day()) is none { fail Refusal.no_rating }

  state.ledger.book(site, job) catch _ { fail Refusal.too_much_usage }
  state.jobs.insert((site, runs.name_of(id, number)), job)
  :recorded(number)
}

// Forgets a run that was reported by mistake, and none of its id's others. Returns false if no run
// has that name.
pub fn withdraw(edit state: State, site: Text, name: Text) -> Bool {
  claim result == ((old state).jobs.row((site, name)) is not none)
  claim changes_only_run(state, old state, site, name)
  claim if (old state).is_valid() { state.is_valid() }
  claim before ledger.job_was_not_booked() { not (old state).is_valid() }
  claim state.jobs.row((site, name)) is none
  claim result or identical(state, old state)
  claim if (old state).jobs.row((site, name)) is some(job) {
    every g: Text, s: Text, d: Int {
      state.ledger.used(g, s, d) == (old state).ledger.used(g, s, d) - part_of(job, site, g, s, d)
    }
  }

  reported = state.jobs.get((site, name)) else return false
  state.ledger.unbook(site, reported)
  state.jobs.remove((site, name))
  true
}

// Whether the two differ in nothing but this run and its site's part of the ledger.
spec fn changes_only_run(after: State, before: State, site: Text, name: Text) -> Bool {
  identical(after, State { ..before, jobs: after.jobs, ledger: after.ledger })
    and after.jobs.differs_only_at(before.jobs, (site, name))
    and after.ledger.differs_only_at(before.ledger, site)
}
