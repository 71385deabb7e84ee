// A job that's requeued runs again under the same id, and each run is stored as a job of its own.
//
// An id is what a site reports, and all of a job's runs share it. A name is what one run is stored
// under: the id, or else the id with "~2" to "~100" added. No id has a "~" in it.
import ./jobs { Job }
import ./state { State }

const max_runs = 100

// Run 1 is stored under the id itself.
pub type RunNumber = Int where 1 <= it <= max_runs

// The job that's stored under this name, if the name is the id's or one of its reruns'.
pub spec fn run_named(state: State, site: Text, id: Text, name: Text) -> Job? {
  if name == id or name.starts_with(id + "~") { state.jobs.row((site, name)) } else { none }
}

// Whether the site has said just the same of one of the id's stored runs.
pub spec fn is_repeat(state: State, site: Text, id: Text, job: Job) -> Bool {
  any name: Text {
    run_named(state, site, id, name) is some(run)
      and (job.group, job.cores, job.memory_mb, job.start, job.seconds)
        == (run.group, run.cores, run.memory_mb, run.start, run.seconds)
  }
}

// Whether the job and each of the id's stored runs started at different times, and the earlier had
// ended by the time that the later started.
pub spec fn is_apart(state: State, site: Text, id: Text, job: Job) -> Bool {
  every name: Text {
    if run_named(state, site, id, name) is some(run) {
      (earlier, later) = if run.start < job.start { (run, job) } else { (job, run) }
      run.start != job.start and earlier.start + earlier.seconds <= later.start
    }
  }
}

// Whether the id's first `count` names are all in use.
pub spec fn are_taken(state: State, site: Text, id: Text, count: Int) -> Bool {
  every number in 1..count + 1 { state.jobs.row((site, name_of(id, number))) is not none }
}

pub spec fn is_first_free(state: State, site: Text, id: Text, number: Int) -> Bool {
  1 <= number <= 100
    and state.jobs.row((site, name_of(id, number))) is none
    and are_taken(state, site, id, number - 1)
}

pub type Slot = already_stored | free(RunNumber) | no_slot

// Where a reported job belongs among the site's runs of its id. A withdrawal may have freed any of
// their names, even the id itself, so a free name doesn't show that the job is new.
pub fn slot_for(state: State, site: Text, id: Text, job: Job) -> Slot {
  claim (result is :already_stored) == is_repeat(state, site, id, job)
  claim (result is :free(_))
    == (is_apart(state, site, id, job) and not are_taken(state, site, id, 100))

  claim if result is :free(number) { is_first_free(state, site, id, number) }

  prove every name: Text {
    name.starts_with(id + "~") == (id + "~" <= name < id + "\u{7f}")
  } by {
    reruns_sort_together(id, name)
  }

  var runs = Map<Text, Job>()
  if state.jobs.get((site, id)) is some(run) {
    if job.repeats(run) { return :already_stored }  // Most repeats are spared the walk.
    runs[id] = run
  }

  // These are the names that begin with "{id}~", since 7f is the character after "~". A proof can't
  // follow `with_prefix`.
  for row in state.jobs.all().from((site, "{id}~")).before((site, "{id}\u{7f}")) {
    invariant every key: (Text, Text) {
      if _rest.rows_left().has(key) { key.0 == site and key.1.starts_with(id + "~") }
    }

    invariant every name: Text {
      runs.get(name)
        == if _rest.rows_left().has((site, name)) { none } else { run_named(state, site, id, name) }
    }

    runs[row.key().1] = row.value()
  }

  prove every name: Text { runs.get(name) == run_named(state, site, id, name) }

  if runs.any((_, run) => job.repeats(run)) { return :already_stored }
  if runs.any((_, run) => job.clashes_with(run)) { return :no_slot }
  for number in 1..max_runs + 1 {
    invariant are_taken(state, site, id, number - 1)

    if not runs.has(name_of(id, number)) { return :free(number) }
  }

  :no_slot
}

pub fn name_of(id: Text, number: Int) -> Text {
  claim result == if number == 1 { id } else { id + "~" + "{number}" }
  claim result == id or result.starts_with(id + "~")

  if number == 1 { id } else { "{id}~{number}" }
}

proof fn reruns_sort_together(id: Text, name: Text) {
  claim if name.starts_with(id + "~") { id + "~" <= name }
  claim if name.starts_with(id + "~") { name < id + "\u{7f}" }
  claim if id + "~" <= name < id + "\u{7f}" { name.starts_with(id + "~") }
}
