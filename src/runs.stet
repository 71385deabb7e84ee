// A job that's requeued runs again under the same id. Each run is stored as a job of its own, under
// a name of its own: the id, or else the id with "~2" to "~100" added. No id has a "~" in it.
import ./jobs { Job }
import ./state { State }

const max_runs = 100

pub type Place = already_stored | free(Text) | no_place

// Where a reported job belongs among the site's runs of its id. A withdrawal may have freed any of
// their names, even the id itself, so a free name doesn't show that the job is new.
pub fn place_for(state: State, site: Text, id: Text, job: Job) -> Place {
  var runs = Map<Text, Job>()
  if state.jobs.get((site, id)) is some(run) {
    if job.repeats(run) { return :already_stored }  // Most repeats are spared the walk.
    runs[id] = run
  }

  for row in state.jobs.all().with_prefix((site, "{id}~")) { runs[row.key().1] = row.value() }

  if runs.any((_, run) => job.repeats(run)) { return :already_stored }
  if runs.any((_, run) => job.clashes_with(run)) { return :no_place }
  for number in 1..max_runs + 1 {
    name = name_of(id, number)
    if not runs.has(name) { return :free(name) }
  }

  :no_place
}

fn name_of(id: Text, number: Int) -> Text {
  if number == 1 { id } else { "{id}~{number}" }
}
