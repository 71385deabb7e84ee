// A site's stored runs, a page at a time, in the byte order of their names.
import ./jobs { Job }
import ./state { State }

const page_size = 100

pub data Run { name: Text, job: Job }

// `next` is the last name on the page, if more runs follow it.
pub data RunPage { runs: List<Run>, next: Text? }

// Returns the site's first runs whose names come after `after`, which needn't be stored. Every name
// comes after "".
pub fn runs_after(state: State, site: Text, after: Text) -> RunPage {
  claim result.runs.size <= 100
  claim every run in result.runs {
    run.name > after and state.jobs.row((site, run.name)) == run.job
  }

  claim every i in 1..result.runs.size { result.runs[i - 1].name < result.runs[i].name }

  // No run is left out, unless asking for those after `next` finds it.
  claim every name: Text {
    if name > after and state.jobs.row((site, name)) is not none {
      result.runs.any(run => run.name == name) or (result.next is some(last) and name > last)
    }
  }

  claim if result.next is some(last) {
    result.runs.size == 100
      and result.runs[99].name == last
      and any name: Text { name > last and state.jobs.row((site, name)) is not none }
  }

  var runs = List<Run>()
  for row in state.jobs.all().under(site).after((site, after)) {
    invariant every run in runs {
      run.name > after and state.jobs.row((site, run.name)) == run.job
    }

    invariant every key: (Text, Text) {
      if _rest.rows_left().has(key) {
        every run in runs { run.name < key.1 }
      }
    }

    invariant every name: Text {
      if name > after and state.jobs.row((site, name)) is not none {
        runs.any(run => run.name == name) or _rest.rows_left().has((site, name))
      }
    }

    if runs.size == page_size { return RunPage { next: runs[page_size - 1].name, runs } }
    runs.push(Run { name: row.key().1, job: row.value() })
  }

  RunPage { runs, next: none }
}
