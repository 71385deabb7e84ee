// These tests break each rule in `State.rules` on purpose. The routes never do, so nothing else
// would notice if a rule were weakened.

fn sample() -> State {
  var state = State {}
  state.groups.put("atlas", Group { share: 60 })
  _ = state.rate_site("cern", Rating { from: 0, speed: 10 })
  state.keys.put("k", ApiKey { hash: "00", holder: :site("cern") })
  state
}

// Returns the message or the name of the rule that the edit breaks, or "" if it breaks none.
fn broken_by(take tx: Tx, make_edit: fn(edit State)) -> Text {
  before = sample()
  var after = copy before
  make_edit(edit after)
  saved_state.run_rules(before, after, edit tx)
  tx.broken_rule?.text() else ""
}

fn as_admin() -> Tx {
  saved_state.fake_tx("root", Moment.epoch(), role: admin_role)
}

fn as_key(id: Str) -> Tx { saved_state.fake_tx(id, Moment.epoch()) }

test "only an admin changes a group, a site or a key" {
  rule = "only an admin changes a group, a site or a key"
  faster = Rating { from: 0, speed: 11 }
  count = Count { from: 0, cores: 1 }
  expect broken_by(as_admin(), state => state.groups.put("cms", Group { share: 40 })) == ""
  expect broken_by(as_key("k"), state => state.groups.put("cms", Group { share: 40 })) == rule
  expect broken_by(as_admin(), state => { _ = state.rate_site("cern", faster) }) == ""
  expect broken_by(as_key("k"), state => { _ = state.rate_site("cern", faster) }) == rule
  expect broken_by(as_admin(), state => { _ = state.set_count("cern", count) }) == ""
  expect broken_by(as_key("k"), state => { _ = state.set_count("cern", count) }) == rule
  expect broken_by(as_admin(), state => state.keys.remove("k")) == ""
  expect broken_by(as_key("k"), state => state.keys.remove("k")) == rule
}

test "a day that has a rating always will" {
  rule = "a day that has a rating always will"
  later = Ratings(Rating { from: 1, speed: 10 })
  expect broken_by(as_admin(), state => state.sites.put("cern", later)) == rule
  expect broken_by(as_admin(), state => state.sites.remove("cern")) == rule
}

test "there are at most 1,000 groups and 1,000 sites" {
  (groups, sites) = (each(1000, 1001), each(1000, 1001))
  broken = broken_by(as_admin(), state => {
    for i in 1..groups { state.groups.put("g{i}", Group { share: 0 }) }
    for i in 1..sites { _ = state.rate_site("s{i}", Rating { from: 0, speed: 1 }) }
  })

  expect broken
    == if max(groups, sites) == 1000 { "" } else { "There are too many groups or sites." }
}

fn an_hour() -> Job {
  Job { group: "atlas", cores: 1, memory_mb: 0, start: 0, seconds: 3600, billed_cores: 1 }
}

fn add_job(edit state: State, site: Str) {
  state.jobs.insert((site, "j1"), an_hour())
  state.ledger.book(site, an_hour())
}

test "only a site or an admin changes its usage" {
  expect broken_by(as_key("k"), state => add_job(edit state, "cern")) == ""
  expect broken_by(as_admin(), state => add_job(edit state, "ral")) == ""
  expect broken_by(as_key("k"), state => add_job(edit state, "ral"))
    == "only a site or an admin changes its usage"
}

test "a site can't change another's jobs or ledger, even if the totals still agree" {
  (job_at, booked_at) = each(("ral", "cern"), ("cern", "ral"))
  broken = broken_by(as_key("k"), state => {
    state.jobs.insert((job_at, "j1"), an_hour())
    state.ledger.book(booked_at, an_hour())
  })

  expect broken == "only a site or an admin changes its usage"
}

test "the ledger adds up to the jobs" {
  rule = "the ledger adds up to the jobs"
  expect broken_by(as_admin(), state => state.ledger.book("cern", an_hour())) == rule
  expect broken_by(as_admin(), state => state.jobs.insert(("cern", "j1"), an_hour())) == rule
}

test "a job keeps the billed cores that were due when it came" {
  rule = "a job keeps the billed cores that were due when it came"

  // 2,048 MB is one core now, and a job that's already stored may have two.
  (stored, saved, expected) =
    each<(Int?, Int, Str)>((none, 1, ""), (none, 2, rule), (some(2), 1, rule), (some(1), 2, rule))

  var before = sample()
  if stored is some(billed_cores) { put_job_billed(edit before, billed_cores) }
  var after = copy before, tx = as_admin()
  put_job_billed(edit after, saved)
  saved_state.run_rules(before, after, edit tx)
  expect (tx.broken_rule?.text() else "") == expected
}

// The job has no length, so the ledger needn't change with it.
fn put_job_billed(edit state: State, billed_cores: Int) {
  state.jobs.put(("cern", "j1"), Job { ..an_hour(), memory_mb: 2048, seconds: 0, billed_cores })
}
