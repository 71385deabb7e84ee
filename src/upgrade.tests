// Runs the server on data that earlier releases really saved. Don't save it again with a later
// build.
import tasks
import server/scenarios { kill, start }
import ./scenes { a, admin, b, january_total, report, SentJob, set_rating, with_server_on }

with scenarios

// This is from the release in which a core came with 2,000 MB. It has the group atlas at a share of
// 40, the site cern at speed 10 from 2027-01-01, and the job `old`.
const header: [u8] = embed "../test/earlier_data/state.0"
const journal: [u8] = embed "../test/earlier_data/state.1"

fn with_earlier_data(scene: fn()) {
  with_server_on([("data/state.0", header), ("data/state.1", journal)], scene)
}

// With the id "old", this is the job in that data.
fn two_gigabytes(id: Str) -> SentJob {
  SentJob { id, cores: 1, memory_mb: 2048, started_at: "2027-01-02T00:00:00Z", seconds: 3600 }
}

// A run's billed cores and its total.
fn billed(name: Str) -> (Int, Text) {
  job = admin().get("/sites/cern/jobs/{name}")
  (job.int_at("billed_cores"), job.text_at("total"))
}

test "an earlier job keeps its billed cores, and is still told from a different one" {
  with_earlier_data(() => {
    expect billed("old") == (2, "72000.00") and january_total() == "72000.00"
    expect report(admin(), "cern", [two_gigabytes("old")]).body
      == `{"recorded":0,"repeated":1,"reruns":[]}`

    smaller = report(admin(), "cern", [SentJob { ..two_gigabytes("old"), memory_mb: 2000 }])
    expect smaller.status() == 409 and smaller.text_at("error") == "id_reused"

    kill()
    start([])
    expect billed("old") == (2, "72000.00") and january_total() == "72000.00"
  })
}

test "a job that's reported late gets the new rule, and shares a line with an earlier one" {
  with_earlier_data(() => {
    expect report(admin(), "cern", [two_gigabytes("new")]).int_at("recorded") == 1
    for _ in 0..2 {
      expect billed("old") == (2, "72000.00") and billed("new") == (1, "36000.00")
      january = admin().get("/groups/atlas/charges/2027-01")
      expect january.int_at("charges.size") == 1
        and january.int_at("charges.0.core_seconds") == 10_800
      expect january.text_at("charges.0.charge") == "108000.00" and january_total() == "108000.00"
      kill()
      start([])
    }
  })
}

test "an earlier job is repriced and withdrawn at its old billed cores, and resent at the new" {
  with_earlier_data(() => {
    _ = report(admin(), "cern", [two_gigabytes("new")])
    _ = set_rating("cern", "2027-01-01", "20")
    expect billed("old") == (2, "144000.00") and billed("new") == (1, "72000.00")

    expect admin().delete("/sites/cern/jobs/old").status() == 204
    expect january_total() == "72000.00"

    expect report(admin(), "cern", [two_gigabytes("old")]).int_at("recorded") == 1
    expect billed("old") == (1, "72000.00") and january_total() == "144000.00"
  })
}

test "an earlier job's rerun gets the new rule, and leaves the job at its old billed cores" {
  with_earlier_data(() => {
    rerun = SentJob { ..two_gigabytes("old"), started_at: "2027-01-02T01:00:00Z" }
    expect report(admin(), "cern", [rerun]).json_at("reruns") == `["old~2"]`
    expect billed("old") == (2, "72000.00") and billed("old~2") == (1, "36000.00")
    expect january_total() == "108000.00"
  })
}

test "when an earlier job is withdrawn and resent at once, none of its old charge is left" {
  with_earlier_data(() => {
    replies = simulate(only: [], () => tasks.map_index(2, i => {
      if i == 0 { return admin().delete("/sites/cern/jobs/old") }
      report(admin(), "cern", [two_gigabytes("old")])
    }))

    expect replies[0].status() == 204
    expect january_total() == ["0.00", "36000.00"][replies[1].int_at("recorded")]
  })
}

test "whatever fails, withdrawing an earlier job takes back just what it added, or nothing" {
  set_time_limit(5m)
  with_earlier_data(() => {
    reply = simulate(() => admin().delete("/sites/cern/jobs/old"))
    status = admin().get("/sites/cern/jobs/old").status()
    expect status == 404 or (status == 200 and reply.end is not :status(204))
    expect january_total() == if status == 404 { "0.00" } else { "72000.00" }
  })
}

// This is from commit 6e51bfc, which kept a report's whole receipt under its key. At 13:39 on
// 2027-01-07, the admin reported `a` and `b` at cern with the key r1, and withdrew j1~2.
const receipt_header: [u8] = embed "../test/receipt_data/state.0"
const receipt_journal: [u8] = embed "../test/receipt_data/state.1"
const receipt_secret: [u8] = embed "../test/receipt_data/state.repeats"  // Replaying needs this.

test "a retry still gets a receipt that was kept whole, and changes nothing" {
  files = [
    ("data/state.0", receipt_header),
    ("data/state.1", receipt_journal),
    ("data/state.repeats", receipt_secret),
  ]

  with_server_on(files, days_earlier: 52, () => {  // That's the next morning.
    again = report(admin().with_header("idempotency-key", "r1"), "cern", [a, b])
    expect again.body == `{"recorded":2,"repeated":0,"reruns":["j1~2"]}`
    expect again.contains("x-already-done") and january_total() == "288000.00"
  })
}
