// Reports and withdrawals that are sent again under the same idempotency-key.
import runtime
import tasks
import server/scenarios { kill, move_clock, power_loss, Reply, start, TestClient }
import ./scenes {
  a, admin, b, january_total, names_in, new_key, report, SentJob, set_share, with_january_grid,
}

with scenarios

const corrected = SentJob { cores: 8, started_at: "2027-01-05T01:00:00Z", seconds: 3600 }

fn send(client: TestClient, key: Str, jobs: [SentJob]) -> Reply {
  report(client.with_header("idempotency-key", key), "cern", jobs)
}

fn withdraw(client: TestClient, key: Str, name: Str) -> Reply {
  client.with_header("idempotency-key", key).delete("/sites/cern/jobs/{name}")
}

fn listed() -> Reply { admin().get("/sites/cern/jobs") }

fn correct_a(client: TestClient) {
  expect send(client, "r1", [a]).status() == 200
  expect withdraw(client, "d1", "j1").status() == 204
  expect send(client, "r2", [corrected]).body == `{"recorded":1,"repeated":0,"reruns":[]}`
}

fn expect_just_the_correction() {
  expect listed().int_at("jobs.size") == 1 and listed().text_at("jobs.0.id") == "j1"
  expect listed().text_at("jobs.0.started_at") == "2027-01-05T01:00:00.000Z"
  expect january_total() == "288000.00"
}

test "a late retry gets its first reply, and doesn't undo a correction" {
  (is_admin, is_memory_full) = (each(false, true), each(false, true))
  with_january_grid(() => {
    client = if is_admin { admin() } else { new_key("sites/cern") }
    correct_a(client)
    kill()
    start([])
    move_clock(24h - 1m)
    runtime.simulate_memory_shortage(is_memory_full)

    again = send(client, "r1", [a])
    expect again.body == `{"recorded":1,"repeated":0,"reruns":[]}`
      and again.contains("x-already-done")
    expect withdraw(client, "d1", "j1").status() == 204
    reused = send(client, "r1", [b])
    expect reused.status() == 409 and reused.text_at("error") == "key_reused"
    expect_just_the_correction()
  })
}

test "a key lasts a day, and is its caller's own" {
  is_too_late = each(false, true)
  with_january_grid(() => {
    cern = new_key("sites/cern")
    correct_a(cern)
    expect send(new_key("sites/ral"), "r1", [a]).status() == 403

    if is_too_late { move_clock(24h + 1m) }
    client = if is_too_late { cern } else { new_key("sites/cern") }
    expect send(client, "r1", [a]).json_at("reruns") == `["j1~2"]`
  })
}

test "a withdrawn job needs a new key to be reported again" {
  with_january_grid(() => {
    _ = send(admin(), "r1", [a])
    _ = withdraw(admin(), "d1", "j1")
    for (key, total) in [("r1", "0.00"), ("r2", "288000.00")] {
      expect send(admin(), key, [a]).int_at("recorded") == 1 and january_total() == total
    }
  })
}

test "a retry's receipt names the same reruns, among repeats and other ids" {
  with_january_grid(() => {
    _ = report(admin(), "cern", [a])
    jobs = [SentJob { ..a, id: "j2" }, a, b, SentJob { ..b, id: "j2" }]
    receipt = `{"recorded":3,"repeated":1,"reruns":["j1~2","j2~2"]}`
    expect send(admin(), "r1", jobs).body == receipt
    expect admin().delete("/sites/cern/jobs/j1~2").status() == 204

    expect send(admin(), "r1", jobs).body == receipt and january_total() == "1152000.00"
    expect send(admin(), "r2", jobs).body == `{"recorded":1,"repeated":3,"reruns":["j1~2"]}`
    expect january_total() == "1728000.00"
  })
}

test "a request that's refused doesn't use up its key" {
  with_january_grid(() => {
    job = SentJob { ..a, group: "dune" }
    expect send(admin(), "r1", [job]).status() == 422
    _ = set_share("dune", "1")
    expect send(admin(), "r1", [job]).int_at("recorded") == 1
  })
}

test "a withdrawal uses up its key only once it has found its run" {
  with_january_grid(() => {
    expect withdraw(admin(), "d1", "j1").status() == 404
    for total in ["0.00", "288000.00"] {
      expect report(admin(), "cern", [a]).int_at("recorded") == 1
      expect withdraw(admin(), "d1", "j1").status() == 204 and january_total() == total
    }

    expect names_in(listed()) == ["j1"]
  })
}

test "when a report and its retries are sent at once, all get the same receipt" {
  with_january_grid(() => {
    replies = simulate(only: [], () => tasks.map_index(3, _ => send(admin(), "r1", [a, b])))
    expect replies.all(reply => reply.body == `{"recorded":2,"repeated":0,"reruns":["j1~2"]}`)
  })
}

test "whatever fails, a withdrawal that's retried removes no run that took its name" {
  set_time_limit(5m)
  with_january_grid(() => {
    _ = send(admin(), "r1", [a])
    _ = simulate(() => withdraw(admin(), "d1", "j1"))
    expect withdraw(admin(), "d1", "j1").status() == 204
    _ = send(admin(), "r2", [corrected])
    expect withdraw(admin(), "d1", "j1").status() == 204
    expect_just_the_correction()
  })
}

type Hour = Int where 0 <= it <= 3
type Hours = List<Hour> where 1 <= it.size <= 3

// A report has runs of j1 that start in these hours.
type Write = report(Hours) | withdraw(Hour)
type Step = write(Write) | crash
type Steps = List<Step> where it.size <= 6

fn Write.send(self, key: Str) -> Reply {
  match self {
    :report(hours) => {
      send(admin(), key, hours.map(hour => SentJob {
        ..a,
        started_at: "2027-01-05T0{hour}:00:00Z",
      }))
    }
    :withdraw(run) => withdraw(admin(), key, if run < 2 { "j1" } else { "j1~{run}" })
  }
}

test "whatever came since, a retry gets its first reply and changes nothing" (steps: Steps) {
  set_time_limit(5m)
  with_january_grid(() => {
    var done = List<(Text, Write, Reply)>()
    for at, step in steps {
      if step is :write(write) {
        reply = write.send("k{at}")
        if reply.status() != 404 { done.push(("k{at}", write, reply)) }
      } else {
        power_loss()
        start([])
      }

      before = (listed().body, january_total())
      for (key, write, first) in done {
        again = write.send(key)
        expect (again.status(), again.body) == (first.status(), first.body)
        expect (listed().body, january_total()) == before
      }
    }
  })
}
