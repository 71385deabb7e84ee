import runtime
import tasks
import server/scenarios { Reply, kill, start }
import ./scenes {
  a, admin, names_in, new_key, report, SentJob, set_rating, with_january_grid, with_march_grid,
}

with scenarios

test "a job is recorded once, however often it's sent" {
  with_march_grid(() => {
    cern = new_key("sites/cern")
    expect report(cern, "cern", [SentJob {}, SentJob {}]).body
      == `{"recorded":1,"repeated":1,"reruns":[]}`
    kill()
    start([])
    expect report(cern, "cern", [SentJob {}]).body == `{"recorded":0,"repeated":1,"reruns":[]}`

    // Each site has its own ids.
    expect report(admin(), "ral", [SentJob {}]).body == `{"recorded":1,"repeated":0,"reruns":[]}`
  })
}

test "a job that differs in anything isn't a repeat, even if it's billed the same" {
  with_march_grid(() => {
    job = SentJob { cores: 1, memory_mb: 4000 }
    expect report(admin(), "cern", [job]).int_at("recorded") == 1
    for other in [
      SentJob { ..job, group: "cms" },
      SentJob { ..job, cores: 2 },
      SentJob { ..job, memory_mb: 3999 },
      SentJob { ..job, started_at: "2027-03-01T00:00:01Z" },
      SentJob { ..job, seconds: 3599 },
    ] {
      expect report(admin(), "cern", [other]).text_at("error") == "id_reused"
    }
  })
}

test "one bad job refuses the whole report, and the reply says which" {
  with_march_grid(() => {
    for (job, status, code) in [
      (SentJob { cores: 2 }, 409, "id_reused"),
      (SentJob { id: "j2", group: "babar" }, 422, "unknown_group"),
      (SentJob { id: "j2", seconds: 10 * 3600 }, 422, "not_finished"),
      (SentJob { id: "j2", started_at: "2026-12-31T23:59:59Z" }, 422, "no_rating"),
    ] {
      reply = report(admin(), "cern", [SentJob {}, job])
      expect reply.status() == status and reply.text_at("error") == code
      expect reply.text_at("field") == "jobs[1]"
    }

    expect report(admin(), "cern", [SentJob {}]).int_at("recorded") == 1
  })
}

test "a job may start as the first rating does, and end as the report is sent" {
  with_march_grid(() => {
    started_at = "2027-01-01T00:00:00Z"
    seconds = 59 * 86_400 + 9 * 3600
    expect report(admin(), "cern", [SentJob { started_at, seconds: seconds + 60 }]).status() == 422
    expect report(admin(), "cern", [SentJob { started_at, seconds }]).int_at("recorded") == 1
  })
}

test "a job that's out of range is refused" {
  with_march_grid(() => {
    for job in [
      SentJob { id: "" },
      SentJob { id: ".." },
      SentJob { id: "a/b" },
      SentJob { cores: 0 },
      SentJob { memory_mb: -1 },
      SentJob { seconds: -1 },
      SentJob { seconds: 366 * 86_400 + 1 },
      SentJob { started_at: "1969-12-31T23:59:59.5Z" },
      SentJob { started_at: "9999-01-01T00:00:00Z" },
    ] {
      expect report(admin(), "cern", [job]).status() == 400
    }
  })
}

test "a report may be empty, and one with too many jobs or a bad id says which" {
  with_january_grid(() => {
    expect report(admin(), "cern", []).body == `{"recorded":0,"repeated":0,"reruns":[]}`
    too_many = report(admin(), "cern", List.filled(1001, a))
    expect too_many.status() == 400 and too_many.text_at("field") == "jobs"
    for id in ["x".repeat(201), ".a"] {
      refused = report(admin(), "cern", [SentJob { ..a, id }])
      expect refused.status() == 400 and refused.text_at("field") == "jobs[0].id"
    }

    expect names_in(admin().get("/sites/cern/jobs")).is_empty()
  })
}

test "only the site itself or an admin reports its jobs" {
  with_march_grid(() => {
    for holder in ["sites/ral", "groups/atlas", "schedulers/cern"] {
      expect report(new_key(holder), "cern", [SentJob {}]).status() == 403
    }

    expect report(admin(), "nowhere", [SentJob {}]).status() == 404
  })
}

test "when one job is sent three times at once, it's recorded once" {
  with_march_grid(() => {
    replies =
      simulate(only: [], () => tasks.map_index(3, _ => report(admin(), "cern", [SentJob {}])))
    expect replies.sum(reply => reply.int_at("recorded")) == 1
  })
}

test "a site can withdraw a wrong report, and send the right one" {
  with_march_grid(() => {
    cern = new_key("sites/cern")
    wrong = SentJob { id: "j2", cores: 8000, started_at: "2027-02-28T23:30:00Z" }
    _ = report(cern, "cern", [SentJob {}, wrong])

    expect new_key("groups/atlas").delete("/sites/cern/jobs/j2").status() == 403
    expect cern.delete("/sites/cern/jobs/j2").status() == 204
    expect cern.delete("/sites/cern/jobs/j2").status() == 404
    expect admin().get("/groups/atlas").text_at("faded_usage") == "36000.00"
    expect report(cern, "cern", [SentJob { ..wrong, cores: 8 }]).int_at("recorded") == 1
  })
}

// Each report has two jobs, and a site can't tell whether one that got no reply was saved.
fn send_batch(number: Int) -> Reply {
  report(admin(), "cern", [SentJob { id: "a{number}" }, SentJob { id: "b{number}" }])
}

test "whatever fails, an accepted report is kept whole, and a retry isn't charged twice" {
  set_time_limit(5m)
  with_march_grid(() => {
    replies = simulate(() => tasks.map_index(2, number => send_batch(number)))
    for number, reply in replies {
      repeated = send_batch(number).int_at("repeated")
      expect repeated == 2 or (repeated == 0 and reply.end is not :status(200))
    }

    expect admin().get("/groups/atlas").text_at("faded_usage") == "144000.00"
  })
}

test "a report that races with a correction ends up at the corrected rating" {
  with_march_grid(() => {
    statuses = simulate(only: [], () => tasks.map_index(2, i => {
      if i == 0 { send_batch(0).status() } else { set_rating("cern", "2027-01-01", "5").status() }
    }))

    expect statuses == [200, 200]
    expect admin().get("/groups/atlas").text_at("faded_usage") == "36000.00"
  })
}

test "when a job is withdrawn twice and resent at once, it's charged once or not at all" {
  with_march_grid(() => {
    _ = send_batch(0)
    replies = simulate(only: [], () => tasks.map_index(3, i => {
      if i == 0 { send_batch(0) } else { admin().delete("/sites/cern/jobs/a0") }
    }))

    left = 1 + replies[0].int_at("recorded") - replies.count(reply => reply.status() == 204)
    expect replies[1..].map(reply => reply.status()).sorted() is [204, 204 | 404]
    expect admin().get("/sites/cern/jobs/a0").status() == [404, 200][left]
    expect admin().get("/groups/atlas").text_at("faded_usage") == ["36000.00", "72000.00"][left]
  })
}

// The jobs are on disk and the ledger is in memory, so a crash could part them.
test "whatever fails, a withdrawal takes back both the job and its charge, or neither" {
  set_time_limit(5m)
  with_march_grid(() => {
    _ = send_batch(0)
    reply = simulate(() => admin().delete("/sites/cern/jobs/a0"))
    status = admin().get("/sites/cern/jobs/a0").status()
    expect status == 404 or (status == 200 and reply.end is not :status(204))
    expect admin().get("/groups/atlas").text_at("faded_usage")
      == if status == 404 { "36000.00" } else { "72000.00" }
  })
}

test "with the memory full, a report is refused only if it has a new job" {
  with_march_grid(() => {
    cern = new_key("sites/cern")
    _ = report(cern, "cern", [SentJob {}])

    runtime.simulate_memory_shortage(true)
    refused = report(cern, "cern", [SentJob {}, SentJob { id: "j2" }])
    expect refused.status() == 507
    expect refused.body == `{"error":"memory","message":"there's no room to save it"}`
    expect report(cern, "cern", [SentJob {}]).int_at("repeated") == 1
    expect report(cern, "cern", [SentJob { cores: 2 }]).status() == 409
    expect report(cern, "ral", [SentJob {}]).status() == 403
    expect cern.delete("/sites/cern/jobs/j1").status() == 204

    runtime.simulate_memory_shortage(false)
    expect report(cern, "cern", [SentJob { id: "j2" }]).int_at("recorded") == 1
  })
}
