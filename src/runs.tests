// Reruns, as a site sees them on the real server.
import tasks
import server/scenarios { kill, Reply, start }
import ./scenes { a, admin, b, january_total, new_key, report, SentJob, with_january_grid }

with scenarios

const c = SentJob {
  group: "cms",
  cores: 1,
  memory_mb: 4096,
  started_at: "2027-01-04T12:00:00Z",
  seconds: 600,
}

fn minute_from(started_at: Str) -> SentJob { SentJob { cores: 8, started_at, seconds: 60 } }

fn send(jobs: [SentJob]) -> Reply { report(admin(), "cern", jobs) }

fn stored(name: Str) -> Reply { admin().get("/sites/cern/jobs/{name}") }

fn withdraw(name: Str) {
  expect admin().delete("/sites/cern/jobs/{name}").status() == 204
}

fn expect_reused(job: SentJob) {
  reply = send([job])
  expect reply.status() == 409 and reply.text_at("error") == "id_reused"
}

test "a rerun is stored under a name of its own, and both runs are charged" {
  with_january_grid(() => {
    expect send([a]).body == `{"recorded":1,"repeated":0,"reruns":[]}`
    expect send([b]).body == `{"recorded":1,"repeated":0,"reruns":["j1~2"]}`
    for _ in 0..2 {
      expect stored("j1").text_at("total") == "288000.00"
      rerun = stored("j1~2")
      expect rerun.text_at("id") == "j1~2" and rerun.int_at("charges.size") == 2
      for at, date in ["2027-01-05", "2027-01-06"] {
        expect rerun.text_at("charges.{at}.date") == date
        expect rerun.text_at("charges.{at}.charge") == "288000.00"
      }

      expect january_total() == "864000.00"
      expect admin().get("/groups/atlas").text_at("faded_usage") == "725760.00"
      kill()
      start([])
    }
  })
}

test "a rerun may be in the same report, be the earlier run, and be another group's" {
  with_january_grid(() => {
    expect send([a, b, c]).body == `{"recorded":3,"repeated":0,"reruns":["j1~2","j1~3"]}`
    third = stored("j1~3")
    expect third.text_at("group") == "cms" and third.int_at("billed_cores") == 2
    expect third.text_at("total") == "12000.00"
    expect admin().get("/sites/cern/delivery/2027-01").text_at("charged") == "876000.00"
  })
}

test "a rerun may start as the other run ends, and no sooner" {
  with_january_grid(() => {
    _ = send([a])
    expect_reused(minute_from("2027-01-05T00:59:59Z"))
    expect_reused(SentJob { ..a, cores: 16 })
    expect send([minute_from("2027-01-05T01:00:00Z")]).json_at("reruns") == `["j1~2"]`
    expect stored("j1~2").text_at("total") == "4800.00"
  })
}

test "a rerun is checked as any new job is, and a report can't name it" {
  with_january_grid(() => {
    _ = send([a])
    alone = send([SentJob { ..b, group: "dune" }])
    expect alone.status() == 422 and alone.text_at("error") == "unknown_group"
    with_another = send([b, SentJob { ..a, id: "j2", group: "dune" }])
    expect with_another.status() == 422 and with_another.text_at("field") == "jobs[1]"
    expect send([minute_from("2027-01-08T00:00:00Z")]).text_at("error") == "not_finished"
    expect send([minute_from("2026-11-30T00:00:00Z")]).text_at("error") == "no_rating"
    expect send([SentJob { ..b, id: "j1~2" }]).status() == 400
    expect stored("j1~2").status() == 404
  })
}

test "withdrawing a run frees its name, and leaves the others under theirs" {
  with_january_grid(() => {
    _ = send([a, b, c])
    third = stored("j1~3").body
    withdraw("j1~2")
    expect january_total() == "288000.00" and stored("j1~3").body == third

    expect send([minute_from("2027-01-06T12:00:00Z")]).json_at("reruns") == `["j1~2"]`
    second = stored("j1~2").body
    withdraw("j1")
    expect stored("j1").status() == 404
    expect stored("j1~2").body == second and stored("j1~3").body == third
    expect january_total() == "4800.00"
  })
}

test "each site has its own runs, which only it may read or withdraw" {
  with_january_grid(() => {
    _ = send([a])
    expect report(admin(), "ral", [b]).json_at("reruns") == "[]"
    expect admin().get("/sites/ral/jobs/j1").text_at("total") == "720000.00"

    _ = send([c])
    for other in [new_key("sites/ral"), new_key("groups/cms")] {
      expect other.get("/sites/cern/jobs/j1~2").status() == 403
      expect other.delete("/sites/cern/jobs/j1~2").status() == 403
    }

    cern = new_key("sites/cern")
    expect cern.get("/sites/cern/jobs/j1~2").text_at("group") == "cms"
    expect cern.delete("/sites/cern/jobs/j1~2").status() == 204
  })
}

// Runs of a minute each, which start an hour apart.
fn hourly(id: Str, count: Size) -> List<SentJob> {
  List.filled_by(count, hour => {
    SentJob { ..minute_from("{Moment.from_seconds(1_798_761_600 + hour * 3600)}"), id }
  })
}

test "the longest id has room for 100 runs, and no more" {
  with_january_grid(() => {
    id = "x".repeat(200)
    receipt = send(hourly(id, 100))
    expect receipt.int_at("recorded") == 100 and receipt.int_at("reruns.size") == 99
    expect receipt.text_at("reruns.98") == "{id}~100"
    expect stored(id).text_at("started_at") == "2027-01-01T00:00:00.000Z"
    expect stored("{id}~100").text_at("id") == "{id}~100"
    expect_reused(SentJob { ..minute_from("2027-01-06T12:00:00Z"), id })
  })
}

test "an id with no name left still takes repeats, and takes a new run once any is withdrawn" {
  (freed, listed) = each<(Str, Str)>(("j1", "[]"), ("j1~10", `["j1~10"]`), ("j1~100", `["j1~100"]`))
  with_january_grid(() => {
    _ = send(hourly("j1", 100))
    expect send(hourly("j1", 100)).body == `{"recorded":0,"repeated":100,"reruns":[]}`
    expect_reused(SentJob { ..b, group: "dune" })  // This comes ahead of `unknown_group`.

    withdraw(freed)
    expect send([b]).json_at("reruns") == listed and stored(freed).int_at("seconds") == 7200
  })
}

test "a run that's sent again is a repeat, whichever others have been withdrawn" {
  is_withdrawn = [each(false, true), each(false, true), each(false, true)]
  with_january_grid(() => {
    expect send([a, b, b, c, a]).body == `{"recorded":3,"repeated":2,"reruns":["j1~2","j1~3"]}`
    var kept = List<SentJob>()
    for at, name in ["j1", "j1~2", "j1~3"] {
      if is_withdrawn[at] { withdraw(name) } else { kept.push([a, b, c][at]) }
    }

    delivery = admin().get("/sites/cern/delivery/2027-01").body
    expect send(kept).body == "\{\"recorded\":0,\"repeated\":{kept.size},\"reruns\":[]}"
    expect admin().get("/sites/cern/delivery/2027-01").body == delivery

    expect send([a, b, c]).int_at("recorded") == 3 - kept.size
    expect admin().get("/sites/cern/delivery/2027-01").text_at("charged") == "876000.00"
  })
}

test "a start that's written with an offset or a fraction of a second is still a repeat" {
  with_january_grid(() => {
    _ = send([a])
    starts = ["2027-01-05T01:00:00+01:00", "2027-01-05T00:00:00.9Z"]
    receipt = send(starts.map(started_at => SentJob { ..a, started_at }))
    expect receipt.body == `{"recorded":0,"repeated":2,"reruns":[]}`
    expect january_total() == "288000.00"
  })
}

test "a job can't overlap a rerun, even once the first run is withdrawn" {
  with_january_grid(() => {
    _ = send([a, b])
    for is_withdrawn in [false, true] {
      if is_withdrawn { withdraw("j1") }
      expect_reused(SentJob { ..b, cores: 16 })
      expect_reused(minute_from("2027-01-05T22:59:01Z"))
      expect_reused(minute_from("2027-01-06T00:59:59Z"))
    }

    expect send([c]).body == `{"recorded":1,"repeated":0,"reruns":[]}`
    expect stored("j1").text_at("group") == "cms"
  })
}

test "a run of no length can't start with another run, or during it" {
  with_january_grid(() => {
    instant = SentJob { ..a, started_at: "2027-01-05T01:00:00Z", seconds: 0 }
    expect send([a, instant]).json_at("reruns") == `["j1~2"]`
    expect_reused(SentJob { ..a, seconds: 0 })
    expect_reused(SentJob { ..instant, started_at: "2027-01-05T00:30:00Z" })
    expect_reused(SentJob { ..instant, cores: 1 })
    expect_reused(SentJob { ..instant, started_at: "2027-01-05T01:00:00.9Z", seconds: 60 })
  })
}

test "ids that begin alike share no runs, and a name has one spelling" {
  with_january_grid(() => {
    for id in ["j10", "j", "j1z", "j1", "J1"] {
      receipt = send([SentJob { ..a, id }, SentJob { ..b, id }])
      expect receipt.int_at("recorded") == 2 and receipt.json_at("reruns") == "[\"{id}~2\"]"
    }

    expect stored("j1%7E2").text_at("id") == "j1~2"
    for name in ["j1~", "j1~1", "j1~02"] { expect stored(name).status() == 404 }
  })
}

test "when runs are sent at once, each is stored once, under a name of its own" {
  with_january_grid(() => {
    reports = [[a, b], [b, c], [c, a]]
    replies = simulate(only: [], () => tasks.map_index(3, i => send(reports[i])))
    expect replies.sum(reply => reply.int_at("recorded")) == 3
    expect replies.sum(reply => reply.int_at("reruns.size")) == 2
    expect ["j1", "j1~2", "j1~3"].map(name => stored(name).int_at("seconds")).sorted()
      == [600, 3600, 7200]
  })
}

test "when two reruns that overlap are sent at once, just one is stored" {
  with_january_grid(() => {
    _ = send([a])
    replies =
      simulate(only: [], () => tasks.map_index(2, i => send([SentJob { ..b, cores: 1 + i }])))
    expect replies.map(reply => reply.status()).sorted() == [200, 409]
    expect replies[stored("j1~2").int_at("cores") - 1].status() == 200
    expect stored("j1~3").status() == 404
  })
}

test "whatever fails, a rerun that's retried while the first run is withdrawn is charged once" {
  set_time_limit(5m)
  with_january_grid(() => {
    _ = send([a])
    replies = simulate(() => tasks.map_index(2, i => {
      if i == 0 { send([b]) } else { admin().delete("/sites/cern/jobs/j1") }
    }))

    expect send([b]).int_at("repeated") == 1 or replies[0].end is not :status(200)
    has_a = ["j1", "j1~2"].any(name => stored(name).contains(`"seconds":3600`))
    expect not has_a or replies[1].end is not :status(204)
    expect january_total() == if has_a { "864000.00" } else { "576000.00" }
  })
}
