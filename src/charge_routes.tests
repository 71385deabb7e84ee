import server/scenarios
import ./scenes {
  a, admin, names_in, new_key, report, SentJob, set_rating, with_january_grid, with_march_grid,
}

with scenarios

// Four billed cores, for an hour of February 26, all of the 27th and ten seconds of the 28th.
fn long_job() -> SentJob {
  SentJob { cores: 2, memory_mb: 8000, started_at: "2027-02-27T00:00:00+01:00", seconds: 90_010 }
}

test "each day of a long job is charged at that day's rating" {
  with_march_grid(() => {
    _ = set_rating("cern", "2027-02-28", "12.34")
    _ = report(admin(), "cern", [long_job()])

    job = admin().get("/sites/cern/jobs/j1")
    expect job.int_at("billed_cores") == 4 and job.int_at("charges.size") == 3
    expect job.json_at("charges.0")
      == `{"date":"2027-02-26","site":"cern","core_seconds":14400,"speed":10.00,"charge":"144000.00"}`
    expect job.text_at("charges.1.charge") == "3456000.00"
    expect job.text_at("charges.2.charge") == "493.60"
    expect job.text_at("total") == "3600493.60"

    month = admin().get("/groups/atlas/charges/2027-02")
    expect month.json_at("charges") == job.json_at("charges")
    expect month.text_at("total") == "3600493.60"
    expect admin().get("/groups/atlas/charges/2027-03").text_at("total") == "0.00"
  })
}

test "a job of no length is stored, and has no charges" {
  with_january_grid(() => {
    expect report(admin(), "cern", [SentJob { ..a, seconds: 0 }]).int_at("recorded") == 1
    expect names_in(admin().get("/sites/cern/jobs")) == ["j1"]

    job = admin().get("/sites/cern/jobs/j1")
    expect job.int_at("billed_cores") == 8
    expect job.json_at("charges") == "[]" and job.text_at("total") == "0.00"
    expect admin().get("/groups/atlas/charges/2027-01").json_at("charges") == "[]"
    expect admin().get("/sites/cern/delivery/2027-01").json_at("days") == "[]"
  })
}

test "a core comes with 2,048 MB" {
  with_march_grid(() => {
    for id, (cores, memory_mb, seconds, billed_cores, total) in [
      (1, 2048, 3600, 1, "36000.00"),
      (1, 2049, 3600, 2, "72000.00"),
      (1, 0, 3600, 1, "36000.00"),
      (8, 16_384, 3600, 8, "288000.00"),
      (8, 16_385, 3600, 9, "324000.00"),
      (1, 2_000_000_000, 1, 976_563, "9765630.00"),
    ] {
      sent = SentJob { id: "{id}", cores, memory_mb, started_at: "2027-01-02T00:00:00Z", seconds }
      _ = report(admin(), "cern", [sent])
      job = admin().get("/sites/cern/jobs/{id}")
      expect job.int_at("billed_cores") == billed_cores and job.text_at("total") == total
    }
  })
}

test "a job with 2 GB a core is billed for just its cores on both sides of midnight" {
  with_march_grid(() => {
    _ = set_rating("cern", "2027-01-03", "12.5")
    sent = SentJob {
      cores: 8,
      memory_mb: 16_384,
      started_at: "2027-01-02T23:00:00Z",
      seconds: 7200,
    }

    _ = report(admin(), "cern", [sent])

    job = admin().get("/sites/cern/jobs/j1")
    for day, charge in ["288000.00", "360000.00"] {
      expect job.int_at("charges.{day}.core_seconds") == 28_800
      expect job.text_at("charges.{day}.charge") == charge
    }

    expect job.text_at("total") == "648000.00"
  })
}

test "correcting a rating changes that site's charges and no other's" {
  with_march_grid(() => {
    for site in ["cern", "ral"] { _ = report(admin(), site, [SentJob {}]) }
    before = admin().get("/groups/atlas/charges/2027-03")
    expect before.text_at("total") == "50400.00"

    _ = set_rating("cern", "2027-01-01", "11")
    after = admin().get("/groups/atlas/charges/2027-03")
    expect after.text_at("charges.0.charge") == "39600.00"
    expect after.json_at("charges.1") == before.json_at("charges.1")
    expect admin().get("/sites/cern/jobs/j1").text_at("total") == "39600.00"
  })
}

test "a leader sees only their group's charges, and a site only its own jobs" {
  with_march_grid(() => {
    _ = report(admin(), "cern", [SentJob { id: "ce1.cern.ch#12.0" }])
    for holder in ["groups/atlas", "groups/cms", "sites/cern", "sites/ral", "schedulers/atlas"] {
      client = new_key(holder)
      expect client.get("/groups/atlas/charges/2027-03").status()
        == if holder == "groups/atlas" { 200 } else { 403 }
      expect client.get("/sites/cern/jobs/ce1.cern.ch%2312.0").status()
        == if holder == "sites/cern" { 200 } else { 403 }
    }

    expect admin().get("/groups/babar/charges/2027-03").status() == 404
    expect admin().get("/sites/cern/jobs/j2").status() == 404
  })
}
