import server/scenarios
import ./scenes { admin, new_key, report, SentJob, set_count, set_rating, with_january_grid }

with scenarios

// A day's capacity, and the sites that it leaves out.
fn capacity_of(date: Str) -> (Text, Text) {
  reply = admin().get("/capacity/{date}")
  (reply.text_at("capacity"), reply.json_at("uncounted"))
}

test "the capacity is the setting until the earliest count, and then what the sites offer" {
  with_january_grid(() => {
    expect new_key("schedulers/panda").get("/capacity/2027-01-07").body
      == `{"date":"2027-01-07","capacity":"1000.00","uncounted":["cern","ral"]}`

    expect set_count("cern", "2027-01-01", 100).json_at("cores")
      == `[{"from":"2027-01-01","cores":100}]`
    expect capacity_of("2027-01-07") == ("1000.00", `["ral"]`)

    _ = set_count("ral", "2027-01-06", 80)
    expect capacity_of("2027-01-05") == ("1000.00", `["ral"]`)
    expect capacity_of("2027-01-06") == ("2000.00", "[]")
    expect admin().get("/rankings").text_at("capacity") == "2000.00"
    expect admin().get("/capacity/2027-02-30").status() == 404
  })
}

test "each day has that day's cores and speeds, even if both change at once" {
  with_january_grid(() => {
    _ = set_count("ral", "2027-01-05", 7)
    _ = set_rating("ral", "2027-01-02", "12.51")
    _ = set_rating("ral", "2027-02-01", "2")
    _ = set_count("ral", "2027-03-01", 10)
    _ = set_rating("ral", "2027-03-01", "3")
    _ = set_rating("cern", "2027-03-01", "99")
    dates = ["2027-01-04", "2027-01-05", "2027-01-31", "2027-02-01", "2027-03-01", "9999-12-31"]
    expect dates.map(date => capacity_of(date).0)
      == ["1000.00", "87.57", "87.57", "14.00", "30.00", "30.00"]

    // A site that has no rating yet isn't missed.
    for date in ["0000-01-01", "2026-11-30"] { expect capacity_of(date) == ("1000.00", "[]") }
  })
}

test "a downtime is a count, and the capacity is never under 1" {
  with_january_grid(() => {
    _ = set_count("cern", "2027-01-01", 0)
    expect capacity_of("2027-01-01") == ("1.00", `["ral"]`)

    _ = set_rating("ral", "2026-12-01", "0.01")
    for (cores, shown) in [(99, "1.00"), (101, "1.01")] {
      _ = set_count("ral", "2027-01-02", cores)
      expect capacity_of("2027-01-02") == (shown, "[]")
    }
  })
}

test "a delivery has each day up to today on which the site offered or charged anything" {
  with_january_grid(() => {
    for (from, cores) in [("2027-01-05", 100), ("2027-01-06", 0), ("2027-01-07", 200)] {
      _ = set_count("cern", from, cores)
    }

    long = SentJob { cores: 10, started_at: "2027-01-04T00:00:00Z", seconds: 172_800 }
    short = SentJob { id: "j2", group: "cms", cores: 20, started_at: "2027-01-05T00:00:00Z" }
    _ = report(admin(), "cern", [long, short])
    _ = report(admin(), "ral", [short])

    days = [
      `{"date":"2027-01-04","offered":"0.00","charged":"8640000.00"}`,
      `{"date":"2027-01-05","offered":"86400000.00","charged":"9360000.00"}`,
      `{"date":"2027-01-07","offered":"172800000.00","charged":"0.00"}`,
    ]

    expect new_key("sites/cern").get("/sites/cern/delivery/2027-01").body
      == `{"site":"cern","month":"2027-01","days":[`
        + days.join(",")
        + `],"offered":"259200000.00","charged":"18000000.00"}`

    for month in ["0000-01", "2026-12", "2027-02", "9999-12"] {
      empty = admin().get("/sites/cern/delivery/{month}")
      expect empty.json_at("days") == "[]"
      expect empty.text_at("offered") == "0.00" and empty.text_at("charged") == "0.00"
    }
  })
}

test "only its own site and an admin see a delivery" {
  with_january_grid(() => {
    for holder in ["sites/ral", "groups/atlas", "schedulers/cern"] {
      expect new_key(holder).get("/sites/cern/delivery/2027-01").status() == 403
    }

    expect new_key("sites/cern").get("/sites/fnal/delivery/2027-01").status() == 403
    for missing in ["fnal/delivery/2027-01", "CERN/delivery/2027-01", "cern/delivery/2027-13"] {
      expect admin().get("/sites/{missing}").status() == 404
    }
  })
}
