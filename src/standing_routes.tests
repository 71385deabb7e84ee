import server/scenarios { day, kill, move_clock, Reply, start }
import ./scenes {
  a, admin, b, new_key, report, SentJob, set_count, set_rating, set_share, with_january_grid,
  with_march_grid,
}

with scenarios

fn usage_of(group: Str) -> Text { admin().get("/groups/{group}").text_at("faded_usage") }

test "usage at all sites adds up, and fades at each midnight" {
  with_march_grid(() => {
    for site in ["cern", "ral"] { _ = report(admin(), site, [SentJob {}]) }
    expect usage_of("atlas") == "50400.00" and usage_of("cms") == "0.00"
    move_clock(14h)
    expect usage_of("atlas") == "50400.00"
    move_clock(1h)
    expect usage_of("atlas") == "45360.00"

    kill()
    start(["DAILY_FADE=50"])
    expect usage_of("atlas") == "25200.00"
  })
}

test "a job that's reported late has faded since it ran" {
  with_march_grid(() => {
    _ = report(admin(), "cern", [SentJob { started_at: "2027-02-27T12:00:00Z" }])
    expect usage_of("atlas") == "29160.00"
  })
}

test "if the clock is set back, a day that's ahead counts again when it comes" {
  with_march_grid(() => {
    _ = report(admin(), "cern", [SentJob {}])
    move_clock(-day)
    expect usage_of("atlas") == "0.00"
    move_clock(day)
    expect usage_of("atlas") == "36000.00"
  })
}

test "a leader sees only their own group" {
  with_march_grid(() => {
    expect new_key("groups/atlas").get("/groups/atlas").status() == 200
    expect new_key("groups/cms").get("/groups/atlas").status() == 403
    expect admin().get("/groups/babar").status() == 404
  })
}

test "the ranking follows faded usage, and a corrected rating can turn it around" {
  with_march_grid(() => {
    scheduler = new_key("schedulers/panda")
    _ = report(admin(), "cern", [SentJob { group: "atlas", cores: 96 }])
    _ = report(admin(), "ral", [SentJob { group: "cms", cores: 96 }])

    rankings = scheduler.get("/rankings")
    expect rankings.text_at("date") == "2027-03-01" and rankings.text_at("groups.0.group") == "cms"
    expect rankings.int_at("groups.1.rank") == 2
    expect rankings.text_at("groups.1.allowance") == "34560000.00"
    expect rankings.int_at("groups.1.priority") == 909_091

    _ = set_rating("cern", "2027-01-01", "3.99")
    expect scheduler.get("/rankings").text_at("groups.0.group") == "atlas"
  })
}

test "a group is throttled only for using more than its share" {
  with_march_grid(() => {
    // 40% of this grid is four of cern's cores.
    started_at = "2027-01-01T00:00:00Z"
    _ = report(admin(), "cern", [
      SentJob { id: "a", group: "atlas", cores: 4, started_at, seconds: 59 * 86_400 },
      SentJob { id: "c", group: "cms", cores: 8, started_at, seconds: 59 * 86_400 },
    ])

    rankings = admin().get("/rankings")
    expect rankings.text_at("groups.0.group") == "atlas"
    expect rankings.json_at("groups.0.throttle") == "null"
    expect rankings.json_at("groups.1.throttle") == "22.27"
  })
}

test "a group that stops recovers on the day it was told, whatever the others do" {
  with_march_grid(() => {
    leader = new_key("groups/atlas")
    _ = report(admin(), "cern", [SentJob { cores: 2000 }])
    told = leader.get("/groups/atlas")
    expect told.int_at("days_to_recover") == 7 and told.text_at("recovers_on") == "2027-03-08"

    _ = report(admin(), "cern", [SentJob { id: "j2", group: "cms", cores: 9000 }])
    move_clock(day * 6)
    expect leader.get("/groups/atlas").json_at("throttle") == "36.13"

    move_clock(day)
    recovered = leader.get("/groups/atlas")
    expect recovered.text_at("date") == "2027-03-08" and recovered.json_at("throttle") == "null"
    expect recovered.int_at("days_to_recover") == 0 and recovered.json_at("recovers_on") == "null"
  })
}

fn atlas() -> Reply { admin().get("/groups/atlas") }

fn allowance_of(group: Str) -> Text { admin().get("/groups/{group}").text_at("allowance") }

fn atlas_ran(cores: Int, from: Str, days: Int) {
  job = SentJob { cores, started_at: "{from}T00:00:00Z", seconds: days * 86_400 }
  expect report(admin(), "cern", [job]).status() == 200
}

fn recovery() -> (Int, Text) {
  (atlas().int_at("days_to_recover"), atlas().text_at("recovers_on"))
}

test "a group with no share ranks last and is stopped, but its jobs are still accepted" {
  with_january_grid(() => {
    _ = report(admin(), "cern", [a])
    _ = set_share("atlas", "0")
    expect usage_of("atlas") == "233280.00" and allowance_of("atlas") == "0.00"
    expect atlas().int_at("priority") == 0 and atlas().json_at("throttle") == "0.00"
    expect recovery() == (145, "2027-06-01")

    rankings = admin().get("/rankings")
    for at, group in ["cms", "atlas"] {
      expect rankings.text_at("groups.{at}.group") == group
      expect rankings.int_at("groups.{at}.rank") == at + 1
    }

    expect report(admin(), "cern", [b]).json_at("reruns") == `["j1~2"]`
  })
}

test "the allowance only moves once the capacity does, and then day by day" {
  with_january_grid(() => {
    expect allowance_of("atlas") == "345600000.00"
    _ = set_count("cern", "2027-01-01", 100)
    expect allowance_of("atlas") == "345600000.00"

    _ = set_count("ral", "2027-01-06", 80)
    for _ in 0..2 {
      rankings = admin().get("/rankings")
      expect rankings.text_at("capacity") == "2000.00"
      for at in 0..2 {
        expect rankings.text_at("groups.{at}.allowance") == "411264000.00"
      }

      kill()
      start([])
    }
  })
}

test "halving the grid doesn't throttle a group that always used just its share" {
  with_january_grid(() => {
    _ = set_count("cern", "2026-12-01", 100)
    _ = set_count("cern", "2027-01-07", 50)
    atlas_ran(40, "2026-12-01", 37)
    expect usage_of("atlas") == "304733489.90" and allowance_of("atlas") == "328320000.00"
    expect atlas().int_at("priority") == 518_630 and atlas().json_at("throttle") == "null"
  })
}

test "cores that are dated ahead bring a recovery forward" {
  with_january_grid(() => {
    _ = set_count("cern", "2027-01-01", 100)
    atlas_ran(800, "2027-01-06", 1)
    expect usage_of("atlas") == "622080000.00" and atlas().json_at("throttle") == "22.23"
    expect recovery() == (6, "2027-01-13")

    _ = set_count("ral", "2027-01-08", 80)
    expect allowance_of("atlas") == "345600000.00" and atlas().json_at("throttle") == "22.23"
    expect recovery() == (4, "2027-01-11")

    move_clock(day * 3)
    expect allowance_of("atlas") == "439257600.00" and atlas().json_at("throttle") == "38.75"
    move_clock(day)
    expect allowance_of("atlas") == "464451840.00" and atlas().json_at("throttle") == "null"
  })
}

test "a downtime that's dated ahead puts a recovery off" {
  with_january_grid(() => {
    _ = set_count("cern", "2027-01-01", 100)
    atlas_ran(800, "2027-01-06", 1)
    _ = set_count("cern", "2027-01-08", 0)
    _ = set_count("cern", "2027-01-12", 100)
    expect admin().get("/capacity/2027-01-08").text_at("capacity") == "1.00"
    expect recovery() == (9, "2027-01-16")

    move_clock(day * 8)
    expect atlas().json_at("throttle") != "null"
    move_clock(day)
    expect atlas().json_at("throttle") == "null"
  })
}

test "a forecast takes in a first count and a rating that are both still ahead" {
  with_january_grid(() => {
    atlas_ran(800, "2027-01-06", 1)
    _ = set_count("cern", "2027-01-09", 100)
    expect recovery() == (6, "2027-01-13")
    _ = set_rating("cern", "2027-01-10", "50")
    expect recovery() == (3, "2027-01-10")
  })
}

test "a corrected rating moves the allowance of a group that never ran at that site" {
  with_january_grid(() => {
    _ = set_count("cern", "2027-01-06", 100)
    _ = set_count("ral", "2027-01-06", 80)
    atlas_ran(500, "2027-01-06", 1)
    expect usage_of("atlas") == "388800000.00" and allowance_of("atlas") == "411264000.00"
    expect atlas().json_at("throttle") == "null"
    statement = admin().get("/groups/atlas/charges/2027-01").body

    _ = set_rating("ral", "2026-12-01", "5")
    expect admin().get("/groups/atlas/charges/2027-01").body == statement
    expect usage_of("atlas") == "388800000.00" and allowance_of("atlas") == "371865600.00"
    expect admin().get("/rankings").text_at("capacity") == "1400.00"
    expect atlas().json_at("throttle") == "38.26" and recovery() == (1, "2027-01-08")
  })
}

test "the allowance is rounded down each day, and is as it was once the count is removed" {
  with_january_grid(() => {
    _ = set_share("dune", "0.07")
    _ = set_rating("ral", "2026-12-01", "12.51")
    expect allowance_of("dune") == "604800.00"

    _ = set_count("ral", "2027-01-05", 7)
    expect admin().get("/rankings").text_at("capacity") == "87.57"
    expect allowance_of("dune") == "455251.97"

    expect admin().delete("/sites/ral/cores/2027-01-05").status() == 204
    expect allowance_of("dune") == "604800.00"
    expect admin().delete("/sites/ral/cores/2027-01-05").status() == 404
  })
}

test "a site that's counted as down still has its jobs accepted and charged" {
  with_january_grid(() => {
    _ = set_count("cern", "2027-01-01", 0)
    atlas_ran(500, "2027-01-06", 1)
    expect usage_of("atlas") == "388800000.00"
  })
}

test "rankings and a standing show the fade in use, so a restart that leaves it out is seen" {
  with_january_grid(() => {
    job = SentJob { cores: 100, started_at: "2026-12-01T00:00:00Z", seconds: 37 * 86_400 }
    _ = report(admin(), "cern", [job])

    // A scene keeps its settings from one start to the next, so an empty one stands for none.
    for (setting, fade, throttle) in [("1", "1.00", "null"), ("", "10.00", "18.15")] {
      start(["DAILY_FADE={setting}"])
      atlas = admin().get("/groups/atlas")
      expect admin().get("/rankings").json_at("daily_fade") == fade
      expect atlas.json_at("daily_fade") == fade and atlas.json_at("throttle") == throttle
    }
  })
}
