import server/scenarios { day, kill, move_clock, start }
import ./scenes { admin, new_key, report, SentJob, set_rating, set_up_grid, with_server }

with scenarios

fn usage_of(group: Str) -> Text { admin().get("/groups/{group}").text_at("faded_usage") }

test "usage at all sites adds up, and fades at each midnight" {
  with_server(() => {
    set_up_grid()
    for site in ["cern", "ral"] { _ = report(admin(), site, [SentJob {}]) }
    expect usage_of("atlas") == "50400.00" and usage_of("cms") == "0.00"
    move_clock(14h)
    expect usage_of("atlas") == "50400.00"
    move_clock(1h)
    expect usage_of("atlas") == "45360.00"

    kill()
    start(["DAILY_FADE=50"])
    expect usage_of("atlas") == "25200.00"
  })
}

test "a job that's reported late has faded since it ran" {
  with_server(() => {
    set_up_grid()
    _ = report(admin(), "cern", [SentJob { started_at: "2027-02-27T12:00:00Z" }])
    expect usage_of("atlas") == "29160.00"
  })
}

test "if the clock is set back, a day that's ahead counts again when it comes" {
  with_server(() => {
    set_up_grid()
    _ = report(admin(), "cern", [SentJob {}])
    move_clock(-day)
    expect usage_of("atlas") == "0.00"
    move_clock(day)
    expect usage_of("atlas") == "36000.00"
  })
}

test "a leader sees only their own group" {
  with_server(() => {
    set_up_grid()
    expect new_key("groups/atlas").get("/groups/atlas").status() == 200
    expect new_key("groups/cms").get("/groups/atlas").status() == 403
    expect admin().get("/groups/babar").status() == 404
  })
}

test "the ranking follows faded usage, and a corrected rating can turn it around" {
  with_server(() => {
    set_up_grid()
    scheduler = new_key("schedulers/panda")
    _ = report(admin(), "cern", [SentJob { group: "atlas", cores: 96 }])
    _ = report(admin(), "ral", [SentJob { group: "cms", cores: 96 }])

    rankings = scheduler.get("/rankings")
    expect rankings.text_at("date") == "2027-03-01" and rankings.text_at("groups.0.group") == "cms"
    expect rankings.int_at("groups.1.rank") == 2
    expect rankings.text_at("groups.1.allowance") == "34560000.00"
    expect rankings.int_at("groups.1.priority") == 909_091

    _ = set_rating("cern", "2027-01-01", "3.99")
    expect scheduler.get("/rankings").text_at("groups.0.group") == "atlas"
  })
}

test "a group is throttled only for using more than its share" {
  with_server(() => {
    set_up_grid()

    // 40% of this grid is four of cern's cores.
    started_at = "2027-01-01T00:00:00Z"
    _ = report(admin(), "cern", [
      SentJob { id: "a", group: "atlas", cores: 4, started_at, seconds: 59 * 86_400 },
      SentJob { id: "c", group: "cms", cores: 8, started_at, seconds: 59 * 86_400 },
    ])

    rankings = admin().get("/rankings")
    expect rankings.text_at("groups.0.group") == "atlas"
    expect rankings.json_at("groups.0.throttle") == "null"
    expect rankings.json_at("groups.1.throttle") == "22.27"
  })
}

test "a group that stops recovers on the day it was told, whatever the others do" {
  with_server(() => {
    set_up_grid()
    leader = new_key("groups/atlas")
    _ = report(admin(), "cern", [SentJob { cores: 2000 }])
    told = leader.get("/groups/atlas")
    expect told.int_at("days_to_recover") == 7 and told.text_at("recovers_on") == "2027-03-08"

    _ = report(admin(), "cern", [SentJob { id: "j2", group: "cms", cores: 9000 }])
    move_clock(day * 6)
    expect leader.get("/groups/atlas").json_at("throttle") == "36.13"

    move_clock(day)
    recovered = leader.get("/groups/atlas")
    expect recovered.text_at("date") == "2027-03-08" and recovered.json_at("throttle") == "null"
    expect recovered.int_at("days_to_recover") == 0 and recovered.json_at("recovers_on") == "null"
  })
}
