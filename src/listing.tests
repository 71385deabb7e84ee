// The list of a site's runs, on the real server.
import tasks
import server/scenarios { anonymous, Reply }
import ./scenes {
  a, admin, b, client_for, names_in, new_key, report, SentJob, set_rating, with_january_grid,
}

with scenarios

fn list(query: Str = "") -> Reply { admin().get("/sites/cern/jobs{query}") }

fn numbered(from: Size, count: Size) -> List<Text> {
  List.filled_by(count, at => "n{(from + at).zero_pad(3)}")
}

fn report_ids(site: Str, ids: [Text]) {
  expect report(admin(), site, ids.map(id => SentJob { ..a, id })).status() == 200
}

test "an admin can find and withdraw a job that came from a stolen key" {
  with_january_grid(() => {
    expect list().body == `{"jobs":[],"next":null}`
    _ = report(admin(), "cern", [a])
    issued = admin().post("/sites/cern/keys", "")
    bogus = SentJob { ..a, id: "x#9", cores: 1_000_000, seconds: 86_400 }
    _ = report(client_for("thief", issued), "cern", [bogus])
    expect admin().delete("/keys/{issued.text_at("id")}").status() == 204
    expect admin().get("/groups/atlas").json_at("throttle") == "0.02"

    found = list()
    expect names_in(found) == ["j1", "x#9"] and found.json_at("next") == "null"
    expect found.int_at("jobs.1.billed_cores") == 1_000_000

    expect admin().delete("/sites/cern/jobs/x%239").status() == 204
    expect names_in(list()) == ["j1"]
    atlas = admin().get("/groups/atlas")
    expect atlas.text_at("faded_usage") == "233280.00" and atlas.json_at("throttle") == "null"
  })
}

test "a run is listed just as reading it shows it, less its charges" {
  with_january_grid(() => {
    _ = report(admin(), "cern", [a, SentJob { ..b, group: "cms", memory_mb: 20_000 }])
    run = `{"id":"j1~2","group":"cms","cores":8,"memory_mb":20000,`
      + `"started_at":"2027-01-05T23:00:00.000Z","seconds":7200,"billed_cores":10`

    expect list().json_at("jobs.1") == run + "}"
    expect admin().get("/sites/cern/jobs/j1~2").body.starts_with(run + `,"charges":[`)
  })
}

test "runs are listed in byte order, after a name that needn't be stored" {
  with_january_grid(() => {
    _ = report(admin(), "cern", [a, b])
    report_ids("cern", ["j2", "j10", "J9"])
    report_ids("ral", ["j1"])

    cern = new_key("sites/cern")
    all: List<Text> = ["J9", "j1", "j10", "j1~2", "j2"]
    for (query, skipped) in [
      ("", 0),
      ("?after=", 0),
      ("?after=%00", 0),
      ("?after=j1", 2),
      ("?after=j1%00", 2),
      ("?after=j10", 3),
      ("?after=j11", 3),
      ("?after=j1~2", 4),
      ("?after=j2", 5),
      ("?after=%C3%A9", 5),
    ] {
      page = cern.get("/sites/cern/jobs{query}")
      expect names_in(page) == all[skipped..] and page.json_at("next") == "null"
    }

    // This is longer than any key that the store could hold.
    expect names_in(list("?after=j1{"0".repeat(10_000)}")) == all[3..]
  })
}

test "only the site itself or an admin lists its runs, and a bad query is refused after that" {
  with_january_grid(() => {
    for query in ["", "?after=a&after=b"] {
      for holder in ["sites/ral", "groups/atlas", "schedulers/cern"] {
        client = new_key(holder)
        expect client.get("/sites/cern/jobs{query}").status() == 403
        expect client.get("/sites/nowhere/jobs{query}").status() == 403
      }

      expect anonymous().get("/sites/cern/jobs{query}").status() == 401
      for site in ["nowhere", "CERN"] {
        expect admin().get("/sites/{site}/jobs{query}").status() == 404
      }
    }

    expect list("?after=a&after=b").status() == 400
  })
}

test "a page ends at 100 runs, and the next one follows even if the last was withdrawn" {
  with_january_grid(() => {
    report_ids("cern", numbered(0, 200))
    first = list()
    expect names_in(first) == numbered(0, 100) and first.text_at("next") == "n099"

    expect admin().delete("/sites/cern/jobs/n099").status() == 204
    second = list("?after=n099")
    expect names_in(second) == numbered(100, 100) and second.json_at("next") == "null"
  })
}

fn follow_next() -> List<Text> {
  var names = List<Text>(), after = ""
  loop {
    page = list("?after={after.percent_encode()}")
    names.append(names_in(page))
    if page.json_at("next") == "null" { return names }
    after = page.text_at("next")
  }
}

test "following next shows each of a site's runs once, and none of its neighbors'" {
  count = each(0, 1, 99, 100, 101, 200, 201)
  with_january_grid(() => {
    ids = List.filled_by(count, at => "{["x#", "X", "x:", "x@", "-"][at % 5]}{at}")
    report_ids("cern", ids)
    for site in ["cer", "cern-2", "cern0"] {
      _ = set_rating(site, "2026-12-01", "1")
      report_ids(site, ["-", "zz"])
    }

    expect follow_next() == ids.sorted()
  })
}

test "a run that stays stored is listed once, while others come and go" {
  with_january_grid(() => {
    report_ids("cern", numbered(0, 150))
    names = simulate(only: [], () => tasks.map_index(3, i => {
      if i == 0 { return follow_next() }
      if i == 1 {
        report_ids("cern", ["a", "z"])
      } else {
        _ = admin().delete("/sites/cern/jobs/n099")
      }

      List<Text>()
    }))[0]

    expect names.filter(name => not ["a", "n099", "z"].has(name))
      == numbered(0, 99) + numbered(100, 50)
  })
}
