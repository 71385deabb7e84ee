import tasks
import server/scenarios { kill, start }
import ./scenes { admin, new_key, set_count, set_rating, with_january_grid, with_server }

with scenarios

test "a site's first rating creates it, and its ratings are kept in order of date" {
  with_server(() => {
    expect admin().get("/sites/cern").status() == 404
    expect set_rating("cern", "2027-02-01", "12").status() == 200
    expect set_rating("cern", "2027-01-01", "10").status() == 200
    expect set_rating("cern", "2027-02-01", "12.5").status() == 200
    kill()
    start([])
    expect admin().get("/sites").body == `{"sites":["cern"]}`
    expect admin().get("/sites/cern").json_at("ratings")
      == `[{"from":"2027-01-01","speed":10.00},{"from":"2027-02-01","speed":12.50}]`
  })
}

test "a misdated rating can be removed, unless it's the first" {
  with_server(() => {
    _ = set_rating("cern", "2027-01-01", "10")
    _ = set_rating("cern", "2027-02-01", "12")
    expect admin().delete("/sites/cern/ratings/2027-01-01").text_at("error") == "first_rating"
    expect admin().delete("/sites/cern/ratings/2027-02-01").status() == 204
    expect admin().delete("/sites/cern/ratings/2027-02-01").status() == 404
    expect admin().get("/sites/cern").int_at("ratings.size") == 1
  })
}

test "a bad speed or date is refused" {
  with_server(() => {
    for speed in ["0", "-1", "10000.01", "1.001"] {
      expect set_rating("cern", "2027-01-01", speed).status() == 400
    }

    expect set_rating("cern", "2027-02-30", "10").status() == 400
  })
}

fn counts_of(site: Str) -> Text { admin().get("/sites/{site}").json_at("cores") }

test "a site's counts are kept in order of date, and shown wherever its ratings are" {
  with_january_grid(() => {
    expect set_count("cern", "9999-12-31", 1_000_000).status() == 200
    expect set_count("cern", "2026-12-01", 5).status() == 200
    corrected = set_count("cern", "2026-12-01", 0)
    expect corrected.json_at("cores")
      == `[{"from":"2026-12-01","cores":0},{"from":"9999-12-31","cores":1000000}]`

    kill()
    start([])
    expect admin().get("/sites/cern").body == corrected.body
    expect set_rating("cern", "2026-12-01", "10").body == corrected.body
    expect counts_of("ral") == "[]"
  })
}

test "any count can be removed, even the first" {
  with_january_grid(() => {
    for from in ["2027-01-01", "2027-02-01"] { _ = set_count("cern", from, 100) }
    expect admin().delete("/sites/cern/cores/2027-01-01").status() == 204
    for missing in ["cern/cores/2027-01-01", "cern/cores/1969-12-31", "ral/cores/2027-02-01"] {
      expect admin().delete("/sites/{missing}").status() == 404
    }

    expect counts_of("cern") == `[{"from":"2027-02-01","cores":100}]`
    expect admin().delete("/sites/cern/cores/2027-02-01").status() == 204
    expect counts_of("cern") == "[]"
  })
}

test "a bad count is refused, and changes nothing" {
  with_january_grid(() => {
    for cores in ["-1", "1.5", "1000001"] {
      expect admin().put("/sites/cern/cores/2027-01-01", "\{\"cores\":{cores}}").status() == 400
    }

    for from in ["2027-02-30", "1969-12-31"] {
      misdated = set_count("cern", from, 100)
      expect misdated.status() == 400 and misdated.text_at("field") == "from"
    }

    unrated = set_count("cern", "2026-11-30", 100)
    expect unrated.status() == 422 and unrated.text_at("error") == "no_rating"
    for site in ["fnal", "CERN"] { expect set_count(site, "2027-01-01", 100).status() == 404 }

    cern = new_key("sites/cern")
    expect cern.put("/sites/cern/cores/2027-01-01", `{"cores":100}`).status() == 403
    expect cern.delete("/sites/cern/cores/2027-01-01").status() == 403

    expect counts_of("cern") == "[]" and admin().get("/sites").body == `{"sites":["cern","ral"]}`
  })
}

test "a count's site is checked first, then its date, its body and its rating" {
  with_january_grid(() => {
    for site in ["fnal", "CERN"] { expect set_count(site, "2027-02-30", -1).status() == 404 }
    expect set_count("cern", "1969-12-31", -1).text_at("field") == "from"
    expect set_count("cern", "1970-01-01", -1).text_at("field") == "cores"
    expect set_count("cern", "1970-01-01", 1).text_at("error") == "no_rating"
  })
}

test "whatever fails, counts that are sent at once are each kept if they were accepted" {
  set_time_limit(5m)
  with_january_grid(() => {
    replies = simulate(() => tasks.map_index(2, i => set_count("cern", "2027-01-0{i + 1}", 100)))
    for i, reply in replies {
      expect counts_of("cern").contains("2027-01-0{i + 1}") or reply.end is not :status(200)
    }
  })
}
