import server/scenarios { kill, start }
import ./scenes { admin, set_rating, with_server }

with scenarios

test "a site's first rating creates it, and its ratings are kept in order of date" {
  with_server(() => {
    expect admin().get("/sites/cern").status() == 404
    expect set_rating("cern", "2027-02-01", "12").status() == 200
    expect set_rating("cern", "2027-01-01", "10").status() == 200
    expect set_rating("cern", "2027-02-01", "12.5").status() == 200
    kill()
    start([])
    expect admin().get("/sites").body == `{"sites":["cern"]}`
    expect admin().get("/sites/cern").json_at("ratings")
      == `[{"from":"2027-01-01","speed":10.00},{"from":"2027-02-01","speed":12.50}]`
  })
}

test "a misdated rating can be removed, unless it's the first" {
  with_server(() => {
    _ = set_rating("cern", "2027-01-01", "10")
    _ = set_rating("cern", "2027-02-01", "12")
    expect admin().delete("/sites/cern/ratings/2027-01-01").text_at("error") == "first_rating"
    expect admin().delete("/sites/cern/ratings/2027-02-01").status() == 204
    expect admin().delete("/sites/cern/ratings/2027-02-01").status() == 404
    expect admin().get("/sites/cern").int_at("ratings.size") == 1
  })
}

test "a bad speed or date is refused" {
  with_server(() => {
    for speed in ["0", "-1", "10000.01", "1.001"] {
      expect set_rating("cern", "2027-01-01", speed).status() == 400
    }

    expect set_rating("cern", "2027-02-30", "10").status() == 400
  })
}
