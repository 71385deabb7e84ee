// What the routes say of a bad name or date in the path.
import server/scenarios { anonymous, Reply }
import ./scenes { admin, new_key, set_rating, set_share, with_server }

with scenarios

const name_rule = "must be 1 to 64 of a-z, 0-9, - and _"
const date_rule = "must be a real date in the form YYYY-MM-DD"

fn set_up() {
  expect set_share("atlas", "40").status() == 200
  expect set_rating("cern", "2027-01-01", "10").status() == 200
}

fn expect_told(reply: Reply, field: Str, rule: Str) {
  expect reply.status() == 400 and reply.text_at("error") == "bad_request"
  expect reply.text_at("field") == field and reply.text_at("message") == "{field}: {rule}"
}

test "creating something with a bad name says what a name must be" {
  with_server(() => {
    set_up()
    expect_told(set_share("CMS", "10"), "group", name_rule)
    expect_told(set_share("a".repeat(65), "10"), "group", name_rule)
    expect_told(admin().post("/schedulers/PanDA/keys", ""), "scheduler", name_rule)
    expect_told(set_rating("CERN-PROD", "2027-01-01", "10"), "site", name_rule)

    rankings = admin().get("/rankings")
    expect rankings.int_at("groups.size") == 1 and rankings.text_at("groups.0.group") == "atlas"
    expect admin().get("/keys").int_at("keys.size") == 0
  })
}

test "a rating with a bad date says what a date must be, unless its site is bad too" {
  with_server(() => {
    set_up()
    expect_told(set_rating("ral", "2027-02-30", "10"), "from", date_rule)
    expect_told(set_rating("RAL", "2027-02-30", "10"), "site", name_rule)
    expect admin().get("/sites").body == `{"sites":["cern"]}`
  })
}

test "a bad path is named ahead of a bad body" {
  with_server(() => {
    expect_told(set_share("CMS", "-1"), "group", name_rule)
    expect_told(set_rating("RAL", "2027-01-01", "0"), "site", name_rule)
    expect_told(set_rating("ral", "2027-02-30", "0"), "from", date_rule)
  })
}

test "the caller is checked ahead of the path, and a lookup still finds nothing" {
  with_server(() => {
    set_up()
    for (client, status) in [(new_key("sites/cern"), 403), (anonymous(), 401)] {
      expect client.put("/groups/CMS", `{"share":10}`).status() == status
      expect client.put("/sites/RAL/ratings/2027-02-30", `{"speed":10}`).status() == status
      expect client.post("/schedulers/PanDA/keys", "").status() == status
    }

    expect admin().get("/groups/CMS").status() == 404
    expect admin().delete("/sites/cern/ratings/2027-02-30").status() == 404
  })
}
