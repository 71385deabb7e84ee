// What the routes say of a bad name or date in the path.
import server/scenarios { anonymous, Reply, served_routes }
import ./scenes {
  admin, new_key, report, SentJob, set_rating, set_share, with_march_grid, with_server,
}

with scenarios

const name_rule = "must be 1 to 64 of a-z, 0-9, - and _"
const date_rule = "must be a real date in the form YYYY-MM-DD"

fn expect_told(reply: Reply, field: Str, rule: Str) {
  expect reply.status() == 400 and reply.text_at("error") == "bad_request"
  expect reply.text_at("field") == field and reply.text_at("message") == "{field}: {rule}"
}

test "creating something with a bad name says what a name must be" {
  with_march_grid(() => {
    before = admin().get("/rankings").body
    expect_told(set_share("CMS", "10"), "group", name_rule)
    expect_told(set_share("a".repeat(65), "10"), "group", name_rule)
    expect_told(admin().post("/schedulers/PanDA/keys", ""), "scheduler", name_rule)
    expect_told(set_rating("CERN-PROD", "2027-01-01", "10"), "site", name_rule)

    // The rule is written out twice, so see that a report words it the same way.
    expect_told(report(admin(), "cern", [SentJob { group: "CMS" }]), "jobs[0].group", name_rule)

    expect admin().get("/rankings").body == before
    expect admin().get("/keys").int_at("keys.size") == 0
  })
}

test "a rating with a bad date says what a date must be, unless its site is bad too" {
  with_march_grid(() => {
    expect_told(set_rating("fnal", "2027-02-30", "10"), "from", date_rule)
    expect_told(set_rating("FNAL", "2027-02-30", "10"), "site", name_rule)
    expect admin().get("/sites").body == `{"sites":["cern","ral"]}`
  })
}

test "a bad path is named ahead of a bad body" {
  with_server(() => {
    expect_told(set_share("CMS", "-1"), "group", name_rule)
    expect_told(set_rating("RAL", "2027-01-01", "0"), "site", name_rule)
    expect_told(set_rating("ral", "2027-02-30", "0"), "from", date_rule)
  })
}

test "the caller is checked ahead of the path, and a lookup still finds nothing" {
  with_march_grid(() => {
    for (client, status) in [(new_key("sites/cern"), 403), (anonymous(), 401)] {
      expect client.put("/groups/CMS", `{"share":10}`).status() == status
      expect client.put("/sites/RAL/ratings/2027-02-30", `{"speed":10}`).status() == status
      expect client.post("/schedulers/PanDA/keys", "").status() == status
    }

    expect admin().get("/groups/CMS").status() == 404
    expect admin().delete("/sites/cern/ratings/2027-02-30").status() == 404
  })
}

// The parts of a path that have a rule, each with a good value.
table Part  | good: Str    | rule: Str {
  group     | "atlas"      | name_rule
  site      | "cern"       | name_rule
  scheduler | "panda"      | name_rule
  from      | "2027-01-01" | date_rule
  date      | "2027-01-01" | date_rule
  month     | "2027-03"    | ""
}

// Another good value, which nothing has yet. It's different for each number.
fn Part.unused(self, number: Int) -> Text {
  match self {
    :group | :site | :scheduler => "new-{number}"
    :from | :date | :month => @good.replace("2027", "{2100 + number}")
  }
}

// Calls a route with a good body, `value` as one part of its path, and good values as the rest.
fn call_with(method: Str, pattern: Str, tried: Part, value: Str) -> Reply {
  var path = pattern.replace(":{tried}", value.percent_encode()).replace(":id", "j1")
  for part in Part.all { path = path.replace(":{part}", part.good) }
  expect not path.contains(":")  // A new kind of part needs a row in the table.

  admin().call(method, path, match "{method} {pattern}" {
    "PUT /groups/:group" => `{"share":10}`
    "PUT /sites/:site/ratings/:from" => `{"speed":20}`
    "PUT /sites/:site/cores/:from" => `{"cores":100}`
    "POST /sites/:site/jobs" => `{"jobs":[]}`
    else => ""
  })
}

fn everything_shown() -> List<Text> {
  ["/rankings", "/keys", "/sites", "/sites/cern", "/sites/cern/jobs/j1"].map(
    path => admin().get(path).body
  )
}

// A good value is spoiled by one of these, put anywhere in it.
table Flaw | text: Str {
  capital  | "A"
  dot      | "."
  space    | " "
  percent  | "%"
  accent   | "é"
  too_long | "0000000000000000000000000000000000000000000000000000000000000000"
}

// This finds every route by itself, including any that's added later.
test "a write that can create a thing says what's wrong with its name, and no other route finds it" (
  flaw: Flaw,
  at: u8,
) {
  set_time_limit(5m)
  with_march_grid(() => {
    expect report(admin(), "cern", [SentJob {}]).status() == 200

    var tries = List<(Text, Text, Part, Reply)>()
    before = everything_shown()
    for (method, pattern) in served_routes() {
      for part in Part.all.filter(part => pattern.split('/').has(":{part}")) {
        cut = Int(at) % (part.good.size + 1)
        spoiled = "{part.good[..cut]}{flaw.text}{part.good[cut..]}"
        tries.push((method, pattern, part, call_with(method, pattern, part, spoiled)))
      }
    }

    expect everything_shown() == before

    for number, (method, pattern, part, refusal) in tries {
      status = call_with(method, pattern, part, part.unused(number)).status()
      expect status < 300 or status == 404
      if method != "GET" and status < 300 {
        expect_told(refusal, part.name, part.rule)
      } else {
        expect refusal.status() == 404
      }
    }
  })
}
