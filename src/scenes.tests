// Helpers for the tests that run the real server on a simulated network, disk and clock. A scene
// starts just after 09:00 UTC, in one of these ways. In both grids, the groups atlas and cms have a
// share of 40 each.
//
//                      Today       CAPACITY  Speeds
//   with_server        2027-03-01  100       no sites or groups
//   with_march_grid    2027-03-01  100       cern 10 and ral 4, from 2027-01-01
//   with_january_grid  2027-01-07  1000      cern 10 and ral 12.5, from 2026-12-01
import json { Json }
import server/scenarios { Reply, TestClient, as_user, move_clock, start }
import ./main

const admin_token = "a-long-token-for-the-admin"

pub fn with_server(scene: fn()) { with_server_on([], scene) }

// The same, on a disk that starts with these files, and so many days earlier.
pub fn with_server_on(files: [(Str, [u8])], days_earlier: Int = 0, scene: fn()) {
  settings = ["ADMIN_TOKENS=root:{admin_token}", "CAPACITY=100"]
  scenarios.run(main.main, autostart: false, settings: settings, files: files, () => {
    move_clock(24h * -days_earlier)
    start([])
    scene()
  })
}

pub fn admin() -> TestClient {
  as_user("root").with_header("authorization", "Bearer {admin_token}")
}

pub fn set_share(group: Str, share: Str) -> Reply {
  admin().put("/groups/{group}", "\{\"share\":{share}}")
}

pub fn set_rating(site: Str, from: Str, speed: Str) -> Reply {
  admin().put("/sites/{site}/ratings/{from}", "\{\"speed\":{speed}}")
}

pub fn set_count(site: Str, from: Str, cores: Int) -> Reply {
  admin().put("/sites/{site}/cores/{from}", "\{\"cores\":{cores}}")
}

pub fn client_for(name: Str, issued: Reply) -> TestClient {
  as_user(name).with_header("authorization", "Bearer {issued.text_at("token")}")
}

// Returns a client with a new key for a holder such as "sites/cern" or "groups/atlas".
pub fn new_key(holder: Str) -> TestClient { client_for(holder, admin().post("/{holder}/keys", "")) }

fn add_groups_and_sites(rated_from: Str, ral_speed: Str) {
  for group in ["atlas", "cms"] { expect set_share(group, "40").status() == 200 }
  expect set_rating("cern", rated_from, "10").status() == 200
  expect set_rating("ral", rated_from, ral_speed).status() == 200
}

pub fn with_march_grid(scene: fn()) {
  with_server(() => {
    add_groups_and_sites(rated_from: "2027-01-01", ral_speed: "4")
    scene()
  })
}

pub fn with_january_grid(scene: fn()) {
  with_server(() => {
    move_clock(24h * -53)
    start(["CAPACITY=1000"])
    add_groups_and_sites(rated_from: "2026-12-01", ral_speed: "12.5")
    scene()
  })
}

// By default, this is the first hour of today on the March grid.
pub data SentJob is Json {
  id: Text = "j1",
  group: Text = "atlas",
  cores: Int = 1,
  memory_mb: Int = 0,
  started_at: Text = "2027-03-01T00:00:00Z",
  seconds: Int = 3600,
}

pub fn report(client: TestClient, site: Str, jobs: [SentJob]) -> Reply {
  client.post("/sites/{site}/jobs", json.object().put("jobs", jobs).finish())
}

// Two runs of j1, for the January grid. At cern, they're charged 288,000 and 576,000.
pub const a = SentJob { cores: 8, started_at: "2027-01-05T00:00:00Z", seconds: 3600 }
pub const b = SentJob { cores: 8, started_at: "2027-01-05T23:00:00Z", seconds: 7200 }

// The total of atlas's statement for January 2027.
pub fn january_total() -> Text {
  admin().get("/groups/atlas/charges/2027-01").text_at("total")
}

data ListedRun { name: Text }
ListedRun is Json { name as "id" }

// The names of the runs on one page of a site's list.
pub fn names_in(page: Reply) -> List<Text> {
  json.decode<List<ListedRun>>(page.json_at("jobs")).map(run => run.name)
}
