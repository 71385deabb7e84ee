// These find every route by themselves, including any that's added later.
import server/access_test { Customer }
import server/request_search
import server/scenarios { anonymous }
import server/two_worlds
import ./scenes {
  admin, client_for, new_key, report, SentJob, set_count, set_rating, set_share, with_march_grid,
  with_server,
}

// A customer is a site and a group, both with its name.
fn set_up_customer(name: Str) -> Customer {
  expect set_share(name, "10").status() == 200
  for from in ["2027-01-01", "2027-02-01", "2027-02-15"] { _ = set_rating(name, from, "10") }
  expect admin().delete("/sites/{name}/ratings/2027-02-15").status() == 204

  // A count that's in force moves everyone's allowance, as it should. These are dated ahead, so the
  // test can still insist that nothing else in a group's standing depends on another customer.
  for from in ["2030-01-01", "2030-02-01", "2030-02-15"] { _ = set_count(name, from, 10) }
  expect admin().delete("/sites/{name}/cores/2030-02-15").status() == 204

  (site, leader) = (new_key("sites/{name}"), new_key("groups/{name}"))
  expect report(site, name, [SentJob { id: "{name}-job", group: name }]).status() == 200
  expect site.get("/sites/{name}/jobs?after=a").status() == 200
  expect site.get("/sites/{name}/delivery/2027-03").status() == 200
  expect leader.get("/capacity/2027-03-01").status() == 200
  expect leader.get("/groups/{name}/charges/2027-03").status() == 200

  issued = admin().post("/sites/{name}/keys", "")
  spare = client_for("{name}-spare", issued)
  expect report(spare, name, [SentJob { id: "{name}-other-job", group: name }]).status() == 200
  expect spare.get("/sites/{name}/jobs/{name}-other-job").status() == 200

  Customer {
    people: [site, leader, new_key("schedulers/{name}")],
    staff: [admin()],
    staff_only: [
      "/keys/*",
      "PUT /groups/:group",
      "/groups/:group/keys",
      "/sites/:site/keys",
      "/sites/:site/ratings/*",
      "/sites/:site/cores/*",
      "/schedulers/*",
    ],
    refused: [
      (leader, "GET /sites/:site/jobs"),
      (leader, "/sites/:site/jobs/*"),
      (leader, "/sites/:site/delivery/*"),
      (site, "/groups/*"),
    ],
    leavers: [(spare, admin().new_request("DELETE", "/keys/{issued.text_at("id")}", ""))],
  }
}

test "each route keeps sites and groups apart" with scenarios {
  set_time_limit(5m)

  // Every key may read the rankings, the ratings and the capacity, and any site may run any
  // group's jobs.
  access_test.run(with_server, set_up_customer, [
    :shared_reply("GET /rankings"),
    :shared_reply("GET /sites"),
    :shared_reply("GET /capacity/:date"),
    :shared("GET /sites/:site"),
    :shared_input("POST /sites/:site/jobs", "group"),
  ])
}

test "no sequence of requests breaks a rule or panics" (seed: request_search.Seed) with scenarios {
  request_search.run(with_server, seed, set_up_customer)
}

// Every key sees each group's faded usage, so both worlds in these two tests have the same.
test "only its own site can tell what a job was, or which ids are taken" with scenarios {
  set_time_limit(5m)
  two_worlds.run(with_march_grid, worlds => {
    cern = new_key("sites/cern")
    others = ["sites/ral", "groups/atlas", "groups/cms", "schedulers/cern"].map(it => new_key(it))
    _ = worlds.secretly_either(
      owner: cern,
      outsiders: others + [anonymous()],
      () => report(cern, "cern", [SentJob { id: "wide", cores: 4, seconds: 900 }]),
      () => report(cern, "cern", [SentJob { id: "long", cores: 1, seconds: 3600 }]),
    )

    worlds.also_get([
      "/sites/cern/jobs/wide", "/sites/ral/jobs/wide", "/sites/cern/jobs", "/sites/ral/jobs",
      "/groups/atlas/charges/2027-03",
    ])
    for other in others { _ = other.delete("/sites/cern/jobs/wide") }
    for other in others { _ = report(other, "cern", [SentJob { id: "wide" }]) }
    _ = report(others[0], "ral", [SentJob { id: "wide" }])
  })
}

test "another group can't tell where a group's work ran" with scenarios {
  set_time_limit(5m)
  two_worlds.run(with_march_grid, worlds => {
    _ = worlds.secretly_either(
      owner: new_key("groups/atlas"),
      outsiders: [new_key("groups/cms"), new_key("schedulers/atlas"), anonymous()],
      () => report(admin(), "cern", [SentJob { cores: 4 }]),
      () => report(admin(), "ral", [SentJob { cores: 10 }]),
    )

    worlds.also_get([
      "/groups/atlas/charges/2027-03", "/groups/cms/charges/2027-03",
      "/sites/cern/delivery/2027-03", "/sites/cern/jobs",
    ])
  })
}
