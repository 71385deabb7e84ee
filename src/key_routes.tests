import tasks
import server/scenarios { anonymous, kill, start }
import ./scenes { admin, client_for, new_key, report, SentJob, with_march_grid, with_server }

with scenarios

test "a key works until it's revoked, and its token is shown only once" {
  with_server(() => {
    issued = admin().post("/schedulers/panda/keys", "")
    scheduler = client_for("panda", issued)
    kill()
    start([])
    expect scheduler.get("/sites").status() == 200
    expect anonymous().get("/sites").status() == 401

    listed = admin().get("/keys")
    expect listed.json_at("keys.0.holder") == `{"scheduler":"panda"}`
    expect not listed.contains(issued.text_at("token"))

    expect admin().delete("/keys/{issued.text_at("id")}").status() == 204
    expect admin().delete("/keys/{issued.text_at("id")}").status() == 404
    expect scheduler.get("/sites").status() == 401
  })
}

test "a key needs its site or group to exist" {
  with_server(() => {
    expect admin().post("/sites/cern/keys", "").status() == 404
    expect admin().post("/groups/atlas/keys", "").status() == 404
  })
}

test "no key can set a share or a rating, or issue a key" {
  with_march_grid(() => {
    for holder in ["sites/cern", "groups/atlas", "schedulers/panda"] {
      client = new_key(holder)
      expect client.put("/groups/atlas", `{"share":90}`).status() == 403
      expect client.put("/sites/cern/ratings/2027-01-01", `{"speed":1}`).status() == 403
      expect client.post("/{holder}/keys", "").status() == 403
    }
  })
}

test "a report that races with its key's revocation is either saved or refused" {
  with_march_grid(() => {
    issued = admin().post("/sites/cern/keys", "")
    statuses = simulate(only: [], () => tasks.map_index(2, i => {
      if i == 0 {
        return admin().delete("/keys/{issued.text_at("id")}").status()
      }

      report(client_for("cern", issued), "cern", [SentJob {}]).status()
    }))

    saved = admin().get("/sites/cern/jobs/j1").status() == 200
    expect statuses == [204, if saved { 200 } else { 401 }]
  })
}

test "a revoked key can't reach its records, even by repeating a request that worked" {
  with_march_grid(() => {
    issued = ["sites/cern", "groups/atlas"].map(holder => admin().post("/{holder}/keys", ""))
    (site, leader) = (client_for("cern", issued[0]), client_for("atlas", issued[1]))
    repeater = site.with_header("idempotency-key", "first-report")
    for status in [200, 401] {
      expect report(repeater, "cern", [SentJob {}]).status() == status
      expect site.get("/sites/cern/jobs/j1").status() == status
      expect leader.get("/groups/atlas").status() == status
      expect leader.get("/groups/atlas/charges/2027-03").status() == status
      for key in issued { _ = admin().delete("/keys/{key.text_at("id")}") }
    }

    expect site.delete("/sites/cern/jobs/j1").status() == 401
    expect admin().get("/sites/cern/jobs/j1").status() == 200
  })
}
