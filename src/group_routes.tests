import tasks
import server/scenarios { anonymous, kill, start }
import ./scenes { set_share, with_server }

with scenarios

test "shares can fill the grid but not exceed it, even after a crash" {
  with_server(() => {
    expect set_share("atlas", "60").body == `{"group":"atlas","share":60.00}`
    kill()
    start([])
    expect set_share("cms", "40.01").status() == 409
    expect set_share("cms", "40").status() == 200
    expect set_share("atlas", "59.5").status() == 200
    expect set_share("lhcb", "0.5").status() == 200
  })
}

test "a bad share, a bad name and a stranger are refused" {
  with_server(() => {
    for share in ["-1", "100.01", "0.001", "null"] {
      expect set_share("atlas", share).status() == 400
    }

    expect set_share("ATLAS", "10").status() == 400
    expect anonymous().put("/groups/atlas", `{"share":10}`).status() == 401
  })
}

test "when two groups want the rest of the grid at once, only one gets it" {
  with_server(() => {
    statuses = simulate(only: [], () => tasks.map_index(2, i => set_share("g{i}", "60").status()))
    expect statuses.sorted() == [200, 409]
  })
}
