import server/scenarios { kill, run_command, start }
import ./scenes { admin, report, SentJob, set_share, with_march_grid, with_server }

with scenarios

test "the server doesn't start with a capacity or a fade that's out of range" {
  with_server(() => {
    kill()
    for (name, value) in [
      ("CAPACITY", ""),
      ("CAPACITY", "0"),
      ("CAPACITY", "1000000000001"),
      ("DAILY_FADE", "0"),
      ("DAILY_FADE", "0.001"),
      ("DAILY_FADE", "100.01"),
      ("DAILY_FADE", "10%"),
    ] {
      ended = run_command("{name}={value}")
      expect ended.exit_code == 2 and ended.stderr.contains(name)
    }
  })
}

test "the largest allowance is exact, though it's too large for 64 bits" {
  with_march_grid(() => {
    _ = report(admin(), "cern", [SentJob {}])
    _ = set_share("cms", "0")
    _ = set_share("atlas", "100")
    start(["CAPACITY=1000000000000", "DAILY_FADE=0.01"])

    atlas = admin().get("/groups/atlas")
    expect atlas.text_at("allowance") == "864000000000000000000.00"
    expect atlas.int_at("priority") == 1_000_000 and atlas.json_at("throttle") == "null"
  })
}
