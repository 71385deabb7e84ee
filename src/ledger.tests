import server/saved_state
import ./state { admin_role, State }

const day_length = 86_400

fn job(start: Int, seconds: Int) -> Job {
  Job { group: "atlas", cores: 2, memory_mb: 0, start, seconds, billed_cores: 2 }
}

test "jobs add up day by day, across the end of a page" {
  var ledger = Ledger {}
  ledger.book("cern", job(32 * day_length - 10, 30))
  ledger.book("cern", job(32 * day_length, 5))
  expect [30, 31, 32, 33].map(day => ledger.used("atlas", "cern", day)) == [0, 20, 50, 0]
  expect ledger.used("cms", "cern", 32) == 0 and ledger.used("atlas", "ral", 32) == 0
}

test "a day that can't be counted is refused" {
  var ledger = Ledger {}
  ledger.set_used("atlas", "cern", 0, (1 << 56) - 2)
  ledger.book("cern", job(0, 1))
  expect ledger.book("cern", job(0, 1)) fails Overflow {}
}

test "a withdrawn job leaves only the pages that other jobs use" {
  var ledger = Ledger {}
  (right, wrong) = (job(40 * day_length, 1), job(0, 366 * day_length))
  ledger.book("cern", right)
  ledger.book("cern", wrong)
  ledger.unbook("cern", wrong)
  expect ledger.pages.size() == 1 and ledger.used("atlas", "cern", 40) == 2
}

// This would be in state.tests, but only this module can write a page.
test "no change can save an empty page" {
  var after = State {}
  after.ledger.pages.put(("atlas", "cern", 0), Page {})
  var tx = saved_state.fake_tx("root", Moment.epoch(), role: admin_role)
  saved_state.run_rules(State {}, after, edit tx)
  expect tx.broken_rule?.text() == "no empty page is saved"
}
