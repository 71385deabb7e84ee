// These tests break each rule in `State.rules` on purpose. The routes never do, so nothing else
// would notice if a rule were weakened.

fn sample() -> State {
  var state = State {}
  state.groups.put("atlas", Group { share: 60 })
  state
}

// Returns the message or the name of the rule that the edit breaks, or "" if it breaks none.
fn broken_by(take tx: Tx, make_edit: fn(edit State)) -> Text {
  before = sample()
  var after = copy before
  make_edit(edit after)
  saved_state.run_rules(before, after, edit tx)
  tx.broken_rule?.text() else ""
}

fn as_admin() -> Tx {
  saved_state.fake_tx("root", Moment.epoch(), role: admin_role)
}

fn as_key(id: Str) -> Tx { saved_state.fake_tx(id, Moment.epoch()) }

test "only an admin changes a group" {
  expect broken_by(as_admin(), state => state.groups.put("cms", Group { share: 40 })) == ""
  expect broken_by(as_key("k"), state => state.groups.put("cms", Group { share: 40 }))
    == "only an admin changes a group"
}

test "there are at most 1,000 groups" {
  count = each(1000, 1001)
  broken = broken_by(as_admin(), state => {
    for i in 1..count { state.groups.put("g{i}", Group { share: 0 }) }
  })

  expect broken == if count == 1000 { "" } else { "There are too many groups." }
}
