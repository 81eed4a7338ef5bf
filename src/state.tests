// These tests break each rule in `State.rules` on purpose. The routes never do, so nothing else
// would notice if a rule were weakened or removed.

const now = Moment.epoch()

// Returns whether the rules let this user make the edit. The user "manager" has that role.
fn is_allowed(before: State, user_id: Str, make_edit: fn(edit State)) -> Bool {
  role = if user_id == "manager" { manager_role } else { 0 }
  var after = copy before, tx = saved_state.fake_tx(user_id, now, role: role)
  make_edit(edit after)
  saved_state.run_rules(before, after, edit tx)
  tx.broken_rule is none
}

fn add_line(edit state: State, count: Int) {
  usual_day = List<line.KgPerHour>.filled(24, 1_000)
  line = Line { min_count: count, max_count: count, max_ice_minutes: 360, usual_day }
  state.lines.put("line {state.lines.size()}", line)
}

test "only the manager changes a line" {
  expect is_allowed(State {}, "manager", state => add_line(edit state, 30))
  expect not is_allowed(State {}, "ann", state => add_line(edit state, 30))
}

test "no two lines take the same size" {
  expect not is_allowed(State {}, "manager", state => for _ in 0..2 { add_line(edit state, 30) })
}

test "the plant has at most 32 lines" {
  expect is_allowed(State {}, "manager", state => for i in 1..=32 { add_line(edit state, i) })
  expect not is_allowed(State {}, "manager", state => for i in 1..=33 { add_line(edit state, i) })
}
