// These tests break each rule in `State.rules` on purpose. The routes never do, so nothing else
// would notice if a rule were weakened or removed.
import ./estimate { Estimate, PositiveKg, Share }
import ./harvest { Arrival, Booking, Stage, WeighedLoad }
import ./tally { Tally }

const now = Moment.epoch()

// Returns whether the rules let this user make the edit. The user "manager" has that role.
fn is_allowed(before: State, user_id: Str, make_edit: fn(edit State)) -> Bool {
  role = if user_id == "manager" { manager_role } else { 0 }
  var after = copy before, tx = saved_state.fake_tx(user_id, now, role: role)
  make_edit(edit after)
  saved_state.run_rules(before, after, edit tx)
  tx.broken_rule is none
}

fn may_store(before: State, user_id: Str, id: Str, harvest: Harvest) -> Bool {
  is_allowed(before, user_id, state => state.harvests.put(id, harvest))
}

fn add_line(edit state: State, count: Int) {
  usual_day = List<line.KgPerHour>.filled(24, 1_000)
  line = Line { min_count: count, max_count: count, max_ice_minutes: 360, usual_day }
  state.lines.put("line {state.lines.size()}", line)
}

fn harvest_of(buyer_id: Str, kg: PositiveKg, take stage: Stage) -> Harvest {
  sizes: List<Share> = [Share { count_per_kg: 30, percent: 100 }]
  estimate = Estimate { pond: "A", min_kg: 1, max_kg: kg, sizes, travel_minutes: 60 }
  Harvest { buyer_id, estimate, stage }
}

// The line has room for 5,000 kg from harvests that start together. Ann's harvest "a" is 3,000 kg.
fn state_with(take stage: Stage) -> State {
  var state = State {}
  add_line(edit state, 30)
  state.harvests.put("a", harvest_of("ann", 3_000, stage))
  state
}

const confirmed: Stage = :confirmed(Booking { start: 60, turn: 1 })

fn draining_since(started: Int) -> Stage { :draining(Draining { started }) }

fn draining_with(load_count: Size, arrived: Int = 60, kg: Size = 100) -> Stage {
  load = WeighedLoad { count_per_kg: 30, arrived, tally: Tally.all_waiting(kg) }
  :draining(Draining { started: 0, loads: List.filled(load_count, load) })
}

fn arrived_with(load_count: Size, at: Int, arrived: Int = 60) -> Stage {
  load = WeighedLoad { count_per_kg: 30, arrived, tally: Tally.all_waiting(100) }
  :arrived(Arrival { started: 0, at, loads: List.filled(load_count, load) })
}

test "only the manager changes a line" {
  expect is_allowed(State {}, "manager", state => add_line(edit state, 30))
  expect not is_allowed(State {}, "ann", state => add_line(edit state, 30))
}

test "no two lines take the same size" {
  expect not is_allowed(State {}, "manager", state => for _ in 0..2 { add_line(edit state, 30) })
}

test "the plant has at most 32 lines" {
  expect is_allowed(State {}, "manager", state => for i in 1..=32 { add_line(edit state, i) })
  expect not is_allowed(State {}, "manager", state => for i in 1..=33 { add_line(edit state, i) })
}

test "a harvest stays its buyer's, and only they or the manager change it" {
  before = state_with(:proposed)
  for user_id in ["ann", "manager", "bo"] {
    expect may_store(before, user_id, "a", harvest_of("ann", 1, :proposed)) == (user_id != "bo")
    expect not may_store(before, user_id, "a", harvest_of("bo", 1, :proposed))
    expect not is_allowed(before, user_id, state => state.harvests.remove("a"))
  }
}

test "a harvest is confirmed only if every load stays fresh" {
  before = state_with(confirmed)
  expect may_store(before, "bo", "b", harvest_of("bo", 2_000, confirmed))
  expect not may_store(before, "bo", "b", harvest_of("bo", 2_001, confirmed))
  expect not may_store(before, "ann", "a", harvest_of("ann", 5_001, confirmed))
}

test "while a load is late, a confirmed harvest can't be moved or take more room" {
  stages: List<Stage> = [confirmed, :confirmed(Booking { start: 61, turn: 1 }), :postponed]
  (was, kg, travel_minutes) = (stages[each(0..3)], each(2_999, 3_000, 3_001), each(59, 60, 61))
  var before = state_with(was)
  before.harvests.put("b", harvest_of("bo", 5_000, confirmed))
  var revised = harvest_of("ann", kg, confirmed)
  revised.estimate = Estimate { ..revised.estimate, pond: "Renamed", travel_minutes }
  expect may_store(before, each("ann", "manager"), "a", revised)
    == (was == confirmed and kg <= 3_000 and travel_minutes == 60)
}

test "an overdue harvest takes no more room than fits at its booked time" {
  // Starting now, it would have room for 5,000 kg. From three hours ago, it has room for 3,000.
  overdue: Stage = :confirmed(Booking { start: -180, turn: 1 })
  (booked_kg, kg) = (each(2_000, 4_000), each(3_000, 3_001, 4_001))
  var before = state_with(:proposed)
  before.harvests.put("a", harvest_of("ann", booked_kg, overdue))
  revised = harvest_of("ann", kg, overdue)
  expect may_store(before, each("ann", "manager"), "a", revised) == (kg <= max(booked_kg, 3_000))
}

test "a buyer can't get around confirming by starting early or late" {
  var before = state_with(confirmed)
  before.harvests.put("b", harvest_of("bo", 5_000, confirmed))  // so that none of these fits
  for started in [59, 60, 120, 121] {
    draining = harvest_of("ann", 3_000, draining_since(started))
    expect may_store(before, "ann", "a", draining) == (started is 60 | 120)
    expect may_store(before, "manager", "a", draining)
  }
}

test "a buyer can't get around confirming by starting more than was booked" {
  var before = state_with(confirmed)
  before.harvests.put("b", harvest_of("bo", 2_000, confirmed))
  for kg in [3_000, 3_001] {
    draining = harvest_of("ann", kg, draining_since(60))
    expect may_store(before, "ann", "a", draining) == (kg == 3_000)
  }
}

test "only a booked or postponed harvest can be forced to start, and only with its own estimate" {
  stages: List<Stage> = [:proposed, confirmed, :postponed, :canceled]
  (stage, kg, forced_start) = (stages[each(0..4)], each(3_000, 3_001), each(false, true))
  var before = state_with(stage)
  before.harvests.put("b", harvest_of("bo", 3_000, confirmed))
  draining = Harvest { ..harvest_of("ann", kg, draining_since(59)), forced_start }
  expect may_store(before, "ann", "a", draining)
    == (forced_start and kg == 3_000 and stage is :confirmed(_) | :postponed)
}

test "a start that's recorded keeps its forced_start" {
  stages: List<Stage> = [draining_since(0), arrived_with(1, 60)]
  (stage, was_forced, is_forced) = (stages[each(0..2)], each(false, true), each(false, true))
  var before = State {}
  before.harvests.put("a", Harvest { ..harvest_of("ann", 3_000, stage), forced_start: was_forced })
  changed = Harvest { ..harvest_of("ann", 3_000, arrived_with(1, 60)), forced_start: is_forced }
  expect may_store(before, "manager", "a", changed) == (is_forced == was_forced)
}

test "a pond that's being drained is never postponed" {
  stages: List<Stage> = [:proposed, confirmed, :postponed, :canceled]
  for stage in stages {
    changed = harvest_of("ann", 3_000, stage)
    expect may_store(state_with(confirmed), "manager", "a", changed)
    expect not may_store(state_with(draining_since(0)), "manager", "a", changed)
  }
}

test "only the manager records weights, and a harvest that has arrived isn't postponed" {
  arrived: Stage = :arrived(Arrival { started: 0, at: 60, loads: [] })
  for user_id in ["manager", "ann"] {
    weighed = harvest_of("ann", 3_000, arrived)
    expect may_store(state_with(draining_since(0)), user_id, "a", weighed) == (user_id == "manager")
    postponed = harvest_of("ann", 3_000, :postponed)
    expect not may_store(state_with(arrived), user_id, "a", postponed)
  }
}

test "a weighed load is never dropped, and keeps its arrival" {
  (load_count, at, arrived) = (each(1..=3), each(60, 61), each(60, 61))
  changed = harvest_of("ann", 3_000, arrived_with(load_count, at, arrived))
  expect may_store(state_with(arrived_with(2, 60)), "manager", "a", changed)
    == (load_count >= 2 and at == 60 and arrived == 60)
}

test "a truck's loads stay, whether or not the harvest is then closed" {
  (load_count, arrived) = (each(0..=3), each(60, 61))
  for stage in [draining_with(load_count, arrived), arrived_with(load_count, 90, arrived)] {
    changed = harvest_of("ann", 3_000, stage)
    expect may_store(state_with(draining_with(2)), "manager", "a", changed)
      == (load_count >= 2 and arrived == 60)
  }
}

test "only the manager reopens a harvest, and that changes no weighed load" {
  (user_id, had, has) = (each("manager", "ann"), each(0..=2), each(0..=2))
  reopened = harvest_of("ann", 3_000, draining_with(has))
  expect may_store(state_with(arrived_with(had, 60)), user_id, "a", reopened)
    == (user_id == "manager" and has == had)

  lighter = harvest_of("ann", 3_000, draining_with(1, kg: 99))
  expect not may_store(state_with(arrived_with(1, 60)), user_id, "a", lighter)
}

test "only the manager corrects a start, and that changes no weighed load" {
  (user_id, had, has, kg) = (each("manager", "ann"), each(0..=2), each(0..=2), each(99, 100))
  load = WeighedLoad { count_per_kg: 30, arrived: 60, tally: Tally.all_waiting(kg) }
  loads = List.filled(has, load)
  for (stage, corrected) in [
    (draining_with(had), Stage.draining(Draining { started: 1, loads })),
    (arrived_with(had, 60), Stage.arrived(Arrival { started: 1, at: 60, loads })),
  ] {
    changed = harvest_of("ann", 3_000, corrected)
    expect may_store(state_with(stage), user_id, "a", changed)
      == (user_id == "manager" and has == had and (has == 0 or kg == 100))
  }
}

test "a buyer can't record a truck or a forecast" {
  user_id = each("manager", "ann")
  for (stage, changed) in [
    (confirmed, harvest_of("ann", 3_000, draining_with(1))),
    (draining_since(0), harvest_of("ann", 3_000, draining_with(1))),
    (confirmed, harvest_of("ann", 3_000, :draining(Draining { started: 60, forecast: [] }))),
    (confirmed, harvest_of("ann", 3_000, :draining(Draining { started: 60, due: 60 }))),
    (Stage.draining(Draining { started: 0, due: 90 }), harvest_of("ann", 3_000, draining_since(0))),
  ] {
    expect may_store(state_with(stage), user_id, "a", changed) == (user_id == "manager")
  }
}

test "a pond that has started draining keeps its estimate, whoever asks" {
  (user_id, kg) = (each("manager", "ann"), each(1, 3_000, 3_001))
  for (stage, next_stage) in [
    (draining_since(0), draining_since(0)),
    (draining_with(1), arrived_with(1, 60)),
    (arrived_with(1, 60), arrived_with(2, 60)),
  ] {
    if stage == next_stage and kg == 3_000 { continue }  // That would be no change at all.
    changed = harvest_of("ann", kg, next_stage)
    expect may_store(state_with(stage), user_id, "a", changed)
      == (user_id == "manager" and kg == 3_000)
  }
}

test "a buyer has at most 100,000 harvests" {
  set_time_limit(120s)
  var before = State {}
  harvest = harvest_of("ann", 1, :proposed)
  for i in 1..100_000 { before.harvests.put("{i}", harvest) }
  expect may_store(before, "ann", "a", harvest)
  before.harvests.put("a", harvest)
  expect not may_store(before, "ann", "b", harvest)
}
