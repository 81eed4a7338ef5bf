// What really came in, what's still to come, and what became of it. These are facts, so none is
// refused for making a load late.
part proofs/dock

import error
import ./draining { Draining }
import ./estimate { PositiveKg }
import ./forecast { Weight }
import ./freshness { Lot }
import ./harvest { Arrival, Harvest, max_loads, WeighedLoad }
import ./line { CountPerKg, Line, longest_ice_minutes, SizeRange }
import ./plant_time { Minute }
import ./schedule
import ./state { changed_only, State }
import ./tally { Fate, Tally }

// Adds one truck's loads. Unless there's more to come, that closes the harvest, even with no loads.
pub fn weigh_in(
  edit state: State,
  id: Str,
  weights: [Weight],
  more_to_come: Bool,
  now: Minute,
) -> Harvest {
  claim succeeds
    == ((old state.harvests).row(id)?.stage is some(:draining(was))
      and was.loads.size + weights.size <= 50)
  claim if succeeds and (old state.harvests).row(id) is some(planned) {
    changed_only(old state, state, id, result)
      and took_truck(planned, result, weights, more_to_come, now)
  }

  claim if succeeds and (old state.harvests).row(id) is some(planned) {
    light_truck_adds_nothing(planned, result, weights, schedule.ranges_in(state), now)
      and if is_due(planned, now) {
        lighter_lines_stay_in_time(old state, state, planned, result, now)
          and lighter_plant_stays_fresh(old state, state, planned, result, now)
      }
  }

  var harvest = error.found(state.harvests.get(id))
  :draining(draining) = harvest.stage else fail harvest.wrong_status()
  if draining.loads.size + weights.size > max_loads {
    fail error.conflict("A harvest can't have more than {max_loads} loads.", code: "too_many")
  }

  loads = draining.loads + weights.map(weight => {
    WeighedLoad {
      count_per_kg: weight.count_per_kg,
      arrived: now,
      tally: Tally.all_waiting(weight.kg),
    }
  })

  harvest.stage = if more_to_come {
    :draining(Draining { ..draining, loads })
  } else {
    :arrived(Arrival { started: draining.started, at: now, loads })
  }

  state.harvests.put(id, harvest)
  proof light_truck_does_no_harm(old state, state, id, harvest, weights, more_to_come, now)
  harvest
}

// The weights are added as given, after the earlier loads, and nothing else changes but the status.
spec fn took_truck(
  before: Harvest,
  after: Harvest,
  weights: [Weight],
  more_to_come: Bool,
  now: Int,
) -> Bool {
  :draining(was) = before.stage else return false
  loads = after.weighed()
  after == Harvest { ..before, stage: after.stage }
    and (match after.stage {
      :draining(draining) => more_to_come and draining == Draining { ..was, loads: draining.loads }
      :arrived(arrival) => not more_to_come and arrival.started == was.started and arrival.at == now
      else => false
    })
    and loads.size == was.loads.size + weights.size
    and loads[..was.loads.size] == was.loads
    and every i, load in loads[was.loads.size..] {
      load.count_per_kg == weights[i].count_per_kg
        and load.arrived == now
        and load.tally.received_kg == weights[i].kg
        and load.tally.waiting_kg == weights[i].kg
    }
}

// A truck that brings a line no more than was to come adds nothing to what's planned for it.
spec fn light_truck_adds_nothing(
  planned: Harvest,
  actual: Harvest,
  weights: [Weight],
  ranges: [SizeRange],
  now: Int,
) -> Bool {
  every line: Line {
    if brings_no_more(weights, planned, ranges, line) {
      is_no_heavier(actual, planned, ranges, line, now)
    }
  }
}

// On a line that gets no more than was planned, every load that was in time still is.
spec fn lighter_lines_stay_in_time(
  before: State,
  after: State,
  planned: Harvest,
  actual: Harvest,
  now: Int,
) -> Bool {
  every line: Line, lot: Lot {
    if is_no_heavier(actual, planned, schedule.ranges_in(after), line, now)
        and is_in_time(before, line, lot, now) {
      is_in_time(after, line, lot, now)
    }
  }
}

// So if that's true of each line, and each size has one, a plant that was fresh stays fresh.
spec fn lighter_plant_stays_fresh(
  before: State,
  after: State,
  planned: Harvest,
  actual: Harvest,
  now: Int,
) -> Bool {
  (lines, ranges) = (schedule.lines_in(after), schedule.ranges_in(after))
  is_lighter = (every line in lines { is_no_heavier(actual, planned, ranges, line, now) })
    and freshness.all_have_lines(lines, actual.lots(ranges, now))
  not (is_lighter and schedule.is_fresh(before, now)) or schedule.is_fresh(after, now)
}

// Its truck isn't early. One that is may get ahead of another load, however light it is.
spec fn is_due(harvest: Harvest, now: Int) -> Bool {
  harvest.stage is :draining(draining) and draining.due_minute(harvest.estimate) <= now
}

spec fn brings_no_more(
  weights: [Weight],
  planned: Harvest,
  ranges: [SizeRange],
  line: Line,
) -> Bool {
  sizes = line.size_range()
  planned.stage is :draining(draining)
    and forecast.stands_apart(sizes, ranges)
    and forecast.weight_in(weights, sizes)
      <= forecast.kg_in(draining.left(planned.estimate, ranges), sizes)
}

spec fn is_no_heavier(
  actual: Harvest,
  planned: Harvest,
  ranges: [SizeRange],
  line: Line,
  now: Int,
) -> Bool {
  freshness.kg_for(line, actual.lots(ranges, now))
    <= freshness.kg_for(line, planned.lots(ranges, now))
}

spec fn is_in_time(state: State, line: Line, lot: Lot, now: Int) -> Bool {
  freshness.is_in_time(line, schedule.stored_lots(state, now), lot, now)
}

const longest_due_minutes = 7 * 24 * 60

// Records what's still to come from a pond, when it's due, or both.
pub fn revise_forecast(
  edit state: State,
  id: Str,
  weights: [Weight]?,
  due: Minute?,
  now: Minute,
) -> Harvest {
  claim succeeds
    == ((old state.harvests).row(id)?.stage is some(:draining(_))
      and if due is some(minute) { now <= minute <= now + 7 * 24 * 60 })

  // What's left out stays as it was, and so does everything else.
  claim if succeeds and (old state.harvests).row(id) is some(was) {
    changed_only(old state, state, id, result)
      and result == Harvest { ..was, stage: result.stage }
      and was.stage is :draining(before)
      and result.stage is :draining(after)
      and after.started == before.started
      and after.loads == before.loads
      and after.due == (due else before.due)
      and (weights is not none
        or (after.forecast == before.forecast and after.weighed_before == before.weighed_before))
  }

  // Just those weights are then to come, whatever was weighed before.
  claim if succeeds and weights is some(given) {
    result.stage is :draining(after)
      and after.left(result.estimate, schedule.ranges_in(state))
          .map(each => (each.count_per_kg, Int(each.kg)))
        == given.map(each => (each.count_per_kg, Int(each.kg)))
  }

  var harvest = error.found(state.harvests.get(id))
  :draining(draining) = harvest.stage else fail harvest.wrong_status()
  var revised = copy draining
  if weights is some(given) {
    revised = Draining { ..revised, forecast: copy given, weighed_before: revised.loads.size }
  }

  if due is some(minute) {
    error.check(
      now <= minute <= now + longest_due_minutes,
      "due has to be between now and a week from now",
    )
    revised.due = minute
  }

  harvest.stage = :draining(revised)
  state.harvests.put(id, harvest)
  harvest
}

// Undoes a close that was a mistake. Closing dropped any forecast, so the estimate stands in again.
pub fn reopen(edit state: State, id: Str) -> Harvest {
  claim succeeds == ((old state.harvests).row(id)?.stage is some(:arrived(_)))
  claim if succeeds and (old state.harvests).row(id) is some(was) {
    changed_only(old state, state, id, result)
      and result == Harvest { ..was, stage: result.stage }
      and was.stage is :arrived(closed)
      and result.stage is :draining(after)
      and after.started == closed.started
      and after.loads == closed.loads
      and after.due_minute(was.estimate) == closed.started + was.estimate.travel_minutes
  }

  // All of the estimate that hasn't been weighed is back in the plan, and nothing that has.
  claim if succeeds and result.stage is :draining(after) {
    ranges = schedule.ranges_in(state)
    after.left(result.estimate, ranges)
      == forecast.left_after(result.estimate.top_weights(), result.weighed(), ranges)
  }

  var harvest = error.found(state.harvests.get(id))
  :arrived(arrival) = harvest.stage else fail harvest.wrong_status()
  harvest.stage = :draining(Draining { started: arrival.started, loads: arrival.loads })
  state.harvests.put(id, harvest)
  harvest
}

// When a start has to be corrected. No shrimp can have come in before its pond began draining.
spec fn can_correct_start(harvest: Harvest, started: Int, now: Int) -> Bool {
  now - 7 * 24 * 60 <= started <= now
    and (every load in harvest.weighed() { started <= load.arrived })
    and match harvest.stage {
      :draining(_) => true
      :arrived(arrival) => started <= arrival.at
      else => false
    }
}

// Mends the time at which a pond began draining.
pub fn correct_start(edit state: State, id: Str, started: Minute, now: Minute) -> Harvest {
  claim succeeds
    == ((old state.harvests).row(id) is some(was) and can_correct_start(was, started, now))

  // Nothing changes but the start.
  claim if succeeds and (old state.harvests).row(id) is some(was) {
    changed_only(old state, state, id, result)
      and result == Harvest { ..was, stage: result.stage }
      and match (was.stage, result.stage) {
        (:draining(before), :draining(after)) => after == Draining { ..before, started }
        (:arrived(before), :arrived(after)) => after == Arrival { ..before, started }
        else => false
      }
  }

  // None of its shrimp, weighed or to come, is still judged from the wrong time.
  claim if succeeds {
    every lot in result.lots(schedule.ranges_in(state), now) { lot.iced == started }
  }

  var harvest = error.found(state.harvests.get(id))
  match harvest.stage {
    :draining(draining) => harvest.stage = :draining(Draining { ..draining, started })
    :arrived(arrival) => {
      error.check(started <= arrival.at, "at can't be after the harvest was closed")
      harvest.stage = :arrived(Arrival { ..arrival, started })
    }
    else => fail harvest.wrong_status()
  }

  error.check(now - longest_ice_minutes <= started <= now, "at has to be within the last week")
  error.check(
    harvest.weighed_loads().all(load => started <= load.arrived),
    "at can't be after a load arrived",
  )

  state.harvests.put(id, harvest)
  harvest
}

// Takes kilograms of one load out of the queue.
pub fn settle(edit state: State, id: Str, number: Size, kg: PositiveKg, fate: Fate) -> Harvest {
  spec was = load_in(old state, id, number)
  claim succeeds == (was is some(load) and kg <= load.tally.waiting_kg)
  claim if succeeds { changed_one_load(old state, state, id, number, result) }
  claim if succeeds and was is some(before) {
    load_in(state, id, number) is some(after)
      and after.count_per_kg == before.count_per_kg
      and after.arrived == before.arrived
      and after.tally.received_kg == before.tally.received_kg
      and after.tally.processed_kg
        == before.tally.processed_kg + if fate == :processed { kg } else { 0 }
      and after.tally.rejected_kg
        == before.tally.rejected_kg + if fate == :rejected { kg } else { 0 }
  }

  var harvest = find_weighed(state, id)
  var load = copy harvest.weighed_loads().get(number) else fail error.not_found()
  if not load.tally.settle(kg, fate) {
    fail error.conflict("Only {load.tally.waiting_kg} kg are waiting.", code: "too_much")
  }

  replace_load(edit harvest, number, load)
  state.harvests.put(id, harvest)
  harvest
}

// Mends a mistyped load. The number after the last adds one that was left out.
pub fn correct_load(
  edit state: State,
  id: Str,
  number: Size,
  count_per_kg: CountPerKg,
  tally: Tally,
) -> Harvest {
  claim succeeds
    == ((old state.harvests).row(id) is some(was)
      and (was.stage is :arrived(_) or was.weighed().size > 0)
      and number <= was.weighed().size
      and number < 50)
  claim if succeeds {
    changed_one_load(old state, state, id, number, result)
      and load_in(state, id, number) is some(load)
      and load.count_per_kg == count_per_kg
      and load.tally == tally
      and match (load_in(old state, id, number), load_in(old state, id, number - 1)) {
        (some(mended), _) => load.arrived == mended.arrived
        (none, some(previous)) => load.arrived == previous.arrived
        (none, none) => result.stage is :arrived(arrival) and load.arrived == arrival.at
      }
  }

  var harvest = find_weighed(state, id)
  if number > harvest.weighed_loads().size or number >= max_loads { fail error.not_found() }
  match harvest.weighed_loads().get(number) {
    some(load) => replace_load(edit harvest, number, WeighedLoad { ..load, count_per_kg, tally })
    none => add_forgotten_load(edit harvest, count_per_kg, tally)
  }

  state.harvests.put(id, harvest)
  harvest
}

// It came with the load before it, or else when the harvest was closed.
fn add_forgotten_load(edit harvest: Harvest, count_per_kg: CountPerKg, tally: Tally) {
  match edit harvest.stage {
    :draining(draining) => {
      last = draining.loads.size - 1
      draining.loads.push(WeighedLoad { ..draining.loads[last], count_per_kg, tally })

      // If the last load came before the forecast, so did this one.
      if last < draining.weighed_before { draining.weighed_before += 1 }
    }
    :arrived(arrival) => {
      arrived = arrival.loads.last()?.arrived else arrival.at
      arrival.loads.push(WeighedLoad { count_per_kg, arrived, tally })
    }
    else => panic("a harvest that has had a weigh-in has started")
  }
}

// Fails unless the harvest is closed, or a truck has brought it a load.
fn find_weighed(state: State, id: Str) -> Harvest {
  harvest = error.found(state.harvests.get(id))
  if harvest.stage is not :arrived(_) and harvest.weighed_loads().is_empty() {
    fail harvest.wrong_status()
  }

  harvest
}

fn replace_load(edit harvest: Harvest, number: Size, load: WeighedLoad) {
  match edit harvest.stage {
    :draining(draining) => draining.loads[number] = load
    :arrived(arrival) => arrival.loads[number] = load
    else => panic("a harvest that has a load has started")
  }
}

spec fn load_in(state: State, id: Str, number: Int) -> WeighedLoad? {
  harvest = state.harvests.row(id) else return none
  harvest.weighed().get(number)
}

// As well as that, the harvest's status, times, forecast and other loads are as they were. Each
// load stays on its side of the forecast, and a new one is on the side of the load before it.
spec fn changed_one_load(
  before: State,
  after: State,
  id: Str,
  number: Int,
  harvest: Harvest,
) -> Bool {
  changed_only(before, after, id, harvest)
    and before.harvests.row(id) is some(was)
    and (match (was.stage, harvest.stage) {
      (:draining(first), :draining(draining)) => draining.started == first.started
        and draining.due == first.due
        and draining.forecast == first.forecast
        and every i in 0..draining.loads.size {
          (i < draining.weighed_before) == (min(i, first.loads.size - 1) < first.weighed_before)
        }
      (:arrived(first), :arrived(arrival)) =>
        arrival.started == first.started and arrival.at == first.at
      else => false
    })
    and every other: Size {
      other == number or harvest.weighed().get(other) == was.weighed().get(other)
    }
}

// Everything that the plant has ever received.
pub fn ledger(state: State) -> Tally {
  // Every load is counted once. What's waiting follows from these, by Tally's own claim.
  claim result.received_kg == received_in(state.harvests.contents())
  claim result.processed_kg == processed_in(state.harvests.contents())
  claim result.rejected_kg == rejected_in(state.harvests.contents())

  var total = Tally.all_waiting(0)
  spec var left = state.harvests.contents()
  for row in state.harvests.all() {
    invariant every id: Text { identical(left.get(id), _rest.rows_left().get(id)) }
    invariant counts_once(total, state.harvests.contents(), left)

    prove identical(left.get(row.key()), some(row.value()))
    spec left = left.without(row.key())

    total.add(row.value().total())
  }

  prove left.entry_list().is_empty() by {
    if left.entry_list().first() is some(entry) { prove left.get(entry.key) is not none }
  }

  total
}

// The total is that of every load of every harvest, apart from those that are left.
spec fn counts_once(
  total: Tally,
  all: SpecMap<Text, Harvest>,
  left: SpecMap<Text, Harvest>,
) -> Bool {
  total.received_kg == received_in(all) - received_in(left)
    and total.processed_kg == processed_in(all) - processed_in(left)
    and total.rejected_kg == rejected_in(all) - rejected_in(left)
}

spec fn received_in(harvests: SpecMap<Text, Harvest>) -> Int {
  harvests.entry_list().sum(entry => entry.value.received_kg())
}

spec fn processed_in(harvests: SpecMap<Text, Harvest>) -> Int {
  harvests.entry_list().sum(entry => entry.value.processed_kg())
}

spec fn rejected_in(harvests: SpecMap<Text, Harvest>) -> Int {
  harvests.entry_list().sum(entry => entry.value.rejected_kg())
}
