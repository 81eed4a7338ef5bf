// Putting right a close, a start or a load that was recorded wrongly.
part of dock

// Undoes a close that was a mistake. Closing dropped any forecast, so the estimate stands in again.
pub fn reopen(edit state: State, id: Str) -> Harvest {
  claim succeeds == ((old state.harvests).row(id)?.stage is some(:arrived(_)))
  claim if succeeds and (old state.harvests).row(id) is some(was) {
    changed_only(old state, state, id, result)
      and result == Harvest { ..was, stage: result.stage }
      and was.stage is :arrived(closed)
      and result.stage is :draining(after)
      and after.started == closed.started
      and after.loads == closed.loads
      and after.due_minute(was.estimate) == closed.started + was.estimate.travel_minutes
  }

  // All of the estimate that hasn't been weighed is back in the plan, and nothing that has.
  claim if succeeds and result.stage is :draining(after) {
    ranges = schedule.ranges_in(state)
    after.left(result.estimate, ranges)
      == forecast.left_after(result.estimate.top_weights(), result.weighed(), ranges)
  }

  var harvest = error.found(state.harvests.get(id))
  :arrived(arrival) = harvest.stage else fail harvest.wrong_status()
  harvest.stage = :draining(Draining { started: arrival.started, loads: arrival.loads })
  state.harvests.put(id, harvest)
  harvest
}

// When a start has to be corrected. No shrimp can have come in before its pond began draining.
spec fn can_correct_start(harvest: Harvest, started: Int, now: Int) -> Bool {
  now - 7 * 24 * 60 <= started <= now
    and (every load in harvest.weighed() { started <= load.arrived })
    and match harvest.stage {
      :draining(_) => true
      :arrived(arrival) => started <= arrival.at
      else => false
    }
}

// Mends the time at which a pond began draining.
pub fn correct_start(edit state: State, id: Str, started: Minute, now: Minute) -> Harvest {
  claim succeeds
    == ((old state.harvests).row(id) is some(was) and can_correct_start(was, started, now))

  // Nothing changes but the start.
  claim if succeeds and (old state.harvests).row(id) is some(was) {
    changed_only(old state, state, id, result)
      and result == Harvest { ..was, stage: result.stage }
      and match (was.stage, result.stage) {
        (:draining(before), :draining(after)) => after == Draining { ..before, started }
        (:arrived(before), :arrived(after)) => after == Arrival { ..before, started }
        else => false
      }
  }

  // None of its shrimp, weighed or to come, is still judged from the wrong time.
  claim if succeeds {
    every lot in result.lots(schedule.ranges_in(state), now) { lot.iced == started }
  }

  var harvest = error.found(state.harvests.get(id))
  match harvest.stage {
    :draining(draining) => harvest.stage = :draining(Draining { ..draining, started })
    :arrived(arrival) => {
      error.check(started <= arrival.at, "at can't be after the harvest was closed")
      harvest.stage = :arrived(Arrival { ..arrival, started })
    }
    else => fail harvest.wrong_status()
  }

  check_start_is_recent(started, now)
  error.check(
    harvest.weighed_loads().all(load => started <= load.arrived),
    "at can't be after a load arrived",
  )

  state.harvests.put(id, harvest)
  harvest
}

// Mends a mistyped load. The number after the last adds one that was left out.
pub fn correct_load(
  edit state: State,
  id: Str,
  number: Size,
  count_per_kg: CountPerKg,
  tally: Tally,
) -> Harvest {
  claim succeeds
    == ((old state.harvests).row(id) is some(was)
      and (was.stage is :arrived(_) or was.weighed().size > 0)
      and number <= was.weighed().size
      and number < 50)
  claim if succeeds {
    changed_one_load(old state, state, id, number, result)
      and load_in(state, id, number) is some(load)
      and load.count_per_kg == count_per_kg
      and load.tally == tally
      and match (load_in(old state, id, number), load_in(old state, id, number - 1)) {
        (some(mended), _) => load.arrived == mended.arrived
        (none, some(previous)) => load.arrived == previous.arrived
        (none, none) => result.stage is :arrived(arrival) and load.arrived == arrival.at
      }
  }

  var harvest = find_weighed(state, id)
  if number > harvest.weighed_loads().size or number >= max_loads { fail error.not_found() }
  match harvest.weighed_loads().get(number) {
    some(load) => replace_load(edit harvest, number, WeighedLoad { ..load, count_per_kg, tally })
    none => add_forgotten_load(edit harvest, count_per_kg, tally)
  }

  state.harvests.put(id, harvest)
  harvest
}

// It came with the load before it, or else when the harvest was closed.
fn add_forgotten_load(edit harvest: Harvest, count_per_kg: CountPerKg, tally: Tally) {
  match edit harvest.stage {
    :draining(draining) => {
      last = draining.loads.size - 1
      draining.loads.push(WeighedLoad { ..draining.loads[last], count_per_kg, tally })

      // If the last load came before the forecast, so did this one.
      if last < draining.weighed_before { draining.weighed_before += 1 }
    }
    :arrived(arrival) => {
      arrived = arrival.loads.last()?.arrived else arrival.at
      arrival.loads.push(WeighedLoad { count_per_kg, arrived, tally })
    }
    else => panic("a harvest that has had a weigh-in has started")
  }
}
