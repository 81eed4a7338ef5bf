// Weighing in one truck. src/proofs/dock.stet shows why a light one does no harm.
part of dock

// Adds one truck's loads. Unless there's more to come, that closes the harvest, even with no loads.
pub fn weigh_in(
  edit state: State,
  id: Str,
  weights: [Weight],
  more_to_come: Bool,
  now: Minute,
) -> Harvest {
  claim succeeds
    == ((old state.harvests).row(id)?.stage is some(:draining(was))
      and was.loads.size + weights.size <= 50)
  claim if succeeds and (old state.harvests).row(id) is some(planned) {
    changed_only(old state, state, id, result)
      and took_truck(planned, result, weights, more_to_come, now)
  }

  claim if succeeds and (old state.harvests).row(id) is some(planned) {
    light_truck_adds_nothing(planned, result, weights, schedule.ranges_in(state), now)
      and if is_due(planned, now) {
        lighter_lines_stay_in_time(old state, state, planned, result, now)
          and lighter_plant_stays_fresh(old state, state, planned, result, now)
      }
  }

  var harvest = error.found(state.harvests.get(id))
  :draining(draining) = harvest.stage else fail harvest.wrong_status()
  if draining.loads.size + weights.size > max_loads {
    fail error.conflict("A harvest can't have more than {max_loads} loads.", code: "too_many")
  }

  loads = draining.loads + weights.map(weight => {
    WeighedLoad {
      count_per_kg: weight.count_per_kg,
      arrived: now,
      tally: Tally.all_waiting(weight.kg),
    }
  })

  harvest.stage = if more_to_come {
    :draining(Draining { ..draining, loads })
  } else {
    :arrived(Arrival { started: draining.started, at: now, loads })
  }

  state.harvests.put(id, harvest)
  proof light_truck_does_no_harm(old state, state, id, harvest, weights, more_to_come, now)
  harvest
}

// The weights are added as given, after the earlier loads, and nothing else changes but the status.
spec fn took_truck(
  before: Harvest,
  after: Harvest,
  weights: [Weight],
  more_to_come: Bool,
  now: Int,
) -> Bool {
  :draining(was) = before.stage else return false
  loads = after.weighed()
  after == Harvest { ..before, stage: after.stage }
    and (match after.stage {
      :draining(draining) => more_to_come and draining == Draining { ..was, loads: draining.loads }
      :arrived(arrival) => not more_to_come and arrival.started == was.started and arrival.at == now
      else => false
    })
    and loads.size == was.loads.size + weights.size
    and loads[..was.loads.size] == was.loads
    and every i, load in loads[was.loads.size..] {
      load.count_per_kg == weights[i].count_per_kg
        and load.arrived == now
        and load.tally.received_kg == weights[i].kg
        and load.tally.waiting_kg == weights[i].kg
    }
}

// A truck that brings a line no more than was to come adds nothing to what's planned for it.
spec fn light_truck_adds_nothing(
  planned: Harvest,
  actual: Harvest,
  weights: [Weight],
  ranges: [SizeRange],
  now: Int,
) -> Bool {
  every line: Line {
    if brings_no_more(weights, planned, ranges, line) {
      is_no_heavier(actual, planned, ranges, line, now)
    }
  }
}

// On a line that gets no more than was planned, every load that was in time still is.
spec fn lighter_lines_stay_in_time(
  before: State,
  after: State,
  planned: Harvest,
  actual: Harvest,
  now: Int,
) -> Bool {
  every line: Line, lot: Lot {
    if is_no_heavier(actual, planned, schedule.ranges_in(after), line, now)
        and is_in_time(before, line, lot, now) {
      is_in_time(after, line, lot, now)
    }
  }
}

// So if that's true of each line, and each size has one, a plant that was fresh stays fresh.
spec fn lighter_plant_stays_fresh(
  before: State,
  after: State,
  planned: Harvest,
  actual: Harvest,
  now: Int,
) -> Bool {
  (lines, ranges) = (schedule.lines_in(after), schedule.ranges_in(after))
  is_lighter = (every line in lines { is_no_heavier(actual, planned, ranges, line, now) })
    and freshness.all_have_lines(lines, actual.lots(ranges, now))
  not (is_lighter and schedule.is_fresh(before, now)) or schedule.is_fresh(after, now)
}

// Its truck isn't early. One that is may get ahead of another load, however light it is.
spec fn is_due(harvest: Harvest, now: Int) -> Bool {
  harvest.stage is :draining(draining) and draining.due_minute(harvest.estimate) <= now
}

spec fn brings_no_more(
  weights: [Weight],
  planned: Harvest,
  ranges: [SizeRange],
  line: Line,
) -> Bool {
  sizes = line.size_range()
  planned.stage is :draining(draining)
    and forecast.stands_apart(sizes, ranges)
    and forecast.weight_in(weights, sizes)
      <= forecast.kg_in(draining.left(planned.estimate, ranges), sizes)
}

spec fn is_no_heavier(
  actual: Harvest,
  planned: Harvest,
  ranges: [SizeRange],
  line: Line,
  now: Int,
) -> Bool {
  freshness.kg_for(line, actual.lots(ranges, now))
    <= freshness.kg_for(line, planned.lots(ranges, now))
}

spec fn is_in_time(state: State, line: Line, lot: Lot, now: Int) -> Bool {
  freshness.is_in_time(line, schedule.stored_lots(state, now), lot, now)
}
