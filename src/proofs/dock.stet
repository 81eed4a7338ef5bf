// Why a light weigh-in makes nothing late.
part of dock

proof fn light_truck_does_no_harm(
  before: State,
  after: State,
  id: Str,
  actual: Harvest,
  weights: [Weight],
  more_to_come: Bool,
  now: Int,
) {
  require changed_only(before, after, id, actual)
  require identical(schedule.others(after, id), schedule.others(before, id))
  require before.harvests.row(id) is some(planned)
    and took_truck(planned, actual, weights, more_to_come, now)

  spec ranges = schedule.ranges_in(after)
  claim if before.harvests.row(id) is some(planned) {
    light_truck_adds_nothing(planned, actual, weights, ranges, now)
      and if is_due(planned, now) {
        lighter_lines_stay_in_time(before, after, planned, actual, now)
          and lighter_plant_stays_fresh(before, after, planned, actual, now)
      }
  }

  planned = before.harvests.row(id) else return
  if is_due(planned, now) {
    lighter_harvest_delays_nothing(before, after, id, planned, actual, weights, more_to_come, now)
  }

  prove every line: Line {
    if brings_no_more(weights, planned, ranges, line) {
      is_no_heavier(actual, planned, ranges, line, now)
    }
  } by {
    expected_truck_adds_nothing(planned, actual, weights, more_to_come, ranges, line, now)
  }
}

proof fn lighter_harvest_delays_nothing(
  before: State,
  after: State,
  id: Str,
  planned: Harvest,
  actual: Harvest,
  weights: [Weight],
  more_to_come: Bool,
  now: Int,
) {
  require identical(after.lines, before.lines)
  require identical(schedule.others(after, id), schedule.others(before, id))
  require identical(before.harvests.row(id), some(planned)) and is_due(planned, now)
  require identical(after.harvests.row(id), some(actual))
  require took_truck(planned, actual, weights, more_to_come, now)
  claim lighter_lines_stay_in_time(before, after, planned, actual, now)
  claim lighter_plant_stays_fresh(before, after, planned, actual, now)

  :draining(draining) = planned.stage else return
  (lines, ranges) = (schedule.lines_in(after), schedule.ranges_in(after))
  earlier = harvest.waiting_lots(draining.loads, draining.started)
  expected = draining.lots_to_come(planned.estimate, ranges, now)
  instead = lots_after_truck(actual, draining.loads.size, ranges, now)
  truck_joins_earlier_loads(planned, actual, weights, more_to_come, ranges, now)

  // The loads of earlier trucks stay where they were, as other harvests' do.
  others = schedule.lots_in(schedule.others(before, id), ranges, now) + earlier
  (was, is_now) = (others + expected, others + instead)

  // Before and after, the stored lots are the same others and this harvest's, in some order.
  schedule.set_apart(before, id, planned, now)
  schedule.set_apart(after, id, actual, now)
  freshness.order_is_ignored(lines, schedule.stored_lots(before, now), was, now)

  // The order doesn't matter afterward either.
  freshness.order_is_ignored(lines, schedule.stored_lots(after, now), is_now, now)
  prove every line: Line {
    if is_no_heavier(actual, planned, ranges, line, now) {
      (every from: Int, last: Lot {
        freshness.kg_ahead(line, is_now, from, last) <= freshness.kg_ahead(line, was, from, last)
      })
        and (not freshness.line_keeps_up(line, was, now)
          or freshness.line_keeps_up(line, is_now, now))
    }
  } by {
    freshness.lighter_lots_delay_nothing(
      line, others, expected, instead, draining.started, now, now,
    )
  }
}

// The lots of the loads from `first` on, and of what's still to come.
spec fn lots_after_truck(actual: Harvest, first: Int, ranges: [SizeRange], now: Int) -> [Lot] {
  started = actual.start() else return []
  if not (0 <= first <= actual.weighed().size) { return [] }
  harvest.waiting_lots(actual.weighed()[first..], started) + match actual.stage {
    :draining(draining) => draining.lots_to_come(actual.estimate, ranges, now)
    else => []
  }
}

proof fn truck_joins_earlier_loads(
  planned: Harvest,
  actual: Harvest,
  weights: [Weight],
  more_to_come: Bool,
  ranges: [SizeRange],
  now: Int,
) {
  require took_truck(planned, actual, weights, more_to_come, now)

  spec instead = lots_after_truck(actual, planned.weighed().size, ranges, now)
  claim planned.stage is :draining(was)
    and actual.lots(ranges, now) == harvest.waiting_lots(was.loads, was.started) + instead
    and if is_due(planned, now) { freshness.all_come_at(instead, was.started, now) }
}

// What the truck brings comes off what was to come, so the line's total doesn't grow.
proof fn expected_truck_adds_nothing(
  planned: Harvest,
  actual: Harvest,
  weights: [Weight],
  more_to_come: Bool,
  ranges: [SizeRange],
  line: Line,
  now: Int,
) {
  require took_truck(planned, actual, weights, more_to_come, now)
  require brings_no_more(weights, planned, ranges, line)
  claim is_no_heavier(actual, planned, ranges, line, now)

  :draining(was) = planned.stage else return
  sizes = line.size_range()
  added = actual.weighed()[was.loads.size..]
  truck_joins_earlier_loads(planned, actual, weights, more_to_come, ranges, now)
  prove freshness.kg_for(line, harvest.waiting_lots(added, was.started))
    == forecast.weight_in(weights, sizes)
  was.keeps_what_is_unweighed(planned.estimate, ranges, line, now)
  if actual.stage is :draining(still) {
    still.keeps_what_is_unweighed(planned.estimate, ranges, line, now)
    prove still.loads[still.weighed_before..] == was.loads[was.weighed_before..] + added
    prove forecast.received_in(added, sizes) == forecast.weight_in(weights, sizes)
  }
}
