// Why a light weigh-in makes nothing late.
part of dock

proof fn lighter_harvest_delays_nothing(
  before: State,
  after: State,
  id: Str,
  planned: Harvest,
  actual: Harvest,
  now: Int,
) {
  require identical(after.lines, before.lines)
  require identical(schedule.others(after, id), schedule.others(before, id))
  require identical(before.harvests.row(id), some(planned)) and is_due(planned, now)
  require identical(after.harvests.row(id), some(actual))
  require actual.stage is :arrived(arrival)
    and arrival.at == now
    and planned.start() == arrival.started

  spec ranges = schedule.ranges_in(after)
  claim every line: Line, lot: Lot {
    if is_no_heavier(actual, planned, ranges, line, now) and is_in_time(before, line, lot, now) {
      is_in_time(after, line, lot, now)
    }
  }

  claim if (every line in schedule.lines_in(after) {
    is_no_heavier(actual, planned, ranges, line, now)
  })
      and freshness.all_have_lines(schedule.lines_in(after), actual.lots(ranges, now))
      and schedule.is_fresh(before, now) {
    schedule.is_fresh(after, now)
  }

  started = planned.start() else return
  lines = schedule.lines_in(after)
  others = schedule.lots_in(schedule.others(before, id), ranges, now)
  (was, is_now) = (others + planned.lots(ranges, now), others + actual.lots(ranges, now))

  // Before and after, the stored lots are the same others and this harvest's, in some order.
  schedule.set_apart(before, id, planned, now)
  schedule.set_apart(after, id, actual, now)
  freshness.order_is_ignored(lines, schedule.stored_lots(before, now), was, now)

  // The order doesn't matter afterward either.
  freshness.order_is_ignored(lines, schedule.stored_lots(after, now), is_now, now)
  prove every line: Line {
    if is_no_heavier(actual, planned, ranges, line, now) {
      (every from: Int, last: Lot {
        freshness.kg_ahead(line, is_now, from, last) <= freshness.kg_ahead(line, was, from, last)
      })
        and (not freshness.line_keeps_up(line, was, now)
          or freshness.line_keeps_up(line, is_now, now))
    }
  } by {
    freshness.lighter_lots_delay_nothing(
      line,
      others,
      planned.lots(ranges, now),
      actual.lots(ranges, now),
      started,
      now,
      now,
    )
  }
}
