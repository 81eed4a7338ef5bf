// Why the loads that are gathered are those of the stored harvests, and why no-shows give way.
part of schedule

proof fn closed_harvests_have_no_lots(harvests: [(Text, Harvest)], ranges: [SizeRange], now: Int) {
  claim lots_in(open_in(harvests), ranges, now) == lots_in(harvests, ranges, now)
}

pub proof fn filters_swap(harvests: [(Text, Harvest)], moved: Str) {
  claim identical(
    open_in(harvests).filter(((id, _)) => id != moved),
    open_in(harvests.filter(((id, _)) => id != moved)),
  )

  if not harvests.is_empty() { filters_swap(harvests[..harvests.size - 1], moved) }
}

// The stored lots are one harvest's and the others', so a change to that one can be judged alone.
pub proof fn set_apart(state: State, id: Str, harvest: Harvest, now: Int) {
  require identical(state.harvests.row(id), some(harvest))

  spec ranges = ranges_in(state)
  spec stored = stored_lots(state, now)
  spec apart = lots_in(others(state, id), ranges, now) + harvest.lots(ranges, now)
  claim is_permutation(stored, apart)
  claim is_fresh(state, now) == is_fresh_with(state, id, harvest.lots(ranges, now), now)

  one_is_set_apart(state.harvests.entries(), id, harvest, ranges, now)
  freshness.order_is_ignored(lines_in(state), stored, apart, now)
}

proof fn one_is_set_apart(
  harvests: [(Text, Harvest)],
  id: Str,
  harvest: Harvest,
  ranges: [SizeRange],
  now: Int,
) {
  require every j in 0..harvests.size {
    every i in 0..j { harvests[i].0 != harvests[j].0 }
  }

  require every (other, found) in harvests { other != id or identical(found, harvest) }
  claim is_permutation(
    lots_in(harvests, ranges, now),
    lots_in(harvests.filter(((other, _)) => other != id), ranges, now)
      + if harvests.any(((other, _)) => other == id) { harvest.lots(ranges, now) } else { [] },
  )

  if not harvests.is_empty() {
    one_is_set_apart(harvests[..harvests.size - 1], id, harvest, ranges, now)
  }
}

// A revised harvest that has no time takes no room, and one that stays within its room puts no more
// ahead of any load.
pub proof fn same_room_delays_nothing(
  before: State,
  after: State,
  id: Str,
  was: Harvest,
  revised: Harvest,
  now: Int,
) {
  require identical(after.lines, before.lines) and identical(others(after, id), others(before, id))
  require identical(before.harvests.row(id), some(was))
  require identical(after.harvests.row(id), some(revised)) and revised.stage == was.stage
  require was.stage is :proposed | :postponed
    or (was.stage is :confirmed(_) and revised.estimate.is_within(was.estimate, ranges_in(after)))
  claim makes_nothing_late(before, after, now)
  claim if is_fresh(before, now) { is_fresh(after, now) }

  (lines, ranges) = (lines_in(after), ranges_in(after))
  rest = lots_in(others(before, id), ranges, now)
  (planned, instead) = (was.lots(ranges, now), revised.lots(ranges, now))
  set_apart(before, id, was, now)
  set_apart(after, id, revised, now)
  freshness.order_is_ignored(lines, stored_lots(before, now), rest + planned, now)
  freshness.order_is_ignored(lines, stored_lots(after, now), rest + instead, now)

  :confirmed(booking) = was.stage else return
  iced = max(booking.start, now)
  revised.estimate.stays_within(was.estimate, lines, ranges, iced, now)
  prove every line in lines {
    (every from: Int, last: Lot {
      freshness.kg_ahead(line, rest + instead, from, last)
        <= freshness.kg_ahead(line, rest + planned, from, last)
    })
      and (not freshness.line_keeps_up(line, rest + planned, now)
        or freshness.line_keeps_up(line, rest + instead, now))
  } by {
    arrives = iced + was.estimate.travel_minutes
    freshness.lighter_lots_delay_nothing(line, rest, planned, instead, iced, arrives, now)
  }
}

// Each other harvest is judged before any no-show is, so it's judged among loads that are fresh.
proof fn no_shows_come_last(planned: Schedule, movable: [Size]) {
  require planned.is_fresh_without_no_shows()
  require every position in 0..planned.harvests.size {
    not planned.is_no_show(position) or movable.has(position)
  }

  require every j in 0..movable.size {
    every i in 0..j {
      not planned.is_no_show(movable[i]) or planned.is_no_show(movable[j])
    }
  }

  claim every i, position in movable {
    planned.is_no_show(position)
      or planned.plant.is_fresh_for(postponing.loads_up_to(planned.loads, movable, i))
  } by {
    if not planned.is_no_show(position) {
      planned.plant.fewer_loads_are_fresh(
        planned.loads,
        load => postponing.is_up_to(movable, i, load.harvest),
        load => not planned.is_no_show(load.harvest),
      )
    }
  }
}
