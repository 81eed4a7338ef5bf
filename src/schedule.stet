// Gathers the loads that the plant has to plan for, from the stored harvests.
part proofs/schedule

import ./estimate { Estimate }
import ./freshness { Lot }
import ./harvest { Harvest }
import ./line { Line, SizeRange }
import ./plant { Load, Plant }
import ./plant_time { Minute }
import ./postponing
import ./state { State, unfiltered }

pub spec fn lines_in(state: State) -> [Line] { state.lines.entries().map(((_, line)) => line) }

pub spec fn ranges_in(state: State) -> [SizeRange] {
  lines_in(state).map(line => SizeRange { min_count: line.min_count, max_count: line.max_count })
}

// Each line's sizes, on which what's to come depends.
pub fn size_ranges(state: State) -> List<SizeRange> {
  claim result == ranges_in(state)

  // This copies no line, since each can have thousands of special hours.
  state.lines.all().keys().map(name => {
    state.lines.read(name, line => line.size_range()) else panic("the name was just listed")
  })
}

pub spec fn lots_in(harvests: [(Text, Harvest)], ranges: [SizeRange], now: Int) -> [Lot] {
  harvests.flat_map(((_, harvest)) => harvest.lots(ranges, now))
}

pub spec fn stored_lots(state: State, now: Int) -> [Lot] {
  lots_in(state.harvests.entries(), ranges_in(state), now)
}

// Every load of every stored harvest meets its freshness limit at the top of its weight range.
pub spec fn is_fresh(state: State, now: Int) -> Bool {
  freshness.are_fresh(lines_in(state), stored_lots(state, now), now)
}

// Every load that there is afterward, and that had time enough on its line before, still has.
pub spec fn makes_nothing_late(before: State, after: State, now: Int) -> Bool {
  every line in lines_in(after) {
    every lot in stored_lots(after, now) {
      if lot.is_for(line) and freshness.is_in_time(line, stored_lots(before, now), lot, now) {
        freshness.is_in_time(line, stored_lots(after, now), lot, now)
      }
    }
  }
}

// The stored harvests, apart from that one.
pub spec fn others(state: State, id: Str) -> [(Text, Harvest)] {
  state.harvests.entries().filter(((other, _)) => other != id)
}

// The same as `is_fresh`, if these were that harvest's lots.
pub spec fn is_fresh_with(state: State, id: Str, lots: [Lot], now: Int) -> Bool {
  freshness.are_fresh(
    lines_in(state),
    lots_in(others(state, id), ranges_in(state), now) + lots,
    now,
  )
}

pub spec fn open_in(harvests: [(Text, Harvest)]) -> [(Text, Harvest)] {
  harvests.filter(((_, harvest)) => harvest.is_open())
}

// A load's `harvest` is a position in `harvests`, which has each one's id too.
pub data Schedule { plant: Plant, harvests: List<(Text, Harvest)>, loads: List<Load> }

// Each load is one of those of the harvest that it names.
pub spec fn are_labeled(
  loads: [Load],
  harvests: [(Text, Harvest)],
  ranges: [SizeRange],
  now: Int,
) -> Bool {
  every load in loads {
    load.harvest < harvests.size and harvests[load.harvest].1.lots(ranges, now).has(load.lot())
  }
}

// A harvest that's being moved is left out, so that it doesn't compete with its own old time.
pub fn Schedule.new(state: State, now: Minute, apart_from: Str? = none) -> Schedule {
  spec wanted = if apart_from is some(id) { others(state, id) } else { state.harvests.entries() }
  claim result.plant.now == now and identical(result.plant.lines(), lines_in(state))
  claim identical(result.harvests, open_in(wanted))
  claim plant.lots_of(result.loads) == lots_in(wanted, ranges_in(state), now)
  claim are_labeled(result.loads, result.harvests, ranges_in(state), now)

  // It depends on nothing but the lines and those harvests.
  claim result.loads == loads_of(result.harvests, size_ranges(state), now)
  claim identical(result.plant, Plant(state.lines.all().to_list(), now))

  var harvests = open_harvests(state)
  if apart_from is some(moved) {
    harvests.retain(((id, _)) => id != moved)
    proof filters_swap(state.harvests.entries(), moved)
  }

  proof closed_harvests_have_no_lots(wanted, ranges_in(state), now)
  loads = loads_of(harvests, size_ranges(state), now)
  Schedule { plant: Plant(state.lines.all().to_list(), now), harvests, loads }
}

fn open_harvests(state: State) -> List<(Text, Harvest)> {
  spec open = open_in(state.harvests.entries())
  claim identical(result, open)

  found = state.harvests.all_with_key(it => it.open, unfiltered).to_list()
  prove every (id, harvest) in found { identical(state.harvests.row(id), some(harvest)) }
  prove every entry in found {
    any other in open { identical(entry, other) }
  }

  prove every entry in open {
    any other in found { identical(entry, other) }
  }

  proof same_members_sorted(found, open, (a, b) => a.0 < b.0)
  found
}

fn loads_of(harvests: [(Text, Harvest)], ranges: [SizeRange], now: Minute) -> List<Load> {
  claim plant.lots_of(result) == lots_in(harvests, ranges, now)
  claim are_labeled(result, harvests, ranges, now)

  var loads = List<Load>()
  for position, (_, harvest) in harvests {
    loads.append(harvest.planned_loads(position, ranges, now))
  }

  loads
}

pub fn is_all_fresh(state: State, now: Minute) -> Bool {
  claim result == is_fresh(state, now)

  schedule = Schedule(state, now)
  schedule.plant.keeps_fresh(schedule.loads)
}

// Whether every load would be fresh if that harvest started then, with that estimate.
pub fn fits_at(state: State, id: Str, estimate: Estimate, start: Minute, now: Minute) -> Bool {
  claim result == is_fresh_with(state, id, estimate.lots(start, now), now)

  Schedule(state, now, apart_from: id).starts_that_fit(estimate, [start]).has(start)
}

pub spec fn Schedule.has_room_for(self, estimate: Estimate, start: Int) -> Bool {
  lots = plant.lots_of(@loads) + estimate.lots(start, @plant.now)
  freshness.are_fresh(@plant.lines(), lots, @plant.now)
}

// Those of the start times at which one more harvest would leave every load fresh.
pub fn Schedule.starts_that_fit(self, estimate: Estimate, starts: [Minute]) -> List<Minute> {
  claim result == starts.filter(start => @has_room_for(estimate, start))

  var loads = copy @loads, fitting = List<Minute>()
  for start in starts {
    invariant loads == @loads  // Each start is tried alone.

    loads.append(estimate.loads(@harvests.size, start, @plant.now))
    prove plant.lots_of(loads) == plant.lots_of(@loads) + estimate.lots(start, @plant.now)
    if @plant.keeps_fresh(loads) { fitting.push(start) }
    loads.truncate(@loads.size)
  }

  fitting
}

// A turn that's behind every booking's.
pub fn next_turn(state: State) -> Int {
  claim every (_, harvest) in state.harvests.entries() {
    if harvest.stage is :confirmed(booking) { booking.turn < result }
  }

  var last = 0
  for (_, harvest) in open_harvests(state) {
    if harvest.stage is :confirmed(booking) { last = max(last, booking.turn) }
  }

  last + 1
}

spec fn Schedule.is_no_show(self, position: Int) -> Bool {
  @harvests.get(position) is some((_, harvest))
    and harvest.stage is :confirmed(booking)
    and @plant.now - booking.start > 60
}

spec fn Schedule.is_fresh_without_no_shows(self) -> Bool {
  @plant.is_fresh_for(@loads.filter(load => not @is_no_show(load.harvest)))
}

// The positions of the harvests that should be postponed. No-shows give way first, and otherwise
// whoever confirmed first keeps their time.
pub fn Schedule.to_postpone(self) -> List<Size> {
  claim every position in result {
    position < @harvests.size and @harvests[position].1.stage is :confirmed(_)
  }

  // If the no-shows are all that's in the way, no other harvest is postponed.
  claim if @is_fresh_without_no_shows() {
    every position in result { @is_no_show(position) }
  }

  var bookings = List<(Bool, Int, Size)>()
  for position, (_, harvest) in @harvests {
    invariant every earlier in 0..position {
      not @is_no_show(earlier) or any (_, _, booked) in bookings { booked == earlier }
    }

    if harvest.stage is :confirmed(booking) {
      bookings.push((booking.is_missed_by(@plant.now), booking.turn, position))
    }
  }

  bookings.sort()
  movable = bookings.map(((_, _, position)) => position)
  prove every (is_missed, _, position) in bookings { is_missed == @is_no_show(position) }
  proof if @is_fresh_without_no_shows() { no_shows_come_last(self, movable) }
  postponing.choose(@plant, @loads, movable)
}
