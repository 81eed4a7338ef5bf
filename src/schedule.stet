// Gathers the loads that the plant has to plan for, from the stored harvests.
import ./estimate { Estimate }
import ./harvest { Harvest }
import ./plant { Load, Plant }
import ./plant_time { Minute }
import ./postponing
import ./state { State }

// A load's `harvest` is a position in `harvests`, which has each one's id too.
pub data Schedule { plant: Plant, harvests: List<(Text, Harvest)>, loads: List<Load> }

// A harvest that's being moved is left out, so that it doesn't compete with its own old time.
pub fn Schedule.new(state: State, now: Minute, apart_from: Str? = none) -> Schedule {
  var harvests = state.harvests.all_by(it => it.open).to_list()
  if apart_from is some(moved) { harvests.retain(((id, _)) => id != moved) }
  var loads = List<Load>()
  for position, (_, harvest) in harvests { loads.append(harvest.loads(position, now)) }
  Schedule { plant: Plant(state.lines.all().to_list(), now), harvests, loads }
}

// Whether every load meets its freshness limit at the top of its weight range.
pub fn is_all_fresh(state: State, now: Minute) -> Bool {
  schedule = Schedule(state, now)
  schedule.plant.keeps_fresh(schedule.loads)
}

// Those of the start times at which one more harvest would leave every load fresh.
pub fn Schedule.starts_that_fit(self, estimate: Estimate, starts: [Minute]) -> List<Minute> {
  var loads = copy @loads, fitting = List<Minute>()
  for start in starts {
    loads.append(estimate.loads(@harvests.size, start, @plant.now))
    if @plant.keeps_fresh(loads) { fitting.push(start) }
    loads.truncate(@loads.size)
  }

  fitting
}

// The positions of the harvests that should be postponed. Whoever confirmed first keeps their time.
pub fn Schedule.to_postpone(self) -> List<Size> {
  claim every position in result {
    position < @harvests.size and @harvests[position].1.stage is :confirmed(_)
  }

  var bookings = List<(Moment, Size)>()
  for position, (_, harvest) in @harvests {
    if harvest.stage is :confirmed(booking) { bookings.push((booking.made, position)) }
  }

  bookings.sort()
  postponing.choose(@plant, @loads, bookings.map(((_, position)) => position))
}
