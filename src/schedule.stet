// Gathers the loads that the plant has to plan for, from the stored harvests.
import json { Json }
import ./estimate { Estimate }
import ./harvest { Harvest }
import ./plant { Load, Plant }
import ./plant_time { Minute }
import ./postponing
import ./state { State }

// A load's `harvest` is a position in `harvests`, which has each one's id too.
pub data Schedule { plant: Plant, harvests: List<(Text, Harvest)>, loads: List<Load> }

pub fn Schedule.new(state: State, now: Minute) -> Schedule {
  harvests = state.harvests.all_by(it => it.open).to_list()
  var loads = List<Load>()
  for position, (_, harvest) in harvests { loads.append(harvest.loads(position, now)) }
  Schedule { plant: Plant(state.lines.all().to_list(), now), harvests, loads }
}

// Whether every load meets its freshness limit at the top of its weight range.
pub fn is_all_fresh(state: State, now: Minute) -> Bool {
  schedule = Schedule(state, now)
  schedule.plant.keeps_fresh(schedule.loads)
}

// The loads of every other harvest. One that's being moved mustn't compete with its own old time.
pub fn Schedule.loads_apart_from(self, id: Str) -> List<Load> {
  @loads.filter(load => @harvests[load.harvest].0 != id)
}

pub type Obstacle = no_line | plant_behind
pub Obstacle is Json

// What rules out every time for this harvest, if anything does.
pub fn Schedule.obstacle_to(self, id: Str, estimate: Estimate) -> Obstacle? {
  if not estimate.sizes.all(share => @plant.takes(share.count_per_kg)) { return :no_line }
  if not @plant.keeps_fresh(@loads_apart_from(id)) { return :plant_behind }
  none
}

// Those of the start times at which the harvest could be confirmed now.
pub fn Schedule.offers(self, id: Str, estimate: Estimate, starts: [Minute]) -> List<Minute> {
  var loads = @loads_apart_from(id), offers = List<Minute>()
  other_count = loads.size
  for start in starts {
    loads.append(estimate.loads(@harvests.size, start, @plant.now))
    if @plant.keeps_fresh(loads) { offers.push(start) }
    loads.truncate(other_count)
  }

  offers
}

// The positions of the harvests that should be postponed. Whoever confirmed first keeps their time.
pub fn Schedule.to_postpone(self) -> List<Size> {
  claim every position in result {
    position < @harvests.size and @harvests[position].1.stage is :confirmed(_)
  }

  var bookings = List<(Moment, Size)>()
  for position, (_, harvest) in @harvests {
    if harvest.stage is :confirmed(booking) { bookings.push((booking.made, position)) }
  }

  bookings.sort()
  postponing.choose(@plant, @loads, bookings.map(((_, position)) => position))
}
