// A harvest, as the routes send it.
import format
import json { Json }
import ./estimate { Share }
import ./forecast { Remainder }
import ./harvest { Harvest, Status }
import ./line { SizeRange }
import ./plant_time
import ./tally { Tally }

pub data LoadView is Json {
  number: Int,
  count_per_kg: Int,
  arrived: Text,
  tally: format.Flat<Tally>,
}

pub data HarvestView is Json {
  id: Text,
  buyer_id: Text,
  pond: Text,
  min_kg: Int,
  max_kg: Int,
  sizes: List<Share>,
  travel_minutes: Int,
  status: Status,
  start: Text?,
  forced_start: Bool,
  arrived: Text? = none,
  loads: List<LoadView>? = none,
  due: Text? = none,
  to_come: List<Remainder>? = none,
}

// `ranges` has each line's sizes.
pub fn HarvestView.new(id: Str, harvest: Harvest, ranges: [SizeRange]) -> HarvestView {
  estimate = harvest.estimate
  var view = HarvestView {
    id,
    buyer_id: harvest.buyer_id,
    pond: estimate.pond,
    min_kg: estimate.min_kg,
    max_kg: estimate.max_kg,
    sizes: estimate.sizes,
    travel_minutes: estimate.travel_minutes,
    status: harvest.status(),
    start: harvest.start().map(minute => plant_time.format(minute)),
    forced_start: harvest.forced_start,
  }

  if harvest.stage is :draining(draining) {
    view.due = plant_time.format(draining.next_due(estimate))
    view.to_come = draining.to_come(estimate, ranges).filter(remainder => remainder.kg > 0)
  }

  if harvest.stage is :arrived(arrival) { view.arrived = plant_time.format(arrival.at) }

  loads = harvest.weighed_loads()
  if harvest.stage is :arrived(_) or not loads.is_empty() {
    view.loads = List.filled_by(loads.size, number => {
      load = loads[number]
      LoadView {
        number,
        count_per_kg: load.count_per_kg,
        arrived: plant_time.format(load.arrived),
        tally: format.Flat(load.tally),
      }
    })
  }

  view
}
