// A harvest, as the routes send it.
import json { Json }
import ./estimate { Share }
import ./harvest { Harvest, Status }
import ./plant_time

pub data HarvestView is Json {
  id: Text,
  buyer_id: Text,
  pond: Text,
  min_kg: Int,
  max_kg: Int,
  sizes: List<Share>,
  travel_minutes: Int,
  status: Status,
  start: Text?,
}

pub fn HarvestView.new(id: Str, harvest: Harvest) -> HarvestView {
  estimate = harvest.estimate
  HarvestView {
    id,
    buyer_id: harvest.buyer_id,
    pond: estimate.pond,
    min_kg: estimate.min_kg,
    max_kg: estimate.max_kg,
    sizes: estimate.sizes,
    travel_minutes: estimate.travel_minutes,
    status: harvest.status(),
    start: harvest.start().map(minute => plant_time.format(minute)),
  }
}
