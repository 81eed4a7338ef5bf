// Shows the projected queues, and what should be postponed. A buyer sees only their own part.
import json { Json }
import server/http { Request, SignedIn }
import server/verbs { Verbs }
import ./access { Viewer }
import ./harvest { Status }
import ./harvest_view { HarvestView }
import ./plant { Forecast, Load }
import ./plant_time
import ./schedule { Schedule }
import ./state { database }

pub fn add_routes(edit router: http.Router<Text>) { router.read("GET /projection", show) }

data LoadView {
  harvest_id: Text,
  pond: Text,
  status: Status,
  number: Int,
  count_per_kg: Int,
  kg: Int,
  arrives: Text,
  finishes: Text? = none,
  deadline: Text? = none,
  is_fresh: Bool = false,
}

LoadView is Json { writes_null = true }

data QueueView is Json { line: Text, loads: List<LoadView> }

data Projection is Json {
  now: Text,
  is_all_fresh: Bool,  // for the whole plant, whoever asks
  should_postpone: List<HarvestView>,
  queues: List<QueueView>,
  without_line: List<LoadView>,
}

fn show(caller: SignedIn<Text>, request: Request) -> Projection {
  now = plant_time.minute_of(Clock.now())
  database.read(request, state => projection_for(access.viewer_for(caller), Schedule(state, now)))
}

fn projection_for(viewer: Viewer, schedule: Schedule) -> Projection {
  Schedule { plant, harvests, loads } = schedule
  is_visible = harvests.map(((_, harvest)) => viewer.may_see(harvest))

  should_postpone = schedule.to_postpone()
    .filter(position => is_visible[position])
    .map(position => HarvestView(harvests[position].0, harvests[position].1))

  queues = plant.stations.map(station => QueueView {
    line: station.name,
    loads: station.forecast(loads, plant.now)
      .filter(forecast => is_visible[forecast.load.harvest])
      .map(forecast => view_of_forecast(schedule, forecast)),
  })

  without_line =
    loads.filter(load => is_visible[load.harvest] and not plant.takes(load.count_per_kg))

  Projection {
    now: plant_time.format(plant.now),
    is_all_fresh: plant.keeps_fresh(loads),
    should_postpone,
    queues,
    without_line: without_line.map(load => view_of_load(schedule, load)),
  }
}

fn view_of_load(schedule: Schedule, load: Load) -> LoadView {
  (id, harvest) = schedule.harvests[load.harvest]
  LoadView {
    harvest_id: id,
    pond: harvest.estimate.pond,
    status: harvest.status(),
    number: load.number,
    count_per_kg: load.count_per_kg,
    kg: load.kg,
    arrives: plant_time.format(load.arrives),
  }
}

fn view_of_forecast(schedule: Schedule, forecast: Forecast) -> LoadView {
  LoadView {
    ..view_of_load(schedule, forecast.load),
    finishes: forecast.finishes.map(minute => plant_time.format(minute)),
    deadline: plant_time.format(forecast.deadline),
    is_fresh: forecast.is_fresh(),
  }
}
