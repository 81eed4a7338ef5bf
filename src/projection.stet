// The projected queues, and what should be postponed. A buyer sees only their own part.
import json { Json }
import ./access { Viewer }
import ./harvest { Harvest, Status }
import ./harvest_view { HarvestView }
import ./line { SizeRange }
import ./plant { Load, Plant, ProjectedLoad, Station }
import ./plant_time { Minute }
import ./schedule { Schedule }
import ./state { State }

pub data LoadView {
  harvest_id: Text,
  pond: Text,
  status: Status,
  number: Int,
  is_weighed: Bool,
  count_per_kg: Int,
  kg: Int,
  arrives: Text,
  finishes: Text? = none,
  deadline: Text? = none,
  is_fresh: Bool = false,
}

pub LoadView is Json { writes_null = true }

pub data QueueView is Json { line: Text, loads: List<LoadView> }

pub data Projection is Json {
  now: Text,
  is_all_fresh: Bool,  // for the whole plant, whoever asks
  should_postpone: List<HarvestView>,
  queues: List<QueueView>,
  without_line: List<LoadView>,
}

pub fn seen_by(state: State, viewer: Viewer, now: Minute) -> Projection {
  claim result.is_all_fresh == schedule.is_fresh(state, now)

  // A queue is worked out with everyone's loads, whoever asks.
  claim before Station.project(_, loads, from) {
    from == now and plant.lots_of(loads) == schedule.stored_lots(state, now)
  }

  // Each of the three lists has only the viewer's own.
  claim every view in result.without_line { is_own_load(state, viewer, view, now) }
  claim every queue in result.queues {
    every view in queue.loads { is_own_load(state, viewer, view, now) }
  }

  // A pond that's being drained is never in this one.
  claim every view in result.should_postpone {
    state.harvests.row(view.id) is some(harvest)
      and (viewer.is_manager or harvest.buyer_id == viewer.id)
      and harvest.stage is :confirmed(_)
      and view == HarvestView(view.id, harvest, schedule.size_ranges(state))
  }

  planned = Schedule(state, now)
  ranges = schedule.size_ranges(state)
  visible = access.mask(viewer, planned.harvests)
  prove every entry in visible {
    if entry is some((id, harvest)) {
      identical(state.harvests.row(id), some(harvest))
        and (viewer.is_manager or harvest.buyer_id == viewer.id)
    }
  }

  // Every list gets its harvests from `visible`, so it can't name any other.
  Projection {
    now: plant_time.format(now),
    is_all_fresh: planned.plant.keeps_fresh(planned.loads),
    should_postpone: views_of_harvests(visible, planned.to_postpone(), ranges),
    queues: views_of_queues(visible, planned.plant, planned.loads),
    without_line: views_without_line(visible, planned.plant, planned.loads),
  }
}

spec fn is_own_load(state: State, viewer: Viewer, view: LoadView, now: Int) -> Bool {
  state.harvests.row(view.harvest_id) is some(harvest)
    and (viewer.is_manager or harvest.buyer_id == viewer.id)
    and shows_load_of(view, harvest, schedule.ranges_in(state), now)
}

spec fn shows_load_of(view: LoadView, harvest: Harvest, ranges: [SizeRange], now: Int) -> Bool {
  view.pond == harvest.estimate.pond and any lot in harvest.lots(ranges, now) {
    lot.count_per_kg == view.count_per_kg and lot.kg == view.kg
  }
}

// By their positions in the schedule, with none for each that the viewer may not see.
type Visible = [(Text, Harvest)?]

spec fn is_from(view: LoadView, visible: Visible, ranges: [SizeRange], now: Int) -> Bool {
  any entry in visible {
    entry is some((id, harvest))
      and view.harvest_id == id
      and shows_load_of(view, harvest, ranges, now)
  }
}

spec fn are_labeled(loads: [Load], visible: Visible, ranges: [SizeRange], now: Int) -> Bool {
  every load in loads {
    load.harvest < visible.size
      and if visible[load.harvest] is some((_, harvest)) {
        harvest.lots(ranges, now).has(load.lot())
      }
  }
}

fn views_of_harvests(
  visible: Visible,
  positions: [Size],
  ranges: [SizeRange],
) -> List<HarvestView> {
  positions.filter_map(
    position => visible[position].map(((id, harvest)) => HarvestView(id, harvest, ranges))
  )
}

fn views_without_line(visible: Visible, plant: Plant, loads: [Load]) -> List<LoadView> {
  claim every ranges: List<SizeRange> {
    if are_labeled(loads, visible, ranges, plant.now) {
      every view in result { is_from(view, visible, ranges, plant.now) }
    }
  }

  loads
    .filter(load => not plant.takes(load.count_per_kg))
    .filter_map(load => view_of_load(visible, load))
}

fn views_of_queues(visible: Visible, plant: Plant, loads: [Load]) -> List<QueueView> {
  plant.stations.map(station => view_of_queue(visible, station, loads, plant.now))
}

fn view_of_queue(visible: Visible, station: Station, loads: [Load], now: Minute) -> QueueView {
  claim every ranges: List<SizeRange> {
    if are_labeled(loads, visible, ranges, now) {
      every view in result.loads { is_from(view, visible, ranges, now) }
    }
  }

  projected_loads = station.project(loads, now)
  QueueView {
    line: station.name,
    loads: projected_loads.filter_map(projected => view_of_projected(visible, projected)),
  }
}

fn view_of_load(visible: Visible, load: Load) -> LoadView? {
  (id, harvest) = try visible[load.harvest]
  LoadView {
    harvest_id: id,
    pond: harvest.estimate.pond,
    status: harvest.status(),
    number: load.number,
    is_weighed: load.is_weighed,
    count_per_kg: load.count_per_kg,
    kg: load.kg,
    arrives: plant_time.format(load.arrives),
  }
}

fn view_of_projected(visible: Visible, projected: ProjectedLoad) -> LoadView? {
  view = try view_of_load(visible, projected.load)
  LoadView {
    ..view,
    finishes: projected.finishes.map(minute => plant_time.format(minute)),
    deadline: plant_time.format(projected.deadline),
    is_fresh: projected.is_fresh(),
  }
}
