// The decisions about a harvest that hasn't started. Each of these fails to refuse, and the store
// then discards whatever it had edited.
import error
import json { Json }
import ./access { Viewer }
import ./draining { check_start_is_recent, Draining }
import ./estimate { Estimate }
import ./harvest { Booking, Harvest, Stage }
import ./plant_time { Minute }
import ./schedule { Schedule }
import ./state { changed_only, State, unfiltered }
import ./freshness
import ./plant

// This bounds the work that one projection takes.
const max_open_harvests = 2_000

fn is_one_too_many(state: State, harvest: Harvest) -> Bool {
  not harvest.is_open() and state.harvests.count_by(it => it.open, unfiltered) >= max_open_harvests
}

fn too_many() -> error.Error {
  error.conflict("The plant has {max_open_harvests} open harvests already.", code: "too_many")
}

// When a booking has to be accepted. `confirm` and `offers` are each proved to follow this.
pub spec fn can_confirm(state: State, viewer: Viewer, id: Str, start: Int, now: Int) -> Bool {
  harvest = state.harvests.row(id) else return false
  open_count = state.harvests.rows_with(it => it.open, unfiltered).size()
  (viewer.is_manager or harvest.buyer_id == viewer.id)
    and harvest.stage is :proposed | :confirmed(_) | :postponed
    and now <= start <= now + 90 * 24 * 60
    and (harvest.stage is :confirmed(_) or open_count < 2_000)
    and schedule.is_fresh_with(state, id, harvest.estimate.lots(start, now), now)
}

// What rules out every time for a harvest. Each is also the code that confirming it would get.
pub type Obstacle = wrong_status | too_many | no_line | plant_behind
pub Obstacle is Json

pub data Offers { starts: List<Minute> = [], obstacle: Obstacle? }

// Those of the start times at which the harvest could be confirmed now.
pub fn offers(state: State, viewer: Viewer, id: Str, starts: [Minute], now: Minute) -> Offers {
  claim every start: Minute {
    (succeeds and result.starts.has(start))
      == (starts.has(start) and can_confirm(state, viewer, id, start, now))
  }

  claim if succeeds and result.obstacle is not none {
    every start: Minute { not can_confirm(state, viewer, id, start, now) }
  }

  harvest = access.find(state, viewer, id)
  if not harvest.can_be_booked_or_revised() { return Offers { obstacle: :wrong_status } }
  if is_one_too_many(state, harvest) { return Offers { obstacle: :too_many } }

  others = Schedule(state, now, apart_from: id)
  bookable = starts.filter(start => plant_time.is_in_booking_window(start, now))
  Offers {
    starts: others.starts_that_fit(harvest.estimate, bookable),
    obstacle: obstacle_in(others, harvest.estimate),
  }
}

fn obstacle_in(others: Schedule, estimate: Estimate) -> Obstacle? {
  claim if result is not none {
    every start: Minute { not others.has_room_for(estimate, start) }
  }

  prove every start: Minute {
    if others.has_room_for(estimate, start) {
      freshness.are_fresh(others.plant.lines(), plant.lots_of(others.loads), others.plant.now)
        and estimate.sizes.all(share => others.plant.takes(share.count_per_kg))
    }
  } by {
    more = estimate.lots(start, others.plant.now)
    freshness.fewer_lots_are_fresh(
      others.plant.lines(),
      plant.lots_of(others.loads),
      more,
      others.plant.now,
    )
  }

  if not estimate.sizes.all(share => others.plant.takes(share.count_per_kg)) { return :no_line }
  if not others.plant.keeps_fresh(others.loads) { return :plant_behind }
  none
}

// Books the harvest to start then. One that's already confirmed is moved, or else keeps its time.
pub fn confirm(edit state: State, viewer: Viewer, id: Str, start: Minute, now: Minute) -> Harvest {
  claim succeeds == can_confirm(old state, viewer, id, start, now)
  claim if succeeds { schedule.is_fresh(state, now) }
  claim if succeeds {
    result.stage is :confirmed(booking)
      and booking.start == start
      and changed_stage(old state, state, id, result, :confirmed(booking))
  }

  // It goes behind every other booking, however recent that is.
  claim if succeeds and result.stage is :confirmed(booking) {
    every (_, other) in schedule.others(state, id) {
      if other.stage is :confirmed(earlier) { earlier.turn < booking.turn }
    }
  }

  var harvest = access.find(state, viewer, id)
  if not harvest.can_be_booked_or_revised() { fail harvest.wrong_status() }
  error.check(
    plant_time.is_in_booking_window(start, now),
    "start has to be between now and {plant_time.booking_days} days from now",
  )

  if is_one_too_many(state, harvest) { fail too_many() }

  harvest.stage = :confirmed(Booking { start, turn: schedule.next_turn(state) })
  state.harvests.put(id, harvest)
  prove identical(schedule.others(state, id), schedule.others(old state, id))
  proof schedule.set_apart(state, id, harvest, now)
  if not schedule.is_all_fresh(state, now) { fail no_room(state, id, harvest, now) }
  harvest
}

// That harvest is now `harvest`, which has that stage. Nothing else has changed, except that a
// start sets `forced_start`.
spec fn changed_stage(
  before: State,
  after: State,
  id: Str,
  harvest: Harvest,
  stage: Stage,
) -> Bool {
  was = before.harvests.row(id) else return false
  forced_start = if stage is :draining(_) { harvest.forced_start } else { was.forced_start }
  changed_only(before, after, id, harvest)
    and identical(harvest, Harvest { ..was, stage, forced_start })
}

// The harvest's stage, or none if the viewer has no such harvest.
spec fn stage_for(state: State, viewer: Viewer, id: Str) -> Stage? {
  harvest = state.harvests.row(id) else return none
  if viewer.is_manager or harvest.buyer_id == viewer.id { harvest.stage } else { none }
}

pub fn postpone(edit state: State, viewer: Viewer, id: Str) -> Harvest {
  claim succeeds == (stage_for(old state, viewer, id) is some(:confirmed(_)))
  claim if succeeds { changed_stage(old state, state, id, result, :postponed) }

  var harvest = access.find(state, viewer, id)
  if harvest.stage is not :confirmed(_) { fail harvest.wrong_status() }
  harvest.stage = :postponed
  state.harvests.put(id, harvest)
  harvest
}

pub fn cancel(edit state: State, viewer: Viewer, id: Str) -> Harvest {
  claim succeeds
    == (stage_for(old state, viewer, id)
      is some(:proposed | :confirmed(_) | :postponed | :canceled))
  claim if succeeds { changed_stage(old state, state, id, result, :canceled) }

  var harvest = access.find(state, viewer, id)
  if harvest.has_started() { fail harvest.wrong_status() }
  harvest.stage = :canceled
  state.harvests.put(id, harvest)
  harvest
}

// When a revision has to be accepted.
spec fn can_revise(state: State, viewer: Viewer, id: Str, estimate: Estimate, now: Int) -> Bool {
  harvest = state.harvests.row(id) else return false
  match stage_for(state, viewer, id) {
    some(:proposed | :postponed) => true
    some(:confirmed(booking)) => estimate.is_within(harvest.estimate, schedule.ranges_in(state))
      or (schedule.is_fresh_with(state, id, estimate.lots(max(booking.start, now), now), now)
        and schedule.is_fresh_with(state, id, estimate.lots(booking.start, now), now))
    else => false
  }
}

// Replaces the harvest's estimate. A confirmed harvest keeps its time whatever happens, so taking
// more room is in effect another booking, and has to fit.
pub fn revise(
  edit state: State,
  viewer: Viewer,
  id: Str,
  estimate: Estimate,
  now: Minute,
) -> Harvest {
  claim succeeds == can_revise(old state, viewer, id, estimate, now)

  // Nothing changes but the estimate, so the harvest keeps its buyer, its time and its turn.
  claim if succeeds {
    (old state.harvests).row(id) is some(was)
      and identical(result, Harvest { ..was, estimate })
      and changed_only(old state, state, id, result)
  }

  // However far behind the plant is, a revision makes no load late that was in time.
  claim if succeeds { schedule.makes_nothing_late(old state, state, now) }
  claim if succeeds and schedule.is_fresh(old state, now) { schedule.is_fresh(state, now) }

  var harvest = access.find(state, viewer, id)
  if not harvest.can_be_booked_or_revised() { fail harvest.wrong_status() }

  has_to_fit = harvest.stage is :confirmed(_)
    and not estimate.takes_no_more_room(harvest.estimate, schedule.size_ranges(state))
  harvest.estimate = estimate
  state.harvests.put(id, harvest)
  prove identical(schedule.others(state, id), schedule.others(old state, id))
  proof schedule.set_apart(state, id, harvest, now)
  proof if not has_to_fit and (old state.harvests).row(id) is some(was) {
    schedule.same_room_delays_nothing(old state, state, id, was, harvest, now)
  }

  if has_to_fit
      and not (schedule.is_all_fresh(state, now) and fits_if_overdue(state, id, harvest, now)) {
    fail no_room(state, id, harvest, now)
  }

  harvest
}

// The plan has an overdue harvest starting now, but it may turn out to have started as booked.
fn fits_if_overdue(state: State, id: Str, harvest: Harvest, now: Minute) -> Bool {
  :confirmed(booking) = harvest.stage else return true
  booking.start >= now or schedule.fits_at(state, id, harvest.estimate, booking.start, now)
}

// When a start has to be recorded, with or without `already_draining`.
spec fn can_start(state: State, viewer: Viewer, id: Str, started: Int, now: Int) -> Bool {
  harvest = state.harvests.row(id) else return false
  if not (now - 7 * 24 * 60 <= started <= now) { return false }
  if viewer.is_manager { return harvest.stage is not (:draining(_) | :arrived(_)) }

  harvest.buyer_id == viewer.id
    and harvest.stage is :confirmed(booking)
    and (booking.start <= started <= booking.start + 60
      or schedule.is_fresh_with(state, id, harvest.estimate.lots(started, now), now))
}

// When one has to be recorded for a caller who says that the pond is already draining.
spec fn can_report_start(state: State, viewer: Viewer, id: Str, started: Int, now: Int) -> Bool {
  open_count = state.harvests.rows_with(it => it.open, unfiltered).size()
  now - 7 * 24 * 60 <= started <= now and match stage_for(state, viewer, id) {
    some(:confirmed(_)) => true
    some(:postponed) => open_count < 2_000
    else => false
  }
}

// Records that draining began at `started`. A pond that's being drained has to be in the projection
// whether or not it should have been, so the manager can record any start, and a buyer can force
// one by saying that it has already happened.
pub fn start_draining(
  edit state: State,
  viewer: Viewer,
  id: Str,
  started: Minute,
  already_draining: Bool,
  now: Minute,
) -> Harvest {
  spec needs_no_force = can_start(old state, viewer, id, started, now)
  claim succeeds
    == (needs_no_force
      or (already_draining and can_report_start(old state, viewer, id, started, now)))
  claim if succeeds { result.forced_start == not needs_no_force }

  // Nothing about the lines or the other harvests can leave a booked pond's shrimp out of the plan.
  claim if already_draining
      and stage_for(old state, viewer, id) is some(:confirmed(_))
      and now - 7 * 24 * 60 <= started <= now {
    succeeds and stage_for(state, viewer, id) == some(:draining(Draining { started }))
  }

  claim if succeeds {
    changed_stage(old state, state, id, result, :draining(Draining { started }))
  }

  var harvest = access.find(state, viewer, id)
  if harvest.has_started() { fail harvest.wrong_status() }
  check_start_is_recent(started, now)

  is_forced = not viewer.is_manager and not may_start(state, id, harvest, started, now)
  if is_forced {
    match harvest.stage {
      :confirmed(_) => if not already_draining { fail no_room(state, id, harvest, now) }
      :postponed if already_draining => if is_one_too_many(state, harvest) { fail too_many() }
      else => fail harvest.wrong_status()
    }
  }

  harvest.stage = :draining(Draining { started })
  harvest.forced_start = is_forced
  state.harvests.put(id, harvest)
  prove identical(schedule.others(state, id), schedule.others(old state, id))
  proof draining.starts_as_estimated(started, harvest.estimate, schedule.ranges_in(state), now)
  proof schedule.set_apart(state, id, harvest, now)
  harvest
}

// A buyer who starts early or late is in effect booking another time, so that has to fit.
fn may_start(state: State, id: Str, harvest: Harvest, started: Minute, now: Minute) -> Bool {
  :confirmed(booking) = harvest.stage else return false
  booking.covers(started) or schedule.fits_at(state, id, harvest.estimate, started, now)
}

fn no_room(state: State, id: Str, harvest: Harvest, now: Minute) -> error.Error {
  match obstacle_in(Schedule(state, now, apart_from: id), harvest.estimate) {
    some(:no_line) => error.conflict("No line takes one of those sizes.", code: "no_line")
    some(:plant_behind) => error.conflict(
      "Some loads are already projected to be late, and the manager has to deal with those first.",
      code: "plant_behind",
    )
    else => error.conflict("A load would wait too long on ice.", code: "too_long_on_ice")
  }
}
