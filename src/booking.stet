// The decisions about a harvest that hasn't started. Each of these fails to refuse, and the store
// then discards whatever it had edited.
import error
import json { Json }
import ./access { Viewer }
import ./estimate { Estimate }
import ./harvest { Booking, Harvest }
import ./line { longest_ice_minutes }
import ./plant_time { Minute }
import ./schedule { Schedule }
import ./state { State, unfiltered }

// This bounds the work that one projection takes.
const max_open_harvests = 2_000

fn is_one_too_many(state: State, harvest: Harvest) -> Bool {
  not harvest.is_open() and state.harvests.count_by(it => it.open, unfiltered) >= max_open_harvests
}

// What rules out every time for a harvest. Each is also the code that confirming it would get.
pub type Obstacle = wrong_status | too_many | no_line | plant_behind
pub Obstacle is Json

pub data Offers { starts: List<Minute> = [], obstacle: Obstacle? }

// Those of the start times at which the harvest could be confirmed now.
pub fn offers(state: State, viewer: Viewer, id: Str, starts: [Minute], now: Minute) -> Offers {
  harvest = access.find(state, viewer, id)
  if not harvest.can_be_booked() { return Offers { obstacle: :wrong_status } }
  if is_one_too_many(state, harvest) { return Offers { obstacle: :too_many } }

  others = Schedule(state, now, apart_from: id)
  bookable = starts.filter(start => plant_time.can_be_booked(start, now))
  Offers {
    starts: others.starts_that_fit(harvest.estimate, bookable),
    obstacle: obstacle_in(others, harvest.estimate),
  }
}

fn obstacle_in(others: Schedule, estimate: Estimate) -> Obstacle? {
  if not estimate.sizes.all(share => others.plant.takes(share.count_per_kg)) { return :no_line }
  if not others.plant.keeps_fresh(others.loads) { return :plant_behind }
  none
}

// Books the harvest to start then. One that's already confirmed is moved, or else keeps its time.
pub fn confirm(edit state: State, viewer: Viewer, id: Str, start: Minute, now: Moment) -> Harvest {
  var harvest = access.find(state, viewer, id)
  if not harvest.can_be_booked() { fail harvest.wrong_status() }
  minute = plant_time.minute_of(now)
  error.check(
    plant_time.can_be_booked(start, minute),
    "start has to be between now and {plant_time.booking_days} days from now",
  )

  if is_one_too_many(state, harvest) {
    fail error.conflict(
      "The plant has {max_open_harvests} open harvests already.",
      code: "too_many",
    )
  }

  harvest.stage = :confirmed(Booking { start, made: now })
  state.harvests.put(id, harvest)
  if not schedule.is_all_fresh(state, minute) { fail no_room(state, id, harvest, minute) }
  harvest
}

pub fn postpone(edit state: State, viewer: Viewer, id: Str) -> Harvest {
  var harvest = access.find(state, viewer, id)
  if harvest.stage is not :confirmed(_) { fail harvest.wrong_status() }
  harvest.stage = :postponed
  state.harvests.put(id, harvest)
  harvest
}

pub fn cancel(edit state: State, viewer: Viewer, id: Str) -> Harvest {
  var harvest = access.find(state, viewer, id)
  if harvest.has_started() { fail harvest.wrong_status() }
  harvest.stage = :canceled
  state.harvests.put(id, harvest)
  harvest
}

// Records that draining began at `started`. A buyer who starts early is in effect booking another
// time, so that has to fit. The manager can record any start, since a pond that's being drained has
// to be in the projection whether or not it should have been.
pub fn start_draining(
  edit state: State,
  viewer: Viewer,
  id: Str,
  started: Minute,
  now: Minute,
) -> Harvest {
  var harvest = access.find(state, viewer, id)
  if harvest.has_started() { fail harvest.wrong_status() }
  error.check(now - longest_ice_minutes <= started <= now, "at has to be within the last week")

  var has_to_fit = false
  if not viewer.is_manager {
    :confirmed(booking) = harvest.stage else fail harvest.wrong_status()
    has_to_fit = started < booking.start
  }

  harvest.stage = :draining(started)
  state.harvests.put(id, harvest)
  if has_to_fit and not schedule.is_all_fresh(state, now) { fail no_room(state, id, harvest, now) }
  harvest
}

fn no_room(state: State, id: Str, harvest: Harvest, now: Minute) -> error.Error {
  match obstacle_in(Schedule(state, now, apart_from: id), harvest.estimate) {
    some(:no_line) => error.conflict("No line takes one of those sizes.", code: "no_line")
    some(:plant_behind) => error.conflict(
      "Some loads are already projected to be late, and the manager has to deal with those first.",
      code: "plant_behind",
    )
    else => error.conflict("A load would wait too long on ice.", code: "too_long_on_ice")
  }
}
