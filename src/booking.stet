// The decisions about a harvest that hasn't started. Each of these fails to refuse, and the store
// then discards whatever it had edited.
import error
import ./access { Viewer }
import ./harvest { Booking, Harvest }
import ./line { longest_ice_minutes }
import ./plant_time { Minute }
import ./schedule { Schedule }
import ./state { State }

// This bounds the work that one projection takes.
const max_open_harvests = 2_000

// Books the harvest to start then. One that's already confirmed is moved, or else keeps its time.
pub fn confirm(edit state: State, viewer: Viewer, id: Str, start: Minute, now: Moment) -> Harvest {
  var harvest = access.find(state, viewer, id)
  if harvest.has_started() or harvest.stage is :canceled { fail harvest.wrong_status() }
  minute = plant_time.minute_of(now)
  error.check(
    plant_time.can_be_booked(start, minute),
    "start has to be between now and {plant_time.booking_days} days from now",
  )

  if not harvest.is_open() and state.harvests.all_by(it => it.open).count() >= max_open_harvests {
    fail error.conflict(
      "The plant has {max_open_harvests} open harvests already.",
      code: "too_many",
    )
  }

  harvest.stage = :confirmed(Booking { start, made: now })
  state.harvests.put(id, harvest)
  if not schedule.is_all_fresh(state, minute) { fail no_room(state, id, harvest, minute) }
  harvest
}

pub fn postpone(edit state: State, viewer: Viewer, id: Str) -> Harvest {
  var harvest = access.find(state, viewer, id)
  if harvest.stage is not :confirmed(_) { fail harvest.wrong_status() }
  harvest.stage = :postponed
  state.harvests.put(id, harvest)
  harvest
}

pub fn cancel(edit state: State, viewer: Viewer, id: Str) -> Harvest {
  var harvest = access.find(state, viewer, id)
  if harvest.has_started() { fail harvest.wrong_status() }
  harvest.stage = :canceled
  state.harvests.put(id, harvest)
  harvest
}

// Records that draining began at `started`. A buyer who starts early is in effect booking another
// time, so that has to fit. The manager can record any start, since a pond that's being drained has
// to be in the projection whether or not it should have been.
pub fn start_draining(
  edit state: State,
  viewer: Viewer,
  id: Str,
  started: Minute,
  now: Minute,
) -> Harvest {
  var harvest = access.find(state, viewer, id)
  if harvest.has_started() { fail harvest.wrong_status() }
  error.check(now - longest_ice_minutes <= started <= now, "at has to be within the last week")

  var has_to_fit = false
  if not viewer.is_manager {
    :confirmed(booking) = harvest.stage else fail harvest.wrong_status()
    has_to_fit = started < booking.start
  }

  harvest.stage = :draining(started)
  state.harvests.put(id, harvest)
  if has_to_fit and not schedule.is_all_fresh(state, now) { fail no_room(state, id, harvest, now) }
  harvest
}

fn no_room(state: State, id: Str, harvest: Harvest, now: Minute) -> error.Error {
  match Schedule(state, now).obstacle_to(id, harvest.estimate) {
    some(:no_line) => error.conflict("No line takes one of those sizes.", code: "no_line")
    some(:plant_behind) => error.conflict(
      "Some loads are already projected to be late, and the manager has to deal with those first.",
      code: "plant_behind",
    )
    none => error.conflict("A load would wait too long on ice.", code: "too_long_on_ice")
  }
}
