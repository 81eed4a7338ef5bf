// One harvest of one pond, and the stages that it goes through.
import error
import json { Json }
import ./estimate { Estimate }
import ./plant { Load }
import ./plant_time { Minute }

pub data Booking { start: Minute, made: Moment }

pub type Stage =
  | proposed
  | confirmed(Booking)
  | postponed  // It has given up its time, and needs a new one.
  | canceled
  | draining(started: Minute)  // This lasts until the truck is at the dock.

// A stage without its details, as callers see it.
pub type Status = proposed | confirmed | postponed | canceled | draining
pub Status is Json

pub data Harvest { buyer_id: Text, estimate: Estimate, stage: Stage = :proposed }

pub fn Harvest.status(self) -> Status {
  match @stage {
    :proposed => :proposed
    :confirmed(_) => :confirmed
    :postponed => :postponed
    :canceled => :canceled
    :draining(_) => :draining
  }
}

// When draining started, or is booked to.
pub fn Harvest.start(self) -> Minute? {
  match @stage {
    :proposed | :postponed | :canceled => none
    :confirmed(booking) => booking.start
    :draining(started) => started
  }
}

pub fn Harvest.has_started(self) -> Bool { @stage is :draining(_) }

// Whether the plant has to plan for any of its shrimp.
pub fn Harvest.is_open(self) -> Bool {
  match @stage {
    :proposed | :postponed | :canceled => false
    :confirmed(_) | :draining(_) => true
  }
}

// What the plant has to plan for. `position` is only a label for the loads.
pub fn Harvest.loads(self, position: Size, now: Minute) -> List<Load> {
  claim result.is_empty() == not @is_open()

  match @stage {
    :proposed | :postponed | :canceled => []

    // One that's overdue could start at any moment.
    :confirmed(booking) => @estimate.loads(position, max(booking.start, now), now)
    :draining(started) => @estimate.loads(position, started, now)
  }
}

pub fn Harvest.wrong_status(self) -> error.Error {
  error.conflict("That can't be done to a harvest that's {@status()}.", code: "wrong_status")
}
