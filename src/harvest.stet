// One harvest of one pond, and the stages that it goes through.
import json { Json }
import ./estimate { Estimate }
import ./plant { Load }
import ./plant_time { Minute }

pub data Booking { start: Minute, made: Moment }

pub type Stage = proposed | confirmed(Booking)

// A stage without its details, as callers see it.
pub type Status = proposed | confirmed
pub Status is Json

pub data Harvest { buyer_id: Text, estimate: Estimate, stage: Stage = :proposed }

pub fn Harvest.status(self) -> Status {
  match @stage {
    :proposed => :proposed
    :confirmed(_) => :confirmed
  }
}

// When draining is booked to start.
pub fn Harvest.start(self) -> Minute? {
  match @stage {
    :proposed => none
    :confirmed(booking) => booking.start
  }
}

// Whether the plant has to plan for any of its shrimp.
pub fn Harvest.is_open(self) -> Bool {
  match @stage {
    :proposed => false
    :confirmed(_) => true
  }
}

// What the plant has to plan for. `position` is only a label for the loads.
pub fn Harvest.loads(self, position: Size, now: Minute) -> List<Load> {
  claim result.is_empty() == not @is_open()

  match @stage {
    :proposed => []

    // One that's overdue could start at any moment.
    :confirmed(booking) => @estimate.loads(position, max(booking.start, now), now)
  }
}
