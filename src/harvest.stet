// One harvest of one pond, and the stages that it goes through.
import error
import json { Json }
import server/store
import ./draining { Draining }
import ./estimate { Estimate }
import ./freshness { Lot }
import ./line { CountPerKg, SizeRange }
import ./plant { Load }
import ./plant_time { Minute }
import ./tally { Tally }

// Of two bookings, the one that was confirmed later has the higher `turn`.
pub data Booking { start: Minute, turn: Int }

pub Booking is store.Row {
  version = 2
  fn upgrade(take old: BookingV1) -> Booking {
    Booking { start: old.start, turn: old.made.micros() }
  }
}

// These were stored when bookings were ordered by the clock.
data BookingV1 { start: Minute, made: Moment }
pub BookingV1 is store.Row

// How long after its booked time a harvest is still on time.
const grace_minutes = 60

// A harvest that hasn't started by then is a no-show.
pub fn Booking.is_missed_by(self, minute: Minute) -> Bool { minute > @start + grace_minutes }

pub fn Booking.covers(self, started: Minute) -> Bool {
  @start <= started and not @is_missed_by(started)
}

pub data WeighedLoad { count_per_kg: CountPerKg, arrived: Minute, tally: Tally }

// The most that one harvest can have, from all of its trucks and corrections.
pub const max_loads = 50

// The harvest was closed `at` that minute, and these are all of its loads.
pub data Arrival { started: Minute, at: Minute, loads: List<WeighedLoad> }

pub Arrival is store.Row {
  version = 2
  fn upgrade(take old: ArrivalV1) -> Arrival {
    loads = old.loads.map(load => {
      WeighedLoad { count_per_kg: load.count_per_kg, arrived: old.at, tally: load.tally }
    })

    Arrival { started: old.started, at: old.at, loads }
  }
}

// These were stored when all of a harvest's loads came at once.
data ArrivalV1 { started: Minute, at: Minute, loads: List<WeighedLoadV1> }
data WeighedLoadV1 { count_per_kg: CountPerKg, tally: Tally }
pub ArrivalV1 is store.Row

pub type Stage =
  | proposed
  | confirmed(Booking)
  | postponed  // It has given up its time, and needs a new one.
  | canceled
  | draining(Draining)  // This lasts until the manager closes the harvest.
  | arrived(Arrival)

// A stage without its details, as callers see it.
pub type Status = proposed | confirmed | postponed | canceled | draining | arrived
pub Status is Json

pub data Harvest {
  buyer_id: Text,
  estimate: Estimate,
  stage: Stage = :proposed,
  forced_start: Bool = false,  // Its start was recorded only because it was already draining.
}

pub fn Harvest.status(self) -> Status {
  match @stage {
    :proposed => :proposed
    :confirmed(_) => :confirmed
    :postponed => :postponed
    :canceled => :canceled
    :draining(_) => :draining
    :arrived(_) => :arrived
  }
}

// When draining started, or is booked to.
pub fn Harvest.start(self) -> Minute? {
  match @stage {
    :proposed | :postponed | :canceled => none
    :confirmed(booking) => booking.start
    :draining(draining) => draining.started
    :arrived(arrival) => arrival.started
  }
}

pub fn Harvest.has_started(self) -> Bool { @stage is :draining(_) | :arrived(_) }

pub fn Harvest.can_be_booked_or_revised(self) -> Bool {
  @stage is :proposed | :confirmed(_) | :postponed
}

// Whether the plant has to plan for any of its shrimp.
pub fn Harvest.is_open(self) -> Bool {
  match @stage {
    :proposed | :postponed | :canceled => false
    :confirmed(_) | :draining(_) => true
    :arrived(arrival) => arrival.loads.any(load => load.tally.waiting_kg > 0)
  }
}

// What the plant has to plan for: the top of each range, until there are actual weights. `ranges`
// has each line's sizes.
pub spec fn Harvest.lots(self, ranges: [SizeRange], now: Int) -> [Lot] {
  claim every lot in result { lot.kg > 0 }

  match @stage {
    :proposed | :postponed | :canceled => []
    :confirmed(booking) => @estimate.lots(max(booking.start, now), now)
    :draining(draining) =>
      waiting_lots(draining.loads, draining.started) + draining.lots_to_come(@estimate, ranges, now)
    :arrived(arrival) => waiting_lots(arrival.loads, arrival.started)
  }
}

pub spec fn waiting_lots(loads: [WeighedLoad], iced: Int) -> [Lot] {
  loads.filter(load => load.tally.waiting_kg > 0).map(load => {
    Lot { count_per_kg: load.count_per_kg, kg: load.tally.waiting_kg, iced, arrives: load.arrived }
  })
}

// `position` is only a label for the loads.
pub fn Harvest.planned_loads(self, position: Size, ranges: [SizeRange], now: Minute) -> List<Load> {
  claim plant.lots_of(result) == @lots(ranges, now)
  claim every load in result { load.harvest == position }

  // A draining harvest stays open even with nothing waiting or to come.
  claim @stage is :draining(_) or result.is_empty() == not @is_open()

  match @stage {
    :proposed | :postponed | :canceled => []

    // One that's overdue could start at any moment.
    :confirmed(booking) => @estimate.loads(position, max(booking.start, now), now)

    // Loads that tie in a queue keep this order.
    :draining(draining) => waiting_loads(draining.loads, position, draining.started)
      + draining.loads_to_come(@estimate, position, ranges, now)
    :arrived(arrival) => waiting_loads(arrival.loads, position, arrival.started)
  }
}

fn waiting_loads(loads: [WeighedLoad], harvest: Size, iced: Minute) -> List<Load> {
  claim result.sum(load => Int(load.kg)) == loads.sum(load => Int(load.tally.waiting_kg))
  claim plant.lots_of(result) == waiting_lots(loads, iced)
  claim every load in result { load.harvest == harvest }

  var waiting = List<Load>()
  for number, load in loads {
    kg = load.tally.waiting_kg
    if kg == 0 { continue }
    waiting.push(Load {
      harvest,
      number: u8(number),
      is_weighed: true,
      count_per_kg: load.count_per_kg,
      kg,
      iced,
      arrives: load.arrived,
    })
  }

  waiting
}

// The loads that have been weighed in so far.
pub spec fn Harvest.weighed(self) -> [WeighedLoad] {
  match @stage {
    :proposed | :confirmed(_) | :postponed | :canceled => []
    :draining(draining) => draining.loads
    :arrived(arrival) => arrival.loads
  }
}

pub fn Harvest.weighed_loads(self) -> [WeighedLoad] {
  claim result == @weighed()

  match @stage {
    :draining(draining) => draining.loads
    :arrived(arrival) => arrival.loads
    else => []
  }
}

pub spec fn Harvest.received_kg(self) -> Int { @weighed().sum(load => load.tally.received_kg) }

pub spec fn Harvest.processed_kg(self) -> Int { @weighed().sum(load => load.tally.processed_kg) }

pub spec fn Harvest.rejected_kg(self) -> Int { @weighed().sum(load => load.tally.rejected_kg) }

pub fn Harvest.total(self) -> Tally {
  claim result.received_kg == @received_kg()
    and result.processed_kg == @processed_kg()
    and result.rejected_kg == @rejected_kg()

  var total = Tally.all_waiting(0)
  for load in @weighed_loads() { total.add(load.tally) }
  total
}

pub fn Harvest.wrong_status(self) -> error.Error {
  error.conflict("That can't be done to a harvest that's {@status()}.", code: "wrong_status")
}
