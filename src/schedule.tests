// The advice on generated plants, where some harvests are about to be no-shows and some already
// are.
import ./draining { Draining }
import ./estimate { Share }
import ./harvest { Booking, Stage }
import ./model { Few, Several }
import ./plain_service { PlainHarvest, PlainService, Pond }

// 1970-01-11 at 07:00, in Vietnam.
const now = 10 * 24 * 60

const minutes_overdue = [0, 61, 60, 2_880, -60, 120, 59, 62, -30, 30, 90, -240]

data Booked { pond: Pond, overdue: Several, turn: Few, stage: Few }

fn plant_with(bookings: [Booked]) -> PlainService {
  harvests = bookings.map(booked => {
    start = now - minutes_overdue[booked.overdue]
    var harvest = PlainHarvest { pond: booked.pond, status: "confirmed", start, turn: booked.turn }
    if booked.stage == 3 and start <= now { harvest.start_draining(start) }
    harvest
  })

  PlainService { ..PlainService([], now), harvests }
}

fn stored(harvest: PlainHarvest) -> Harvest {
  estimate = Estimate {
    pond: "A",
    min_kg: 1,
    max_kg: harvest.pond.max_kg(),
    sizes: harvest.pond.sizes().map(((count_per_kg, percent)) => Share { count_per_kg, percent }),
    travel_minutes: harvest.pond.travel_minutes(),
  }

  stage: Stage = if harvest.status == "draining" {
    :draining(Draining { started: harvest.start })
  } else {
    :confirmed(Booking { start: harvest.start, turn: harvest.turn })
  }

  Harvest { buyer_id: "ann", estimate, stage }
}

// The real advice, by positions in `plain`, if only the harvests that are wanted were stored.
fn advice_for(plain: PlainService, is_wanted: fn(Int) -> Bool) -> List<Int> {
  var state = State {}
  for (name, line) in plain.lines { state.lines.put(name, line) }
  for position, harvest in plain.harvests {
    if is_wanted(position) { state.harvests.put("{position}", stored(harvest)) }
  }

  planned = Schedule(state, plain.now)
  planned.to_postpone().map(at => planned.harvests[at].0.to_int() else panic("an id is a position"))
}

test "no-shows make no difference to the advice about other harvests" (bookings: [Booked; 6]) {
  plain = plant_with(bookings)
  expect advice_for(plain, _ => true).filter(position => not plain.is_no_show(position))
    == advice_for(plain, position => not plain.is_no_show(position))
}

test "harvests keep their times as they were confirmed, with no-shows last" (
  bookings: [Booked; 6],
) {
  plain = plant_with(bookings)

  // The test above and postponing.tests cover started loads that are late whatever is done.
  if plain.advice() is some(expected) { expect advice_for(plain, _ => true) == expected }
}
