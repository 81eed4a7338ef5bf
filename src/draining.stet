// A pond that's being drained: what has been weighed so far, and what's still to come.
import error
import server/store
import ./estimate { Estimate }
import ./forecast { Remainder, Weight }
import ./freshness { Lot }
import ./harvest { WeighedLoad }
import ./line { Line, SizeRange }
import ./plant { Load }
import ./plant_time { Minute }

// Until the manager gives a `forecast` or a `due`, those follow from the estimate.
pub data Draining {
  started: Minute,
  loads: List<WeighedLoad> = [],
  forecast: List<Weight>? = none,
  weighed_before: Size = 0,  // how many of the loads came before the forecast was made
  due: Minute? = none,
} where weighed_before <= loads.size

pub Draining is store.Row {
  version = 2

  // Only the start was stored when a pond came in one truck.
  fn upgrade(take started: Minute) -> Draining { Draining { started } }
}

// How long ago a start can be, when it's recorded or corrected.
const oldest_start_minutes = 7 * 24 * 60

pub fn check_start_is_recent(started: Minute, now: Minute) {
  error.check(now - oldest_start_minutes <= started <= now, "at has to be within the last week")
}

pub fn Draining.next_due(self, estimate: Estimate) -> Minute {
  @due else (@started + estimate.travel_minutes)
}

pub spec fn Draining.due_minute(self, estimate: Estimate) -> Int {
  @due else (@started + estimate.travel_minutes)
}

pub fn Draining.to_come(self, estimate: Estimate, ranges: [SizeRange]) -> List<Remainder> {
  claim result == @left(estimate, ranges)

  forecast.to_come(@forecast else estimate.top_weights(), @loads[@weighed_before..], ranges)
}

pub spec fn Draining.left(self, estimate: Estimate, ranges: [SizeRange]) -> [Remainder] {
  forecast.left_after(@forecast else estimate.top_weights(), @loads[@weighed_before..], ranges)
}

// A truck that's overdue could come at any moment.
pub spec fn Draining.lots_to_come(
  self,
  estimate: Estimate,
  ranges: [SizeRange],
  now: Int,
) -> [Lot] {
  lots_for(@left(estimate, ranges), @started, max(@due_minute(estimate), now))
}

// Every kilogram of the forecast that hasn't been weighed is planned for, on its own line, and
// none that has been weighed is still expected too.
pub proof fn Draining.keeps_what_is_unweighed(
  self,
  estimate: Estimate,
  ranges: [SizeRange],
  line: Line,
  now: Int,
) {
  spec sizes = line.size_range()

  require forecast.stands_apart(sizes, ranges)

  spec planned_kg = freshness.kg_for(line, @lots_to_come(estimate, ranges, now))
  spec forecast_kg = forecast.weight_in(@forecast else estimate.top_weights(), sizes)
  claim planned_kg == forecast.kg_in(@left(estimate, ranges), sizes)
  claim planned_kg == max(forecast_kg - forecast.received_in(@loads[@weighed_before..], sizes), 0)

  forecast.each_line_keeps_its_own(
    @forecast else estimate.top_weights(),
    @loads[@weighed_before..],
    ranges,
    sizes,
  )
}

// Until there's a truck or a forecast, it's planned just as its estimate was.
pub proof fn starts_as_estimated(
  started: Minute,
  estimate: Estimate,
  ranges: [SizeRange],
  now: Int,
) {
  require Int.min_value() <= started <= Int.max_value()
  claim Draining { started }.lots_to_come(estimate, ranges, now) == estimate.lots(started, now)
}

pub spec fn lots_for(left: [Remainder], iced: Int, arrives: Int) -> [Lot] {
  left
    .filter(each => each.kg > 0)
    .map(each => Lot { count_per_kg: each.count_per_kg, kg: each.kg, iced, arrives })
}

pub fn Draining.loads_to_come(
  self,
  estimate: Estimate,
  harvest: Size,
  ranges: [SizeRange],
  now: Minute,
) -> List<Load> {
  claim plant.lots_of(result) == @lots_to_come(estimate, ranges, now)
  claim every load in result { load.harvest == harvest }

  (left, arrives) = (@to_come(estimate, ranges), max(@next_due(estimate), now))
  var loads = List<Load>()
  for number, Remainder { count_per_kg, kg } in left {
    if kg > 0 {
      loads.push(Load { harvest, number: u8(number), count_per_kg, kg, iced: @started, arrives })
    }
  }

  loads
}
