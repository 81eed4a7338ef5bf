// A plain version of the whole service, written from README.md and NOTES.md, and steps to try on
// both. It keeps a list of harvests, and asks the minute-by-minute model whether their loads are
// fresh.
import ./line { KgPerHour, Line }
import ./model { Few, Several }
import ./plant { Load }

pub data Pond { weight: Several, is_mixed: Bool, travel: Few }

pub fn Pond.max_kg(self) -> Int { 1_001 + @weight * 300 }

pub fn Pond.travel_minutes(self) -> Int { @travel * 30 }

// Each size's count and percent.
pub fn Pond.sizes(self) -> List<(Int, Int)> {
  if @is_mixed { [(30, 67), (50, 33)] } else { [(30, 100)] }
}

pub type Action =
  | revise(pond: Pond, by_manager: Bool)
  | confirm(half_hours_ahead: Few)
  | postpone
  | cancel
  | start(by_manager: Bool, already_draining: Bool, half_hours_ago: Few)
  | weigh_in(haul: Haul, more_to_come: Bool)
  | forecast(haul: Haul?, half_hours_ahead: Few?)
  | reopen
  | correct_start(half_hours_ago: Several)
  | correct_load(number: Few, is_small: Bool, hundreds: Several)
  | settle(is_second: Bool, hundreds: Several, is_rejected: Bool)
  | set_hour(hours_ahead: Few, rate: Few)
  | move_medium(is_small: Bool)  // Size 35 goes to one line or the other.
  | wait(half_hours: Few)
  | restart

pub data Step { harvest: Few, action: Action }

pub data Haul { small: Several, medium: Few, large: Several }

// The count and kilograms of each load that's weighed in or forecast.
pub fn Haul.weights(self) -> List<(Int, Int)> {
  all: List<(Int, Int)> = [(50, @small * 200), (35, @medium * 400), (30, @large * 500)]
  all.filter(((_, kg)) => kg > 0)
}

// Whether it has to get 400, whatever the harvest is like.
pub fn Action.is_malformed(self) -> Bool {
  self is :forecast(none, none) or (self is :weigh_in(haul, true) and haul.weights().is_empty())
}

pub data PlainLoad {
  count: Int,
  arrived: Int,
  is_since_forecast: Bool = true,
  received: Int,
  processed: Int = 0,
  rejected: Int = 0,
}

fn PlainLoad.waiting(self) -> Int { @received - @processed - @rejected }

pub data PlainHarvest {
  pond: Pond,
  status: Text = "proposed",
  start: Int = 0,
  turn: Int = 0,  // A harvest that was confirmed later has a higher one.
  forced_start: Bool = false,
  arrived: Int = 0,
  loads: List<PlainLoad> = [],
  forecast: List<(Int, Int)> = [],
  given_due: Int? = none,
}

fn Pond.top_weights(self) -> List<(Int, Int)> {
  @sizes().map(((count, percent)) => (count, (@max_kg() * percent + 99) / 100))
}

pub fn PlainHarvest.start_draining(edit self, started: Int) {
  @status = "draining"
  @start = started
  @forecast = @pond.top_weights()
  @given_due = none
}

pub fn PlainHarvest.due(self) -> Int { @given_due else (@start + @pond.travel_minutes()) }

pub data PlainService { now: Int, lines: List<(Text, Line)>, harvests: List<PlainHarvest> }

// It has the `two_lines` of scenes/support/set_up.tests.
pub fn PlainService.new(ponds: [Pond], now: Int) -> PlainService {
  usual_day = List<KgPerHour>.filled(24, 1_000)
  large = Line { min_count: 20, max_count: 40, max_ice_minutes: 360, usual_day }
  PlainService {
    now,
    lines: [("large", large), ("small", Line { ..large, min_count: 41, max_count: 100 })],
    harvests: ponds.map(pond => PlainHarvest { pond }),
  }
}

fn PlainService.is_same_line(self, a: Int, b: Int) -> Bool {
  @lines.any(((_, line)) => line.min_count <= min(a, b) and max(a, b) <= line.max_count)
}

// The most that a pond could bring to the line that takes that size.
fn PlainService.kg_on_line(self, pond: Pond, size: Int) -> Int {
  pond.top_weights().sum(((count, kg)) => if @is_same_line(count, size) { kg } else { 0 })
}

// The count and kilograms of each size that's still to come. They're taken off one at a time.
pub fn PlainService.to_come(self, harvest: PlainHarvest) -> List<(Int, Int)> {
  var left = copy harvest.forecast
  for load in harvest.loads.filter(load => load.is_since_forecast) {
    for _ in 0..load.received {
      at = left.find_where(((count, kg)) => kg > 0 and count == load.count)
        else left.find_where(((count, kg)) => kg > 0 and @is_same_line(count, load.count))
        else break
      left[at].1 -= 1
    }
  }

  left.filter(((_, kg)) => kg > 0)
}

// The loads that are still to be processed, numbered from 0 across all the harvests.
pub fn PlainService.loads(self) -> List<Load> {
  var loads = List<Load>()
  for position, harvest in @harvests {
    iced = if harvest.status == "confirmed" { max(harvest.start, @now) } else { harvest.start }
    var weights = harvest.loads.map(load => (load.count, load.waiting(), load.arrived))
    if harvest.status == "confirmed" {
      for (count, kg) in harvest.pond.top_weights() {
        weights.push((count, kg, iced + harvest.pond.travel_minutes()))
      }
    } else if harvest.status == "draining" {
      for (count, kg) in @to_come(harvest) { weights.push((count, kg, max(harvest.due(), @now))) }
    }

    for (count_per_kg, kg, arrives) in weights {
      if kg == 0 { continue }
      loads.push(Load {
        harvest: position,
        number: u8(loads.size),
        count_per_kg,
        kg,
        iced,
        arrives,
      })
    }
  }

  loads
}

pub fn PlainService.is_fresh(self) -> Bool { model.late_loads(@lines, @loads(), @now).is_empty() }

pub fn PlainService.is_no_show(self, position: Int) -> Bool {
  @harvests[position].status == "confirmed" and @now - @harvests[position].start > 60
}

// The positions of the harvests to postpone, or none if a started load is late whatever is done.
pub fn PlainService.advice(self) -> List<Int>? {
  var booked = List.filled_by(@harvests.size, position => Int(position))
  booked.retain(position => @harvests[position].status == "confirmed")
  booked.sort_by(position => @harvests[position].turn)

  var kept = copy self, advised = List<Int>()
  for position in booked { kept.harvests[position].status = "postponed" }
  if not kept.is_fresh() { return none }

  for are_no_shows in [false, true] {
    for position in booked.filter(position => @is_no_show(position) == are_no_shows) {
      kept.harvests[position].status = "confirmed"
      if kept.is_fresh() { continue }
      kept.harvests[position].status = "postponed"
      advised.push(position)
    }
  }

  advised
}

// The kilograms received, processed, waiting and rejected.
pub fn PlainService.ledger(self) -> List<Int> {
  all = @harvests.flat_map(harvest => harvest.loads)
  [
    all.sum(load => load.received),
    all.sum(load => load.processed),
    all.sum(load => load.waiting()),
    all.sum(load => load.rejected),
  ]
}

// Returns the service after that step, or none if it has to be refused.
pub fn PlainService.after(self, step: Step) -> PlainService? {
  if step.action.is_malformed() { return none }
  var next = copy self, has_to_fit = false
  edit harvest = next.harvests[step.harvest]
  has_started = harvest.status is "draining" | "arrived"
  match step.action {
    :revise(pond, _) => {
      if harvest.status is not ("proposed" | "confirmed" | "postponed") { return none }
      takes_more_room = pond.travel != harvest.pond.travel
        or [30, 50].any(size => @kg_on_line(pond, size) > @kg_on_line(harvest.pond, size))
      has_to_fit = harvest.status == "confirmed" and takes_more_room
      harvest.pond = pond
    }
    :confirm(half_hours_ahead) => {
      if has_started or harvest.status == "canceled" { return none }
      harvest.status = "confirmed"
      harvest.start = @now + half_hours_ahead * 30
      harvest.turn = 1 + (@harvests.map(other => other.turn).max() else 0)
      has_to_fit = true
    }
    :postpone => {
      if harvest.status != "confirmed" { return none }
      harvest.status = "postponed"
    }
    :cancel => {
      if has_started { return none }
      harvest.status = "canceled"
    }
    :start(by_manager, already_draining, half_hours_ago) => {
      started = @now - half_hours_ago * 30
      if has_started { return none }
      if not by_manager and already_draining {
        if harvest.status is not ("confirmed" | "postponed") { return none }
        only_asking = Step { ..step, action: :start(false, false, half_hours_ago) }
        harvest.forced_start = @after(only_asking) is none
      } else if not by_manager {
        if harvest.status != "confirmed" { return none }
        has_to_fit = started < harvest.start or started > harvest.start + 60
      }

      harvest.start_draining(started)
    }
    :weigh_in(haul, more_to_come) => {
      for (count, received) in haul.weights() {
        harvest.loads.push(PlainLoad { count, arrived: @now, received })
      }

      if harvest.status != "draining" or harvest.loads.size > 50 { return none }
      if not more_to_come {
        harvest.status = "arrived"
        harvest.arrived = @now
      }
    }
    :forecast(haul, half_hours_ahead) => {
      if harvest.status != "draining" { return none }
      if half_hours_ahead is some(ahead) { harvest.given_due = @now + ahead * 30 }
      if haul is some(given) {
        harvest.forecast = given.weights()
        for edit load in harvest.loads { load.is_since_forecast = false }
      }
    }
    :reopen => {
      if harvest.status != "arrived" { return none }
      harvest.start_draining(harvest.start)
      for edit load in harvest.loads { load.is_since_forecast = true }
    }
    :correct_start(half_hours_ago) => {
      harvest.start = @now - half_hours_ago * 30
      if not has_started
          or harvest.loads.any(load => load.arrived < harvest.start)
          or (harvest.status == "arrived" and harvest.arrived < harvest.start) {
        return none
      }
    }
    :correct_load(number, is_small, hundreds) => {
      if number > harvest.loads.size or (harvest.loads.is_empty() and harvest.status != "arrived") {
        return none
      }

      if number == harvest.loads.size {
        harvest.loads.push(copy harvest.loads.last()
          else PlainLoad { count: 0, arrived: harvest.arrived, received: 0 })
      }

      edit load = harvest.loads[number]
      load = PlainLoad {
        ..load,
        count: if is_small { 50 } else { 30 },
        received: hundreds * 100,
        processed: 0,
        rejected: 0,
      }
    }
    :settle(is_second, hundreds, is_rejected) => {
      (number, kg) = (Int(is_second), (hundreds + 1) * 100)
      if number >= harvest.loads.size or kg > harvest.loads[number].waiting() { return none }
      edit load = harvest.loads[number]
      if is_rejected { load.rejected += kg } else { load.processed += kg }
    }
    :set_hour(hours_ahead, rate) =>
      next.lines[0].1.special_hours[@now / 60 + hours_ahead] = rate * 500
    :move_medium(is_small) => {
      next.lines[0].1.max_count = if is_small { 34 } else { 40 }
      next.lines[1].1.min_count = if is_small { 35 } else { 41 }
    }
    :wait(half_hours) => next.now += half_hours * 30
    :restart => {}
  }

  if has_to_fit and not next.is_fresh() { return none }

  // An overdue harvest may turn out to have started at its booked time.
  if has_to_fit and step.action is :revise(_, _) {
    var as_booked = copy next
    as_booked.harvests[step.harvest].start_draining(next.harvests[step.harvest].start)
    if not as_booked.is_fresh() { return none }
  }

  next
}
