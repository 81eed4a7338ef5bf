// A slow, plain model of the plant, and small generated plants to compare with it. The model works
// minute by minute, and calls none of the code that it checks.
import ./line { KgPerHour, Line }
import ./plant { Load }

// A sketch's numbers are few and round, so that loads often tie, or finish exactly on time.
pub type Few = Int where 0 <= it <= 3
pub type Several = Int where 0 <= it <= 11

pub data LineSketch { shifts: [Few; 3], limit: Several, special_hour: Several, special_rate: Few }
pub data LoadSketch { harvest: Few, is_large: Bool, weight: Several, iced: Several, travel: Few }
pub data Sketch { now: Several, large: LineSketch, small: LineSketch?, loads: List<LoadSketch> }

// 1970-01-02 at 00:00, in Vietnam.
const midnight = 17 * 60

pub fn Sketch.minute(self) -> Int { midnight + @now * 10 }

fn LineSketch.line(self, count: Few) -> Line {
  Line {
    min_count: count + 1,
    max_count: count + 1,
    max_ice_minutes: 120 + @limit * 30,
    usual_day: List<KgPerHour>.filled_by(24, hour => 600 * @shifts[hour % 3]),
    special_hours: Map.of_pairs([(midnight / 60 + @special_hour, KgPerHour(600 * @special_rate))]),
  }
}

pub fn Sketch.lines(self) -> List<(Text, Line)> {
  var lines: List<(Text, Line)> = [("large", @large.line(0))]
  if @small is some(small) { lines.push(("small", small.line(1))) }
  lines
}

pub fn Sketch.all_loads(self) -> List<Load> {
  List.filled_by(min(@loads.size, 12), number => {
    load = @loads[number]
    Load {
      harvest: load.harvest,
      number: u8(number),
      count_per_kg: if load.is_large { 1 } else { 2 },
      kg: 1 + load.weight * 100 - load.weight.sign(),
      iced: midnight + load.iced * 30,
      arrives: midnight + (load.iced + load.travel) * 30,
    }
  })
}

// When each load is finished, by its number. One that never is has no entry.
pub fn finishes(lines: [(Text, Line)], loads: [Load], now: Int) -> Map<Int, Int> {
  var finished = Map<Int, Int>()
  for (_, line) in lines {
    var left = loads.filter(load => line.min_count <= load.count_per_kg <= line.max_count)
    left.sort_by(load => (load.arrives, load.iced, load.number))
    var sixtieths_done = 0, minute = now

    // A line with no usual shift has nothing more to give after its special hour.
    last_minute = if line.usual_day.sum() == 0 { midnight + 12 * 60 } else { Int.max_value() }
    while not left.is_empty() and minute < last_minute {
      var spare: Int =
        line.special_hours.get(minute / 60) else line.usual_day[(minute / 60 + 7) % 24]
      while left.first() is some(next) and next.arrives <= minute and spare > 0 {
        step = min(spare, next.kg * 60 - sixtieths_done)
        spare -= step
        sixtieths_done += step
        if sixtieths_done == next.kg * 60 {
          finished[next.number] = minute + 1
          sixtieths_done = 0
          _ = left.remove(0)
        }
      }

      minute += 1
    }
  }

  finished
}

// The numbers of the loads that wait too long on ice.
pub fn late_loads(lines: [(Text, Line)], loads: [Load], now: Int) -> List<Int> {
  finished = finishes(lines, loads, now)
  late = loads.filter(load => not lines.any(((_, line)) => {
    line.min_count <= load.count_per_kg <= line.max_count
      and finished.get(load.number) is some(finish)
      and finish - load.iced <= line.max_ice_minutes
  }))

  late.map(load => Int(load.number))
}
