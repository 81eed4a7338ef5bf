import ./line { KgPerHour, Line }
import ./model { Few, Sketch }

fn without(loads: [Load], harvests: [Size]) -> List<Load> {
  loads.filter(load => not harvests.has(load.harvest))
}

fn in_order(unstarted: [Few]) -> List<Size> {
  Set.of(unstarted.map(harvest => Size(harvest))).keys()
}

test "following the advice leaves late only what nothing could save" (
  sketch: Sketch,
  unstarted: List<Few>,
) {
  (lines, loads, now) = (sketch.lines(), sketch.all_loads(), sketch.minute())
  movable = in_order(unstarted)
  kept = without(loads, choose(Plant(lines, now), loads, movable))
  started = without(loads, movable)
  late = model.late_loads(lines, kept, now)
  expect late == model.late_loads(lines, started, now)

  (finishes, earliest) = (model.finishes(lines, kept, now), model.finishes(lines, started, now))
  for number in late { expect finishes.get(number) == earliest.get(number) }
}

test "a harvest is postponed only if it doesn't fit with those booked before it" (
  sketch: Sketch,
  unstarted: List<Few>,
) {
  (lines, now) = (sketch.lines(), sketch.minute())
  movable = in_order(unstarted)

  // The test above and the examples below cover started loads that are late whatever is done.
  hopeless = model.late_loads(lines, without(sketch.all_loads(), movable), now)
  loads = sketch.all_loads().filter(load => not hopeless.has(load.number))

  var expected = List<Size>()
  for i, harvest in movable {
    so_far = without(without(loads, expected), movable[i + 1..])
    if not model.late_loads(lines, so_far, now).is_empty() { expected.push(harvest) }
  }

  expect choose(Plant(lines, now), loads, movable) == expected
}

fn load_of(harvest: Size, kg: Int, arrives: Minute) -> Load {
  Load { harvest, number: 0, count_per_kg: 30, kg, iced: arrives, arrives }
}

test "a load that's late anyway is not delayed, and doesn't postpone what comes well after it" {
  usual_day = List<KgPerHour>.filled(24, 1_000)
  line = Line { min_count: 20, max_count: 40, max_ice_minutes: 120, usual_day }
  too_heavy = load_of(0, 3_000, 60)
  (well_ahead, just_ahead) = (load_of(1, 500, 0), load_of(2, 501, 30))
  (just_behind, well_behind) = (load_of(3, 100, 120), load_of(4, 100, 180))
  loads = [too_heavy, well_ahead, just_ahead, just_behind, well_behind]
  expect choose(Plant([("large", line)], 0), loads, [1, 2, 3, 4]) == [2, 3]
}
