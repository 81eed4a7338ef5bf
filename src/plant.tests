import ./line { KgPerHour }
import ./model { Few, Sketch }

test "the projection agrees with a minute-by-minute model" (sketch: Sketch) {
  (lines, loads, now) = (sketch.lines(), sketch.all_loads(), sketch.minute())
  plant = Plant(lines, now)
  finishes = model.finishes(lines, loads, now)
  late = model.late_loads(lines, loads, now)
  expect plant.keeps_fresh(loads) == late.is_empty()

  projected_loads = plant.stations.flat_map(station => station.project(loads, now))
  expect projected_loads.size == loads.count(load => plant.takes(load.count_per_kg))
  for projected in projected_loads {
    expect projected.finishes == finishes.get(projected.load.number)
    expect projected.is_fresh() == not late.has(projected.load.number)
  }
}

test "loads that are accepted stay fresh at any lower weight" (
  sketch: Sketch,
  quarters: [Few; 12],
) {
  (lines, now) = (sketch.lines(), sketch.minute())
  plant = Plant(lines, now)
  var accepted = List<Load>()
  for load in sketch.all_loads() {
    if plant.keeps_fresh(accepted + [load]) { accepted.push(load) }
  }

  actual = accepted.map(load => {
    Load { ..load, kg: load.kg - load.kg * quarters[load.number] / 4 }
  })

  expect model.late_loads(lines, actual, now).is_empty()
}

fn plant_at(now: Minute) -> Plant {
  usual_day = List<KgPerHour>.filled(24, 1_000)
  line = Line { min_count: 20, max_count: 40, max_ice_minutes: 180, usual_day }
  Plant([("large", line)], now)
}

fn load_of(kg: Kg, iced: Minute) -> Load {
  Load { harvest: 0, number: 0, count_per_kg: 30, kg, iced, arrives: iced + 60 }
}

test "a load may finish on the last minute of its limit, but not a kilogram later" {
  expect plant_at(0).keeps_fresh([load_of(2_000, 0)])
  expect not plant_at(0).keeps_fresh([load_of(2_001, 0)])
}

test "a waiting load can't use capacity that has gone by" {
  expect plant_at(150).keeps_fresh([load_of(500, 0)])
  expect not plant_at(151).keeps_fresh([load_of(500, 0)])
  expect not plant_at(10_000).keeps_fresh([load_of(1, 0)])
}

test "a load is late if no line takes it, or it comes after the known capacity ends" {
  expect not plant_at(0).keeps_fresh([Load { ..load_of(1, 0), count_per_kg: 41 }])
  expect not plant_at(0).keeps_fresh([load_of(1, 365 * 24 * 60)])
  expect Plant([], 0).keeps_fresh([])
}
