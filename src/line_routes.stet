// The routes by which the manager describes the plant.
import error
import json { Json }
import server/http { Request, Response, SignedIn, Staff }
import server/verbs { Verbs }
import ./line { CountPerKg, IceMinutes, KgPerHour, Line, UsualDay }
import ./plant_time
import ./state { database }

pub fn add_routes(edit router: http.Router<Text>) {
  router.read("GET /lines", list_lines)
  router.write("PUT /lines/:name", set_line)
  router.write("PUT /lines/:name/hours", set_hours)
  router.write("DELETE /lines/:name", remove_line)
}

data LineForm is Json {
  min_count: CountPerKg,
  max_count: CountPerKg,
  max_ice_minutes: IceMinutes,
  kg_per_hour: UsualDay,
} where min_count <= max_count, "min_count can't be more than max_count"

data HourView is Json { from: Text, kg_per_hour: Int }

data LineView is Json {
  name: Text,
  min_count: Int,
  max_count: Int,
  max_ice_minutes: Int,
  kg_per_hour: UsualDay,
  special_hours: List<HourView>,
}

fn view_of(name: Str, line: Line) -> LineView {
  special_hours = line.special_hours.keys().sorted().map(hour => {
    HourView { from: plant_time.format(hour * 60), kg_per_hour: line.capacity_in(hour) }
  })

  LineView {
    name,
    min_count: line.min_count,
    max_count: line.max_count,
    max_ice_minutes: line.max_ice_minutes,
    kg_per_hour: line.usual_day,
    special_hours,
  }
}

data LineList is Json { lines: List<LineView> }

fn list_lines(_: SignedIn<Text>, request: Request) -> LineList {
  database.read(request, state => {
    LineList { lines: state.lines.all().to_list().map(((name, line)) => view_of(name, line)) }
  })
}

fn set_line(manager: Staff<Text>, request: Request, name: Str, form: LineForm) -> Response {
  error.check(name.char_count() <= 60, "a line's name can have at most 60 characters")
  database.write(request, manager, (state, _) => {
    line = Line {
      min_count: form.min_count,
      max_count: form.max_count,
      max_ice_minutes: form.max_ice_minutes,
      usual_day: form.kg_per_hour,
      special_hours: state.lines.get(name)?.special_hours else Map(),
    }

    state.lines.put(name, line)
    http.json_of(200, view_of(name, line))
  })
}

// The capacity for each of a run of hours. A null puts that hour back to the usual day's.
data HoursForm is Json { from: Moment, kg_per_hour: List<KgPerHour?> }

fn set_hours(manager: Staff<Text>, request: Request, name: Str, form: HoursForm) -> Response {
  error.check(form.from == form.from.round_down(1h), "from has to be on the hour")
  database.write(request, manager, (state, tx) => {
    var line = error.found(state.lines.get(name))
    this_hour = plant_time.hour_of(plant_time.minute_of(tx.now))
    first = plant_time.hour_of(plant_time.minute_of(form.from))
    end = first + form.kg_per_hour.size
    error.check(
      this_hour <= first and end <= this_hour + plant_time.planning_days * 24,
      "the hours have to be between this one and {plant_time.planning_days} days from now",
    )

    line.set_hours(first, form.kg_per_hour, this_hour)
    state.lines.put(name, line)
    http.json_of(200, view_of(name, line))
  })
}

fn remove_line(manager: Staff<Text>, request: Request, name: Str) -> Response {
  database.write(request, manager, (state, _) => {
    if not state.lines.has(name) { fail error.not_found() }
    state.lines.remove(name)
    http.empty(204)
  })
}
