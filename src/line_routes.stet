// The routes by which the manager describes the plant.
import error
import json { Json }
import server/http { Request, Response, Staff }
import server/verbs { Verbs }
import ./line { CountPerKg, IceMinutes, Line, UsualDay }
import ./state { database }

pub fn add_routes(edit router: http.Router<Text>) { router.write("PUT /lines/:name", set_line) }

data LineForm is Json {
  min_count: CountPerKg,
  max_count: CountPerKg,
  max_ice_minutes: IceMinutes,
  kg_per_hour: UsualDay,
} where min_count <= max_count, "min_count can't be more than max_count"

data LineView is Json {
  name: Text,
  min_count: Int,
  max_count: Int,
  max_ice_minutes: Int,
  kg_per_hour: UsualDay,
}

fn view_of(name: Str, line: Line) -> LineView {
  LineView {
    name,
    min_count: line.min_count,
    max_count: line.max_count,
    max_ice_minutes: line.max_ice_minutes,
    kg_per_hour: line.usual_day,
  }
}

fn set_line(manager: Staff<Text>, request: Request, name: Str, form: LineForm) -> Response {
  error.check(name.char_count() <= 60, "a line's name can have at most 60 characters")
  database.write(request, manager, (state, _) => {
    line = Line {
      min_count: form.min_count,
      max_count: form.max_count,
      max_ice_minutes: form.max_ice_minutes,
      usual_day: form.kg_per_hour,
    }

    state.lines.put(name, line)
    http.json_of(200, view_of(name, line))
  })
}
