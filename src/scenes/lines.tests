// Entering a line, and its special hours.
import server/scenarios { anonymous }
import /src/main { with_server }
import ./support/calls { set_hours, set_line }
import ./support/dates { march }
import ./support/forms { line_of, LineForm }
import ./support/set_up { log_in }

with scenarios

test "the manager enters lines, each with sizes of its own" {
  with_server(() => {
    manager = log_in("manager")
    expect set_line(anonymous(), "large", line_of(20, 40)).status() == 401
    expect set_line(manager, "large", line_of(20, 40)).int_at("kg_per_hour.23") == 1_000
    expect set_line(manager, "small", line_of(40, 100)).status() == 409
    expect set_line(manager, "large", line_of(20, 39)).status() == 200
    expect set_line(manager, "small", line_of(40, 100)).status() == 200
  })
}

test "a line that makes no sense is refused" {
  with_server(() => {
    manager = log_in("manager")
    short_day = LineForm { ..line_of(20, 40), kg_per_hour: List.filled(23, 1_000) }
    for line in [line_of(40, 20), line_of(0, 20), line_of(20, 40, kg_per_hour: -1), short_day] {
      expect set_line(manager, "large", line).status() == 400
    }
  })
}

test "special hours last until they're cleared, even if the line is edited" {
  with_server(() => {
    manager = log_in("manager")
    _ = set_line(manager, "large", line_of(20, 40))
    expect set_hours(manager, "large", march(1, "16:00"), [0, 500]).status() == 200
    expect set_hours(manager, "large", march(1, "16:00"), [none]).status() == 200
    _ = set_line(manager, "large", line_of(20, 50))
    expect manager.get("/lines").json_at("lines.0.special_hours")
      == `[{"from":"2027-03-01T17:00:00+07:00","kg_per_hour":500}]`

    for from in [march(1, "15:00"), march(1, "17:30"), "9999-01-01T00:00:00Z"] {
      expect set_hours(manager, "large", from, [0]).status() == 400
    }

    expect manager.delete("/lines/large").status() == 204
    expect set_hours(manager, "large", march(1, "17:00"), [0]).status() == 404
  })
}
