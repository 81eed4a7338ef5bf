// Entering a line, and its special hours.
import json
import server/scenarios { anonymous }
import /src/main { with_server }
import ./support/answers { advice, expect_booked, first_deadline, is_all_fresh }
import ./support/calls { set_hours, set_line }
import ./support/dates { march, monday }
import ./support/forms { line_of, LineForm, pond_of }
import ./support/set_up { book, log_in, one_line, Team, with_plant }

with scenarios

test "the manager enters lines, each with sizes of its own" {
  with_server(() => {
    manager = log_in("manager")
    expect set_line(anonymous(), "large", line_of(20, 40)).status() == 401
    expect set_line(manager, "large", line_of(20, 40)).int_at("kg_per_hour.23") == 1_000
    expect set_line(manager, "small", line_of(40, 100)).status() == 409
    expect set_line(manager, "large", line_of(20, 39)).status() == 200
    expect set_line(manager, "small", line_of(40, 100)).status() == 200
  })
}

test "a line that makes no sense is refused" {
  with_server(() => {
    manager = log_in("manager")
    short_day = LineForm { ..line_of(20, 40), kg_per_hour: List.filled(23, 1_000) }
    for line in [line_of(40, 20), line_of(0, 20), line_of(20, 40, kg_per_hour: -1), short_day] {
      expect set_line(manager, "large", line).status() == 400
    }
  })
}

test "a line's name has at most 60 characters" {
  with_plant(monday("08:00"), one_line(), (Team { manager, .. }) => {
    expect set_line(manager, "a".repeat(61), line_of(41, 100)).status() == 400
    expect set_line(manager, "a".repeat(60), line_of(41, 100)).status() == 200
  })
}

test "special hours last until they're cleared, even if the line is edited" {
  with_server(() => {
    manager = log_in("manager")
    _ = set_line(manager, "large", line_of(20, 40))
    expect set_hours(manager, "large", march(1, "16:00"), [0, 500]).status() == 200
    expect set_hours(manager, "large", march(1, "16:00"), [none]).status() == 200
    _ = set_line(manager, "large", line_of(20, 50))
    expect manager.get("/lines").json_at("lines.0.special_hours")
      == `[{"from":"2027-03-01T17:00:00+07:00","kg_per_hour":500}]`

    for from in [march(1, "15:00"), march(1, "17:30"), "9999-01-01T00:00:00Z"] {
      expect set_hours(manager, "large", from, [0]).status() == 400
    }

    expect manager.delete("/lines/large").status() == 204
    expect set_hours(manager, "large", march(1, "17:00"), [0]).status() == 404
  })
}

test "a line's new limit or capacity applies at once to what's booked, and postpones nothing" {
  with_plant(monday("08:00"), one_line(max_ice_minutes: 480), (Team { manager, ann, .. }) => {
    a = book(ann, pond_of(4_000), monday("10:00"))
    for (kg_per_hour, max_ice_minutes, deadline, is_fresh) in [
      (1_000, 300, "15:00", true),
      (1_000, 299, "14:59", false),
      (0, 480, "18:00", false),
    ] {
      line = line_of(20, 40, kg_per_hour, max_ice_minutes)
      expect set_line(manager, "large", line).status() == 200
      reply = manager.get("/projection")
      finishes = if kg_per_hour == 0 { "null" } else { json.quote(monday("15:00")) }
      expect reply.json_at("queues.0.loads.0.finishes") == finishes
      expect reply.json_at("queues.0.loads.0.is_fresh") == "{is_fresh}"
      expect first_deadline(manager) == monday(deadline) and is_all_fresh(manager) == is_fresh
      expect if is_fresh { advice(manager).is_empty() } else { advice(manager) == [a] }
      expect_booked(ann.get(a), "10:00")
    }
  })
}
