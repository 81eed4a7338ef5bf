// A scene runs the real server on a simulated network, disk and clock. Those here call every route,
// and scenes/ has the rest, by subject.
import server/access_test { Customer }
import server/request_search
import server/scenarios
import ./estimate { Estimate }
import ./scenes/support/calls {
  ask_to_start, confirm, correct_load, correct_start, forecast, reopen, revise, set_hours, set_line,
  settle, weigh_in,
}
import ./scenes/support/dates { march }
import ./scenes/support/forms { line_of, pond_of }
import ./scenes/support/set_up { add_buyer, book, log_in, propose }

with scenarios

pub fn with_server(scene: fn()) {
  settings = ["MANAGER_NAME=manager", "MANAGER_PASSWORD=manager password"]
  scenarios.run(main, settings: settings, scene)
}

// Creates one customer, which here is a single buyer. The tests below find each route by
// themselves.
fn set_up_buyer(name: Str) -> Customer {
  manager = log_in("manager")
  _ = set_line(manager, "large", line_of(20, 40))
  _ = set_hours(manager, "large", march(9, "00:00"), [0])
  buyer = add_buyer(manager, name)
  harvest = propose(buyer, Estimate { ..pond_of(1_000), pond: "Ao {name}" })
  _ = confirm(buyer, harvest, march(2, "06:00"))
  _ = revise(buyer, harvest, Estimate { ..pond_of(1_100), pond: "Ao {name}" })
  started = book(buyer, pond_of(100), march(1, "18:00"))
  _ = ask_to_start(buyer, started, march(1, "16:00"))
  _ = weigh_in(manager, started, [(30, 20)], more_to_come: true)
  _ = forecast(manager, started, [(30, 110)])
  _ = weigh_in(manager, started, [(30, 120)])
  _ = reopen(manager, started)
  _ = correct_start(manager, started, march(1, "15:50"))
  _ = weigh_in(manager, started, [(30, 10)])
  _ = settle(manager, started, load: 0, kg: 2, "processed")
  _ = settle(manager, started, load: 0, kg: 1, "rejected")
  _ = correct_load(manager, started, load: 0, received_kg: 950, processed_kg: 800, rejected_kg: 100)
  Customer {
    people: [buyer],
    staff: [manager],
    staff_only: [
      "/buyers/*",
      "/lines/:name/*",
      "/harvests/:id/arrival",
      "/harvests/:id/forecast",
      "/harvests/:id/reopen",
      "PUT /harvests/:id/start",
      "/harvests/:id/loads/*",
      "/ledger",
    ],
  }
}

test "each route keeps buyers apart" {
  set_time_limit(5m)
  access_test.run(with_server, set_up_buyer, [:shared_reply("GET /lines")])
}

// This sends thousands of generated requests, and fails if one breaks a rule in state.stet, causes
// a panic or gets a 500.
test "no sequence of requests breaks a rule" (seed: request_search.Seed) {
  request_search.run(with_server, seed, set_up_buyer)
}
