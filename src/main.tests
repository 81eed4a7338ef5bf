// These tests run the real server on a simulated network, disk and clock.
import json
import server/scenarios { Reply, TestClient, anonymous, as_user }

fn with_server(scene: fn()) {
  settings = ["MANAGER_NAME=manager", "MANAGER_PASSWORD=manager password"]
  scenarios.run(main, settings: settings, scene)
}

fn try_log_in(name: Str, password: Str) -> Reply {
  anonymous().post("/login", json.object().put("name", name).put("password", password).finish())
}

fn log_in(name: Str) -> TestClient {
  as_user(name).with_login(try_log_in(name, "{name} password"))
}

// ## Lines

// A line that runs all day at one rate, and allows six hours on ice.
fn line_form(min_count: Int, max_count: Int, kg_per_hour: Int = 1_000) -> Text {
  json.object()
    .put("min_count", min_count)
    .put("max_count", max_count)
    .put("max_ice_minutes", 360)
    .put("kg_per_hour", List.filled(24, kg_per_hour))
    .finish()
}

test "the manager enters lines, each with sizes of its own" with scenarios {
  with_server(() => {
    manager = log_in("manager")
    expect anonymous().put("/lines/large", line_form(20, 40)).status() == 401
    expect manager.put("/lines/large", line_form(20, 40)).int_at("kg_per_hour.23") == 1_000
    expect manager.put("/lines/small", line_form(40, 100)).status() == 409
    expect manager.put("/lines/large", line_form(20, 39)).status() == 200
    expect manager.put("/lines/small", line_form(40, 100)).status() == 200
  })
}

test "a line that makes no sense is refused" with scenarios {
  with_server(() => {
    manager = log_in("manager")
    short_day = line_form(20, 40).replace("[1000,", "[")
    for form in [line_form(40, 20), line_form(0, 20), line_form(20, 40, -1), short_day] {
      expect manager.put("/lines/large", form).status() == 400
    }
  })
}
