// The requests that the scenes make. None of these minds being refused.
import json { Json }
import server/scenarios { anonymous, Reply, TestClient }
import /src/estimate { Estimate }
import ./answers { outcome }
import ./forms { LineForm, WeightForm, weights }

// ## Accounts and lines

pub fn try_log_in(name: Str, password: Str) -> Reply {
  anonymous().post("/login", json.object().put("name", name).put("password", password).finish())
}

pub fn set_line(client: TestClient, name: Str, line: LineForm) -> Reply {
  client.put("/lines/{name}", json.encode(line))
}

pub fn set_hours(manager: TestClient, line: Str, from: Str, kg_per_hour: [Int?]) -> Reply {
  form = json.object().put("from", from).put("kg_per_hour", kg_per_hour).finish()
  manager.put("/lines/{line}/hours", form)
}

// ## Before the dock

pub fn try_propose(buyer: TestClient, estimate: Estimate) -> Reply {
  buyer.post("/harvests", json.encode(estimate))
}

pub fn revise(client: TestClient, harvest: Str, estimate: Estimate) -> Reply {
  client.put(harvest, json.encode(estimate))
}

pub fn confirm(client: TestClient, harvest: Str, start: Str) -> Reply {
  client.post("{harvest}/confirm", json.object().put("start", start).finish())
}

// Posts "postpone", "cancel" or "start" with no body, and returns the `outcome`.
pub fn act(client: TestClient, harvest: Str, action: Str) -> Text {
  outcome(client.post("{harvest}/{action}", ""))
}

pub fn ask_to_start(client: TestClient, harvest: Str, at: Str? = none) -> Reply {
  client.post("{harvest}/start", json.object().put("at", at).finish())
}

// Says that the pond is already draining.
pub fn tell_of_start(client: TestClient, harvest: Str, at: Str? = none) -> Reply {
  client.post("{harvest}/start", json.object().put("at", at).put("already_draining", true).finish())
}

// ## At the dock

data WeighInForm is Json { loads: List<WeightForm>, more_to_come: Bool? }

// A `more_to_come` that isn't given is left out of the request.
pub fn weigh_in(
  client: TestClient,
  harvest: Str,
  loads: [(Int, Int)],
  more_to_come: Bool? = none,
) -> Reply {
  client.post("{harvest}/arrival", json.encode(WeighInForm { loads: weights(loads), more_to_come }))
}

data ForecastForm is Json { loads: List<WeightForm>?, due: Text? }

// A field that isn't given is left out of the request.
pub fn forecast(
  client: TestClient,
  harvest: Str,
  loads: [(Int, Int)]? = none,
  due: Str? = none,
) -> Reply {
  client.post("{harvest}/forecast", json.encode(ForecastForm { loads: loads.map(weights), due }))
}

pub fn settle(client: TestClient, harvest: Str, load: Int, kg: Int, fate: Str) -> Reply {
  client.post("{harvest}/loads/{load}/{fate}", json.object().put("kg", kg).finish())
}

pub fn correct_load(
  client: TestClient,
  harvest: Str,
  load: Int,
  received_kg: Int,
  processed_kg: Int = 0,
  rejected_kg: Int = 0,
  count_per_kg: Int = 30,
) -> Reply {
  form = json.object()
    .put("count_per_kg", count_per_kg)
    .put("received_kg", received_kg)
    .put("processed_kg", processed_kg)
    .put("rejected_kg", rejected_kg)
  client.put("{harvest}/loads/{load}", form.finish())
}

pub fn reopen(client: TestClient, harvest: Str) -> Reply { client.post("{harvest}/reopen", "") }

pub fn correct_start(client: TestClient, harvest: Str, at: Str) -> Reply {
  client.put("{harvest}/start", json.object().put("at", at).finish())
}
