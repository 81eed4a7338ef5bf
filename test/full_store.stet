// Runs the built server until its memory is too full for another estimate. What really happens at a
// pond or at the dock still has to be recorded then. A scene can't show this, since it has no limit
// on memory.
import exec
import json
import tasks
import web
import ./support/built {
  check, confirm, large_estimate, log_in, login_form, outcome, propose, send, set_line, try_send,
}

fn status_of(api: web.Client, path: Url, body: Str) -> Int {
  try_send(api, "POST", path, body).status
}

// The key is stored along with the reply, so even a change that adds no row takes more memory.
fn with_key(api: web.Client, key: Str) -> web.Client {
  web.Client { ..api, headers: [("idempotency-key", key)] }
}

fn fill(api: web.Client) {
  estimate = large_estimate()
  for _ in 0..100_000 {
    status = status_of(api, "/harvests", estimate)
    if status == 507 { return }
    check(status == 201, "an estimate was refused for another reason")
  }

  panic("the memory never filled")
}

fn book(api: web.Client) -> Text {
  id = propose(api)
  confirm(api, id, from_now: 1h)
  id
}

// The first reply may not have been kept, but its key has to be.
fn report_twice(manager: web.Client, method: Str, path: Url, body: Str) {
  _ = send(manager, method, path, body)
  repeat = try_send(manager, method, path, body)
  check(repeat.status == 200 or outcome(repeat) == "already_done", "a repeat wasn't recognized")
}

fn main() {
  server = built.start([exec.EnvVar { name: "STET_MEMORY", value: "64M" }])
  manager = log_in("manager")
  set_line(manager, "large", min_count: 1, max_ice_minutes: 360, kg_per_hour: 10_000)
  for name in ["ann", "bo"] { _ = send(manager, "POST", "/buyers", login_form(name)) }
  (ann, bo) = (log_in("ann"), log_in("bo"))
  var booked = List<Text>()
  for _ in 0..5 { booked.push(book(ann)) }
  put_off = book(ann)
  _ = send(manager, "POST", "/harvests/{put_off}/postpone", "")

  // A full store takes no more keys from a buyer who has sent this many.
  busy = book(bo)
  for i in 0..1_000 { _ = propose(with_key(bo, "estimate-{i}")) }

  _ = tasks.map_index(16, _ => fill(bo))
  for id in booked {
    // Some memory comes free as requests end, so each pond begins by filling that too.
    fill(bo)
    started = status_of(with_key(ann, "start-{id}"), "/harvests/{id}/start", "\{}")
    postponed = status_of(with_key(manager, "postpone-{id}"), "/harvests/{id}/postpone", "")
    Console.print("the start got {started}, and postponing it then got {postponed}")
    check(started == 200 and postponed == 409, "a pond that's being drained could be postponed")

    weights = `{"loads":[{"count_per_kg":1,"kg":900}]}`
    truck = `{"loads":[{"count_per_kg":1,"kg":900}],"more_to_come":true}`
    correction = `{"count_per_kg":1,"received_kg":950,"processed_kg":0,"rejected_kg":0}`
    reports: List<(Text, Url, Text)> = [
      ("POST", "/harvests/{id}/arrival", truck),
      ("POST", "/harvests/{id}/forecast", weights),
      ("POST", "/harvests/{id}/arrival", weights),
      ("POST", "/harvests/{id}/reopen", ""),
      ("PUT", "/harvests/{id}/start", json.object().put("at", Clock.now() - 1h).finish()),
      ("PUT", "/harvests/{id}/loads/0", correction),
      ("POST", "/harvests/{id}/loads/0/processed", `{"kg":400}`),
      ("POST", "/harvests/{id}/loads/0/rejected", `{"kg":50}`),
    ]

    for i, (method, path, body) in reports {
      fill(bo)
      report_twice(with_key(manager, "{id}-{i}"), method, path, body)
    }
  }

  // This start also adds to the open harvests.
  fill(bo)
  told = status_of(with_key(ann, "tell"), "/harvests/{put_off}/start", `{"already_draining":true}`)
  check(told == 200, "a postponed pond that's being drained couldn't be reported")

  fill(bo)
  for expected in [200, 409] {
    check(
      status_of(with_key(bo, "one-more"), "/harvests/{busy}/start", "\{}") == expected,
      "a start was lost or repeated for want of room for its key",
    )
  }

  ledger = json.parse(manager.get("/ledger").body)
  for (name, kg) in [("received_kg", 1_850), ("processed_kg", 400), ("rejected_kg", 50)] {
    check(ledger.at(name).int() == kg * booked.size, "a weight was lost, or counted twice")
  }

  check(exec.stop(server, :term, 10s) is :exited(0), "the server didn't stop cleanly")
}
