// Runs the built server with the most loads that its limits allow: 2,000 draining harvests, each
// with 50 loads waiting and 10 to come. They all share the last of 32 lines, which is the slowest
// case.
import exec
import json
import tasks
import web
import ./support/built { check, confirm, get, log_in, propose, revise, send, set_line, start }

const harvest_count = 2_000

// The last line takes the harvests' sizes.
fn set_rate(api: web.Client, line: Int, kg_per_hour: Int) {
  min_count = (31 - line) * 10 + 1
  set_line(api, line.zero_pad(2), min_count, max_ice_minutes: 7 * 24 * 60, kg_per_hour)
}

fn ten_loads(kg: Int) -> Text {
  loads = List.filled_by(10, i => "\{\"count_per_kg\":{i + 1},\"kg\":{kg}}")
  "\"loads\":[{loads.join(",")}]"
}

// The times are out of order, so that the queue has to be sorted.
fn spread(number: Int) -> Duration { 1m * (2 + number * 7_919 % harvest_count) }

fn bring_in(api: web.Client, id: Str, number: Int) {
  _ = send(
    api,
    "POST",
    "/harvests/{id}/start",
    json.object().put("at", Clock.now() - spread(number)).finish(),
  )
  _ = send(
    api,
    "POST",
    "/harvests/{id}/forecast",
    "\{{ten_loads(100)},\"due\":\"{Clock.now() + spread(number)}\"}",
  )
  for _ in 0..5 {
    _ = send(api, "POST", "/harvests/{id}/arrival", "\{{ten_loads(10)},\"more_to_come\":true}")
  }
}

// Sixteen at a time, so that they share the waits for the disk.
fn bring_all_in(api: web.Client, ids: [Text], from: Int, to: Int) {
  _ = tasks.map_index(
    16,
    first => for number in from + first..to by 16 { bring_in(api, ids[number], number) },
  )
}

// The harvest is closed by mistake with all of its 50 loads, and has the wrong start.
fn put_slips_right(api: web.Client, id: Str) {
  _ = send(api, "POST", "/harvests/{id}/arrival", `{"loads":[]}`)
  began = Clock.monotonic()
  true_start = json.object().put("at", Clock.now() - 48h).finish()
  _ = send(api, "PUT", "/harvests/{id}/start", true_start)
  reopened = send(api, "POST", "/harvests/{id}/reopen", "")
  Console.print("corrected and reopened in {Clock.monotonic() - began}")
  check(reopened.at("loads").items().count() == 50, "a reopened harvest lost a load")
}

fn main() {
  var server = start()
  api = log_in("manager")
  set_rate(api, 31, 1_000_000)
  ids = List.filled_by(harvest_count, _ => propose(api))
  half = harvest_count / 2
  for number in half..harvest_count { confirm(api, ids[number], spread(number)) }
  for number in 0..31 { set_rate(api, number, 1_000) }

  // The advice is slowest when there are both many loads and many harvests that can be postponed.
  bring_all_in(api, ids, 0, half)
  set_rate(api, 31, 10_000)
  check(get(api, "/projection").at("should_postpone").items().count() > 0, "nothing was advised")
  set_rate(api, 31, 1_000_000)

  last = harvest_count - 1
  bring_all_in(api, ids, half, last)
  check(
    get(api, "/harvests/{ids[last]}/offers").at("offers").items().count() == 96,
    "offers are missing",
  )
  began = Clock.monotonic()
  confirm(api, ids[last], spread(last))
  Console.print("confirmed in {Clock.monotonic() - began}")
  check(revise(api, ids[last], 2_000) == "confirmed", "a revision that fits was refused")
  set_rate(api, 31, 10_000)
  check(revise(api, ids[last], 3_000) == "plant_behind", "a revision took more room")
  set_rate(api, 31, 1_000_000)
  bring_in(api, ids[last], last)
  put_slips_right(api, ids[last])

  _ = exec.stop(server, :kill, 0s)
  server = start()
  _ = get(api, "/harvests?limit=200")
  check(get(api, "/ledger").at("waiting_kg").int() == harvest_count * 500, "a weight was lost")
  queue = get(api, "/projection")
    .at("queues")
    .item(31)
    .at("loads")
    .items()
    .map(load => load.at("kg").int())

  // Each harvest's forecast is 1,000 kg, but the one that was reopened is back at its 2,000.
  check(
    queue.size == harvest_count * 60 and queue.sum() == (harvest_count - 1) * 1_000 + 2_000,
    "a load left the plan",
  )
  check(exec.stop(server, :term, 10s) is :exited(0), "the server didn't stop cleanly")
}
