// Runs the built server with the largest plant that its limits allow: 32 lines with every hour set,
// and 2,000 open harvests of 10 sizes each. They all share one line, which is the slowest case.
import exec
import json
import tasks
import web
import ./support/built {
  check, confirm, confirmation, get, log_in, login_form, outcome, propose, revise, send, set_line,
  start, try_send,
}

const harvest_count = 2_000

// Returns the reply, even if it's a refusal.
fn start_draining(api: web.Client, id: Str, already_draining: Bool) -> web.Response {
  began = Clock.monotonic()
  form = json.object().put("already_draining", already_draining).finish()
  reply = try_send(api, "POST", "/harvests/{id}/start", form)
  Console.print("a start got {reply.status} in {Clock.monotonic() - began}")
  reply
}

// Sets the line's usual day, and every special hour that it can have.
fn set_rate(api: web.Client, line: Int, kg_per_hour: Int) {
  set_line(api, "{line}", min_count: line * 10 + 1, max_ice_minutes: 360, kg_per_hour)
  hours = json.object()
    .put("from", Clock.now().round_up(1h))
    .put("kg_per_hour", List.filled(98 * 24 - 1, kg_per_hour))
  _ = send(api, "PUT", "/lines/{line}/hours", hours.finish())
}

// The hours are booked out of order, so that the queue has to be sorted.
fn spread(number: Int) -> Duration { 1h * (1 + number * 7_919 % harvest_count) }

fn main() {
  var server = start()
  api = log_in("manager")
  set_rate(api, 0, 1_000)

  _ = send(api, "POST", "/buyers", login_form("ann"))
  ann = log_in("ann")
  put_off = propose(ann)
  confirm(ann, put_off, spread(0))
  _ = send(ann, "POST", "/harvests/{put_off}/postpone", "")

  began = Clock.monotonic()
  var booked = ""
  for number in 0..harvest_count {
    // The other lines only have to be there for the last and largest confirmation.
    if number == harvest_count - 1 {
      for other in 1..32 { set_rate(api, other, 1_000) }
    }

    booked = propose(ann)
    confirm(api, booked, spread(number))
  }

  Console.print("booked {harvest_count} harvests in {Clock.monotonic() - began}")
  extra = propose(api)
  one_too_many = try_send(api, "POST", "/harvests/{extra}/confirm", confirmation(spread(0)))
  check(outcome(one_too_many) == "too_many", "the limit on open harvests didn't hold")
  no_times = get(api, "/harvests/{extra}/offers")
  check(no_times.at("offers").items().count() == 0, "a harvest over the limit was offered times")
  check(no_times.at("obstacle").text() == "too_many", "the limit wasn't given as the obstacle")

  _ = get(api, "/lines")
  _ = get(api, "/harvests?limit=200")

  // A harvest that's already open can still be moved.
  check(
    get(api, "/harvests/{booked}/offers").at("offers").items().count() == 96,
    "offers are missing",
  )
  check(get(api, "/projection").at("is_all_fresh").bool(), "a confirmed load is late")

  // It can be revised too, if that fits.
  check(revise(ann, booked, 1_000_000) == "too_long_on_ice", "a revision made a load late")
  check(revise(ann, booked, 1_010) == "confirmed", "a revision that fits was refused")

  // Many buyers look for times at once.
  _ = tasks.map_index(16, _ => get(api, "/harvests/{booked}/offers").at("offers").items().count())

  // With a tenth less capacity, about a tenth of the harvests no longer fit.
  set_rate(api, 0, 900)
  postponed = get(api, "/projection").at("should_postpone").items().count()
  check(150 <= postponed <= 300, "the wrong number of harvests should be postponed")
  check(revise(ann, booked, 1_020) == "plant_behind", "a revision took more room")
  check(revise(ann, booked, 990) == "confirmed", "a lighter revision was refused")

  // However full and far behind the plant is, a confirmed pond that's draining gets into the plan.
  check(outcome(start_draining(ann, put_off, true)) == "too_many", "the limit was passed")
  check(outcome(start_draining(ann, booked, false)) == "plant_behind", "a start had room")
  forced = json.parse(start_draining(ann, booked, true).body)
  check(forced.at("forced_start").bool(), "a start wasn't forced")

  _ = send(api, "POST", "/harvests/{extra}/start", "\{}")
  _ = send(api, "POST", "/harvests/{extra}/arrival", `{"loads":[{"count_per_kg":1,"kg":1000000}]}`)

  // The weight is really on the disk.
  _ = exec.stop(server, :kill, 0s)
  server = start()
  check(get(api, "/ledger").at("waiting_kg").int() == 1_000_000, "the weight was lost")
  check(get(api, "/harvests/{booked}").at("forced_start").bool(), "a forced start was lost")
  check(get(api, "/harvests/{booked}").at("max_kg").int() == 990, "a revision was lost")
  check(exec.stop(server, :term, 10s) is :exited(0), "the server didn't stop cleanly")
}
