// Takes generated steps on the server and on its plain version, and compares the two.
import json
import server/scenarios { Reply, TestClient, wait }
import /src/estimate { Estimate, Share }
import /src/model { Few, Several }
import /src/plain_service { Action, Haul, PlainHarvest, PlainService, Pond, Step }
import /src/plant_time
import ./support/answers {
  advice, expect_conflict, expect_to_come, is_all_fresh, ledger, offered_starts,
}
import ./support/calls {
  ask_to_start, confirm, correct_load, correct_start, forecast, reopen, revise, set_hours, set_line,
  settle, tell_of_start, weigh_in,
}
import ./support/forms { line_of }
import ./support/set_up { kill_and_restart, propose, Team, with_plant }

with scenarios

// ## One step

fn estimate_for(pond: Pond) -> Estimate {
  Estimate {
    pond: "Ao Cà Mau",
    min_kg: 100,
    max_kg: pond.max_kg(),
    sizes: pond.sizes().map(((count_per_kg, percent)) => Share { count_per_kg, percent }),
    travel_minutes: pond.travel_minutes(),
  }
}

// Returns whether the server accepted it.
fn take_step(manager: TestClient, buyer: TestClient, harvest: Str, step: Step, now: Int) -> Bool {
  reply = match step.action {
    :revise(pond, by_manager) =>
      revise(if by_manager { manager } else { buyer }, harvest, estimate_for(pond))
    :confirm(half_hours_ahead) =>
      confirm(buyer, harvest, plant_time.format(now + half_hours_ahead * 30))
    :postpone => buyer.post("{harvest}/postpone", "")
    :cancel => buyer.post("{harvest}/cancel", "")
    :start(by_manager, already_draining, half_hours_ago) => {
      client = if by_manager { manager } else { buyer }
      earlier = plant_time.format(now - half_hours_ago * 30)
      at: Str? = if half_hours_ago > 0 { earlier } else { none }
      if already_draining {
        tell_of_start(client, harvest, at)
      } else {
        ask_to_start(client, harvest, at)
      }
    }
    :weigh_in(haul, true) => weigh_in(manager, harvest, haul.weights(), more_to_come: true)
    :weigh_in(haul, false) => weigh_in(manager, harvest, haul.weights())
    :forecast(haul, half_hours_ahead) => {
      due = half_hours_ahead.map(ahead => plant_time.format(now + ahead * 30))
      forecast(manager, harvest, haul.map(given => given.weights()), due)
    }
    :reopen => reopen(manager, harvest)
    :correct_start(half_hours_ago) => {
      reply = correct_start(manager, harvest, plant_time.format(now - half_hours_ago * 30))
      if manager.get(harvest).text_at("status") is "draining" | "arrived" {
        expect reply.status() is 200 | 400
      } else {
        expect_conflict(reply, "wrong_status")
      }

      return reply.status() == 200
    }
    :correct_load(number, is_small, hundreds) => {
      count_per_kg = if is_small { 50 } else { 30 }
      correct_load(manager, harvest, number, hundreds * 100, count_per_kg: count_per_kg)
    }
    :settle(is_second, hundreds, is_rejected) => {
      fate = if is_rejected { "rejected" } else { "processed" }
      settle(manager, harvest, load: Int(is_second), kg: (hundreds + 1) * 100, fate)
    }
    :set_hour(hours_ahead, rate) =>
      set_hours(manager, "large", plant_time.format((now / 60 + hours_ahead) * 60), [rate * 500])
    :move_medium(true) => {
      _ = set_line(manager, "large", line_of(20, 34))
      set_line(manager, "small", line_of(35, 100))
    }
    :move_medium(false) => {
      _ = set_line(manager, "small", line_of(41, 100))
      set_line(manager, "large", line_of(20, 40))
    }
    :wait(half_hours) => {
      wait(30m * half_hours)
      return true
    }
    :restart => {
      kill_and_restart()
      return true
    }
  }

  expect if step.action.is_malformed() {
    reply.status() == 400
  } else {
    reply.status() is 200 | 404 | 409
  }

  reply.status() == 200
}

fn expect_same_offers(buyer: TestClient, harvest: Str, step: Step, plain: PlainService) {
  offered = offered_starts(buyer.get("{harvest}/offers"))
  for half_hours_ahead in 1..=3 {
    can_be_confirmed = plain.after(Step { ..step, action: :confirm(half_hours_ahead) }) is not none
    expect offered.has(plant_time.format(plain.now + half_hours_ahead * 30)) == can_be_confirmed
  }
}

fn expect_same_projection(manager: TestClient, harvests: [Text], plain: PlainService) {
  expect is_all_fresh(manager) == plain.is_fresh()

  reply = manager.get("/projection")
  var shown = List<(Text, Int, Text)>()
  for line in 0..2 {
    for i in 0..reply.int_at("queues.{line}.loads.size") {
      load = "queues.{line}.loads.{i}"
      harvest = "/harvests/{reply.text_at("{load}.harvest_id")}"
      shown.push((harvest, reply.int_at("{load}.kg"), reply.text_at("{load}.finishes")))
    }
  }

  finishes = model.finishes(plain.lines, plain.loads(), plain.now)
  expected = plain.loads().map(load => {
    (copy harvests[load.harvest], Int(load.kg), plant_time.format(finishes[load.number]))
  })

  expect shown.sorted() == expected.sorted()

  // If the advice is followed, the only late loads are those that no postponing could save.
  advised = advice(manager)
  kept = plain.loads().filter(load => not advised.has(harvests[load.harvest]))
  started = plain.loads().filter(load => plain.harvests[load.harvest].status != "confirmed")
  expect model.late_loads(plain.lines, kept, plain.now)
    == model.late_loads(plain.lines, started, plain.now)
  expect started.all(load => kept.has(load)) and (advised.is_empty() or not plain.is_fresh())
  if plain.advice() is some(positions) {
    expect advised == positions.map(position => copy harvests[position])
  }
}

fn expect_same_harvest(shown: Reply, plain: PlainService, expected: PlainHarvest) {
  expect shown.text_at("status") == expected.status
  expect json.decode<Estimate>(shown.body) == estimate_for(expected.pond)
  if expected.status is "confirmed" | "draining" | "arrived" {
    expect shown.text_at("start") == plant_time.format(expected.start)
  }

  expect shown.json_at("forced_start") == "{expected.forced_start}"
  for number, load in expected.loads {
    expect shown.text_at("loads.{number}.arrived") == plant_time.format(load.arrived)
  }

  if expected.status == "arrived" {
    expect shown.text_at("arrived") == plant_time.format(expected.arrived)
  }

  if expected.status == "draining" {
    expect_to_come(shown, plain.to_come(expected))
    expect shown.text_at("due") == plant_time.format(expected.due())
  }
}

fn compare_with_plain(ponds: [Pond], steps: [Step]) {
  with_plant((Team { manager, ann, bo }) => {
    buyers = [ann, bo, ann, bo]
    harvests = List.filled_by(4, i => propose(buyers[i], estimate_for(ponds[i])))
    var plain = PlainService(ponds, Clock.now().seconds() / 60)

    // Each harvest first tries to book, so that the steps begin with a busy plant.
    bookings = List.filled_by(4, i => Step { harvest: i, action: :confirm(i) })
    for step in bookings + steps {
      (buyer, harvest) = (buyers[step.harvest], harvests[step.harvest])
      next = plain.after(step)
      expect take_step(manager, buyer, harvest, step, plain.now) == (next is not none)
      plain = next else plain
      expect_same_harvest(buyer.get(harvest), plain, plain.harvests[step.harvest])
      expect ledger(manager) == plain.ledger()
      expect_same_offers(buyer, harvest, step, plain)
      expect_same_projection(manager, harvests, plain)
    }
  })
}

// ## Runs of steps

// The proofs stop at the handlers, so this is what checks that they pass on what was asked.
test "the server agrees with a plain version after every step" (
  ponds: [Pond; 4],
  steps: [Step; 24],
) {
  set_time_limit(2m)
  compare_with_plain(ponds, steps)
}

// Steps that are left to chance seldom bring one pond several trucks.
test "the server agrees with a plain version as two ponds come in" (
  ponds: [Pond; 4],
  rounds: [(Haul, Action, Action); 8],
) {
  set_time_limit(2m)
  var steps = List.filled_by(2, harvest => Step { harvest, action: :start(true, false, 1) })
  for i, (haul, first, second) in rounds {
    for action in [Action.weigh_in(haul, true), first, second] {
      steps.push(Step { harvest: i % 2, action })
    }
  }

  compare_with_plain(ponds, steps)
}

// Nor do they often revise a confirmed harvest while a load is late.
test "the server agrees with a plain version as estimates are revised and a line slows" (
  ponds: [Pond; 4],
  rounds: [(Few, Few, Pond, Several); 8],
) {
  set_time_limit(2m)
  var steps = List<Step>()
  for (harvest, hours_ahead, pond, weight) in rounds {
    for action in [
      Action.revise(pond, by_manager: false),
      :set_hour(hours_ahead, rate: 0),
      :revise(Pond { ..pond, weight }, by_manager: true),
    ] {
      steps.push(Step { harvest, action })
    }
  }

  compare_with_plain(ponds, steps)
}

// Nor one that's overdue, in a plant that has room to spare.
test "the server agrees with a plain version as overdue harvests are revised" (
  travels: [Few; 4],
  rounds: [(Few, Few, Pond, Action); 8],
) {
  set_time_limit(2m)
  var steps = List<Step>()
  for (harvest, half_hours, pond, action) in rounds {
    for each_action in [Action.wait(half_hours), :revise(pond, by_manager: false), action] {
      steps.push(Step { harvest, action: each_action })
    }
  }

  compare_with_plain(travels.map(travel => Pond { weight: 0, is_mixed: true, travel }), steps)
}

// Nor do they often close a harvest, and then put a slip right.
test "the server agrees with a plain version as slips at the dock are put right" (
  ponds: [Pond; 4],
  rounds: [(Action, Haul, Few, Several, Action); 6],
) {
  set_time_limit(2m)
  var steps = List.filled_by(2, harvest => Step { harvest, action: :start(true, false, 1) })
  for i, (while_open, haul, half_hours, ago, while_closed) in rounds {
    for action in [
      while_open,
      :weigh_in(haul, false),
      :wait(half_hours),
      :correct_start(ago),
      while_closed,
      :reopen,
    ] {
      steps.push(Step { harvest: i % 2, action })
    }
  }

  compare_with_plain(ponds, steps)
}
