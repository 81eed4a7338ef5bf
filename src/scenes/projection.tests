// The projected queues, and the advice on what to postpone.
import server/scenarios { wait }
import /src/model { Few, Several }
import ./support/answers { advice, expect_booked, is_all_fresh, outcome, queue_of }
import ./support/calls { act, ask_to_start, confirm, set_line, settle, weigh_in }
import ./support/dates { march, monday }
import ./support/forms { line_of, pond_of }
import ./support/set_up { book, book_and_start, propose, Team, two_lines, with_plant }

with scenarios

// ## Queues

test "the projection shows each queue in order, and a buyer's own part of it" {
  with_plant((Team { manager, ann, bo }) => {
    (_, _) =
      (book(bo, pond_of(1_500), march(2, "06:30")), book(ann, pond_of(2_000), march(2, "06:00")))
    whole = manager.get("/projection")
    expect is_all_fresh(manager) and advice(manager).is_empty()
    expect whole.text_at("queues.0.loads.0.finishes") == march(2, "09:00")
    expect whole.text_at("queues.0.loads.1.arrives") == march(2, "07:30")
    expect whole.text_at("queues.0.loads.1.finishes") == march(2, "10:30")
    expect whole.text_at("queues.0.loads.1.deadline") == march(2, "12:30")
    expect whole.int_at("queues.1.loads.size") == 0
    expect bo.get("/projection").json_at("queues.0.loads")
      == "[{whole.json_at("queues.0.loads.1")}]"
  })
}

test "an overdue harvest or truck is expected at any moment" {
  with_plant((Team { manager, ann, .. }) => {
    (_, late_truck) =
      (book(ann, pond_of(100), march(1, "16:00")), book(ann, pond_of(200), march(1, "16:00")))
    _ = act(ann, late_truck, "start")
    wait(3h)
    reply = manager.get("/projection")
    expect reply.text_at("queues.0.loads.0.arrives") == march(1, "19:00")
    expect reply.text_at("queues.0.loads.0.deadline") == march(1, "22:00")
    expect reply.text_at("queues.0.loads.1.arrives") == march(1, "20:00")
    expect reply.text_at("queues.0.loads.1.deadline") == march(2, "01:00")
  })
}

test "shrimp that no line takes is received, and is late until it's rejected" {
  with_plant((Team { manager, ann, bo }) => {
    harvest = book_and_start(ann, pond_of(1_000))
    _ = weigh_in(manager, harvest, [(150, 800)])
    reply = manager.get("/projection")
    expect reply.int_at("without_line.0.kg") == 800 and not is_all_fresh(manager)
    expect ann.get("/projection").json_at("without_line") == reply.json_at("without_line")
    expect bo.get("/projection").json_at("without_line") == "[]"
    _ = settle(manager, harvest, load: 0, kg: 800, "rejected")
    expect is_all_fresh(manager)
  })
}

// ## Advice

test "a heavy load postpones the harvest that was confirmed last" {
  with_plant((Team { manager, ann, bo }) => {
    heavy = book(ann, pond_of(2_000), march(1, "16:00"))
    last_confirmed = propose(bo, pond_of(2_000))
    _ = book(ann, pond_of(2_000), march(1, "18:00"))
    wait(1m)
    expect outcome(confirm(bo, last_confirmed, march(1, "17:30"))) == "confirmed"
    _ = ask_to_start(ann, heavy, march(1, "16:00"))
    wait(59m)
    _ = weigh_in(manager, heavy, [(30, 3_001)])
    expect advice(manager) == [last_confirmed] and advice(bo) == [last_confirmed]
    expect advice(ann).is_empty()

    expect act(bo, last_confirmed, "postpone") == "postponed"
    expect is_all_fresh(manager)
    new_start = bo.get("{last_confirmed}/offers").text_at("offers.0.start")
    expect new_start == march(1, "18:30")
    expect outcome(confirm(bo, last_confirmed, new_start)) == "confirmed"
  })
}

test "a pond that's being drained is kept, even at an earlier booking's cost" {
  with_plant((Team { manager, ann, bo }) => {
    (first, second) =
      (book(ann, pond_of(2_500), march(1, "16:00")), book(bo, pond_of(2_500), march(1, "16:00")))
    _ = set_line(manager, "large", line_of(20, 40, kg_per_hour: 500))
    expect advice(manager) == [second]
    _ = act(bo, second, "start")
    expect advice(manager) == [first]
    _ = act(ann, first, "start")
    expect advice(manager).is_empty()
    expect manager.get("/projection").json_at("queues.0.loads.1.is_fresh") == "false"
  })
}

test "harvests for a line that's removed should be postponed" {
  with_plant((Team { manager, ann, .. }) => {
    harvest = book(ann, pond_of(1_000), march(2, "06:00"))
    _ = manager.delete("/lines/large")
    expect advice(ann) == [harvest]
  })
}

// ## The order of confirming

test "the harvest that was confirmed last is advised for postponing, whatever the clock does" {
  (set_back, restarts, confirms_again) = (each(0m, 5m), each(false, true), each(false, true))
  with_plant(monday("08:00"), two_lines(max_ice_minutes: 480), (Team { manager, ann, bo }) => {
    (b, a) = (propose(bo, pond_of(3_000)), propose(ann, pond_of(4_000)))
    expect_booked(confirm(ann, a, monday("10:00")), "10:00")
    scenarios.move_clock(-set_back)
    if restarts { scenarios.start([]) }
    expect_booked(confirm(bo, b, monday("11:00")), "11:00")
    if confirms_again { expect_booked(confirm(ann, a, monday("10:00")), "10:00") }

    _ = set_line(manager, "large", line_of(20, 40, kg_per_hour: 800, max_ice_minutes: 480))
    expect queue_of(manager)
      == ["#0 unweighed 4000 kg 11:00-16:00", "#0 unweighed 3000 kg 12:00-19:45"]
    expect advice(manager) == [if confirms_again { a } else { b }]
  })
}

type Happening = confirm(Few) | postpone(Few) | move_clock(Several) | restart

test "a line that slows keeps the harvests that were confirmed first" (
  happenings: [Happening; 12],
) {
  set_time_limit(2m)
  with_plant((Team { manager, ann, .. }) => {
    harvests = List.filled_by(4, _ => propose(ann, pond_of(1_000)))
    var booked = List<Text>()  // in the order that they were last confirmed
    for happening in List.filled_by(4, i => Happening.confirm(3 - i)) + happenings {
      match happening {
        :confirm(i) => {
          expect outcome(confirm(ann, harvests[i], march(2, "06:00"))) == "confirmed"
          booked = booked.filter(other => other != harvests[i]) + [harvests[i]]
        }
        :postpone(i) => {
          _ = act(ann, harvests[i], "postpone")
          booked.retain(other => other != harvests[i])
        }
        :move_clock(amount) => scenarios.move_clock(40s * (amount - 8))
        :restart => scenarios.start([])
      }
    }

    // Each harvest needs 200 kg an hour.
    for kept in 0..booked.size {
      _ = set_line(manager, "large", line_of(20, 40, kg_per_hour: 200 * kept))
      expect advice(manager).sorted() == booked[kept..].sorted()
    }
  })
}
