// Weighing in a pond, truck by truck.
import tasks
import server/scenarios { wait }
import ./support/answers {
  expect_conflict, expect_to_come, is_all_fresh, ledger, offered_starts, outcome, queue_of,
}
import ./support/calls {
  act, ask_to_start, confirm, correct_load, set_hours, set_line, settle, weigh_in,
}
import ./support/dates { march, monday, wait_until }
import ./support/forms { all_of, line_of, mix_of, pond_of }
import ./support/set_up {
  book, book_and_start, kill_and_restart, propose, Team, two_lines, with_plant,
}

with scenarios

// ## Weigh-ins

test "each truck adds its loads, until a weigh-in closes the harvest" {
  with_plant(monday("08:00"), two_lines(max_ice_minutes: 480), (Team { manager, ann, .. }) => {
    a = book_and_start(ann, pond_of(7_000))
    wait_until(monday("09:00"))
    _ = weigh_in(manager, a, [(30, 2_000)], more_to_come: true)
    wait_until(monday("11:00"))
    expect settle(manager, a, load: 0, kg: 2_000, "processed").status() == 200
    for _ in 0..2 {
      reply = weigh_in(
        manager.with_header("idempotency-key", "second"),
        a,
        [(32, 2_500)],
        more_to_come: true,
      )
      expect reply.int_at("loads.size") == 2 and reply.text_at("loads.1.arrived") == monday("11:00")
      expect_to_come(reply, [(30, 2_500)])
    }

    kill_and_restart()
    expect manager.get(a).text_at("loads.1.arrived") == monday("11:00")
    expect_to_come(manager.get(a), [(30, 2_500)])

    wait_until(monday("13:30"))
    expect settle(manager, a, load: 1, kg: 2_500, "processed").status() == 200
    closed = weigh_in(manager, a, [(30, 1_500)])
    expect outcome(closed) == "arrived" and closed.text_at("arrived") == monday("13:30")
    expect closed.int_at("loads.size") == 3
    expect not closed.body.contains(`"to_come"`) and not closed.body.contains(`"due"`)
    expect queue_of(manager) == ["#2 weighed 1500 kg 13:30-15:00"]
    expect ledger(manager) == [6_000, 4_500, 1_500, 0]
    expect_conflict(weigh_in(manager, a, [(30, 100)], more_to_come: true), "wrong_status")
  })
}

test "a draining harvest has no loads until a truck brings one" {
  with_plant(monday("08:00"), two_lines(max_ice_minutes: 480), (Team { manager, ann, .. }) => {
    a = book_and_start(ann, pond_of(7_000))
    wait_until(monday("09:00"))
    for fate in ["processed", "rejected"] {
      expect_conflict(settle(manager, a, load: 0, kg: 1, fate), "wrong_status")
    }

    expect_conflict(correct_load(manager, a, load: 0, received_kg: 100), "wrong_status")
    for loads in [List<(Int, Int)>(), List.filled(11, (30, 10))] {
      expect weigh_in(manager, a, loads, more_to_come: true).status() == 400
    }

    expect manager.post(
      "{a}/arrival",
      `{"loads":[{"count_per_kg":30,"kg":1}],"more_to_come":"yes"}`,
    ).status() == 400
    expect ledger(manager) == [0, 0, 0, 0]
  })
}

test "a harvest has at most 50 loads, and can still be closed" {
  with_plant(monday("08:00"), two_lines(max_ice_minutes: 480), (Team { manager, ann, .. }) => {
    a = book_and_start(ann, pond_of(7_000))
    wait_until(monday("09:00"))
    for _ in 0..5 {
      expect weigh_in(manager, a, List.filled(10, (30, 10)), more_to_come: true).status() == 200
    }

    expect_conflict(weigh_in(manager, a, [(30, 10)]), "too_many")
    expect_to_come(manager.get(a), [(30, 6_500)])
    expect correct_load(manager, a, load: 50, received_kg: 10).status() == 404
    expect outcome(weigh_in(manager, a, [])) == "arrived"
    expect correct_load(manager, a, load: 49, received_kg: 10).status() == 200
      and correct_load(manager, a, load: 50, received_kg: 10).status() == 404
    expect ledger(manager) == [500, 0, 500, 0]
  })
}

test "of trucks and a close that race, each is counted once or refused" {
  with_plant((Team { manager, ann, .. }) => {
    a = book_and_start(ann, pond_of(5_000))
    replies = simulate(only: [], () => tasks.map_index(3, i => {
      if i == 0 {
        weigh_in(manager, a, [(30, 100)])
      } else {
        weigh_in(manager, a, [(30, 100)], more_to_come: true)
      }
    }))

    outcomes = replies.map(outcome)
    expect outcomes[0] == "arrived"
      and outcomes[1..].all(each => each is "draining" | "wrong_status")
    load_count = 1 + outcomes.count(each => each == "draining")
    expect manager.get(a).body == replies[0].body and replies[0].int_at("loads.size") == load_count
    expect ledger(manager) == [100 * load_count, 0, 100 * load_count, 0]
  })
}

// ## What's still to come

test "only a draining harvest shows what's to come, which begins as its top weights" {
  with_plant(monday("08:00"), two_lines(max_ice_minutes: 480), (Team { manager, ann, bo }) => {
    a = book_and_start(ann, pond_of(7_000))
    b = propose(bo, pond_of(7_000))
    wait_until(monday("09:30"))
    shown = ann.get(a)
    expect_to_come(shown, [(30, 7_000)])
    expect shown.text_at("due") == monday("09:00") and not shown.body.contains(`"loads"`)
    expect ann.get("/harvests").json_at("harvests.0") == shown.body
    expect queue_of(ann) == ["#0 unweighed 7000 kg 09:30-16:30"]

    for reply in [weigh_in(manager, a, [(30, 6_000)]), confirm(bo, b, monday("18:00"))] {
      expect reply.status() == 200
      expect not reply.body.contains(`"to_come"`) and not reply.body.contains(`"due"`)
    }

    expect queue_of(manager)
      == ["#0 weighed 6000 kg 09:30-15:30", "#0 unweighed 7000 kg 19:00-02:00"]
  })
}

test "after the first truck, the rest of the pond stays in the plan" {
  with_plant(monday("08:00"), two_lines(max_ice_minutes: 480), (Team { manager, ann, bo }) => {
    a = book_and_start(ann, pond_of(7_000))
    b = propose(bo, pond_of(7_000))
    wait_until(monday("09:00"))
    reply = weigh_in(manager, a, [(30, 2_000)], more_to_come: true)
    expect_to_come(reply, [(30, 5_000)])
    expect reply.text_at("loads.0.arrived") == monday("09:00")
      and reply.text_at("due") == monday("09:00")
    expect reply.body.count(`"arrived"`) == 1 and ann.get(a).body == reply.body
    expect queue_of(manager)
      == ["#0 weighed 2000 kg 09:00-11:00", "#0 unweighed 5000 kg 09:00-16:00"]
    expect ledger(manager) == [2_000, 0, 2_000, 0]

    expect_conflict(manager.post("{a}/postpone", ""), "wrong_status")
    expect offered_starts(bo.get("{b}/offers"))[0] == monday("15:00")
    expect_conflict(confirm(bo, b, monday("14:59")), "too_long_on_ice")
    expect outcome(confirm(bo, b, monday("15:00"))) == "confirmed"
    expect_conflict(ask_to_start(bo, b), "too_long_on_ice")
  })
}

test "what's to come is worked out line by line, with the lines as they are now" {
  sizes = mix_of([(30, 40), (35, 20), (60, 40)])
  with_plant(monday("08:00"), two_lines(max_ice_minutes: 480), (Team { manager, ann, .. }) => {
    a = book_and_start(ann, pond_of(5_000, sizes))
    wait_until(monday("09:00"))
    expect_to_come(weigh_in(manager, a, [(35, 1_500), (110, 300)], more_to_come: true), [
      (30, 1_500),
      (60, 2_000),
    ])
    expect queue_of(manager)
      == ["#0 weighed 1500 kg 09:00-10:30", "#0 unweighed 1500 kg 09:00-12:00"]
    expect queue_of(manager, line: 1) == ["#2 unweighed 2000 kg 09:00-11:00"]
    expect manager.get("/projection").json_at("without_line.0.is_weighed") == "true"

    expect_to_come(weigh_in(manager, a, [(50, 2_500)], more_to_come: true), [(30, 1_500)])
    expect set_line(manager, "small", line_of(51, 100, max_ice_minutes: 480)).status() == 200
    expect set_line(manager, "large", line_of(20, 50, max_ice_minutes: 480)).status() == 200
    expect_to_come(manager.get(a), [(60, 2_000)])
  })
}

// ## Light trucks

test "a light load, and work that's done, leave room for others" {
  with_plant((Team { manager, ann, bo }) => {
    harvest = book_and_start(ann, pond_of(5_000))
    wait(1h)
    (light, heavy) = (propose(bo, pond_of(2_000)), propose(bo, pond_of(1_000)))
    expect outcome(confirm(bo, light, march(1, "17:00"))) == "too_long_on_ice"
    _ = weigh_in(manager, harvest, [(30, 4_000)])
    expect outcome(confirm(bo, light, march(1, "17:00"))) == "confirmed"
    expect outcome(confirm(bo, heavy, march(1, "17:00"))) == "too_long_on_ice"
    _ = settle(manager, harvest, load: 0, kg: 1_000, "rejected")
    expect outcome(confirm(bo, heavy, march(1, "17:00"))) == "confirmed"
  })
}

test "a light truck that's on time delays nobody, but an early one can" {
  is_early = each(false, true)
  with_plant((Team { manager, ann, bo }) => {
    // The line is idle until 17:00, and is then full: Bo's truck at 17:00, and Ann's at 17:30.
    _ = set_hours(manager, "large", march(1, "16:00"), [0])
    (first, second) =
      (book(bo, pond_of(5_000), march(1, "16:00")), book(ann, pond_of(500), march(1, "16:30")))
    _ = act(bo, first, "start")
    wait(30m)
    _ = act(ann, second, "start")
    if not is_early {
      wait(30m)
      _ = weigh_in(manager, first, [(30, 5_000)])
      wait(30m)
      _ = settle(manager, first, load: 0, kg: 500, "processed")
    }

    _ = weigh_in(manager, second, [(30, 499)])
    expect is_all_fresh(manager) == not is_early
  })
}

test "a light truck that's on time can make a load late by bringing another size" {
  with_plant((Team { manager, ann, bo }) => {
    small = propose(bo, pond_of(5_000, all_of(50)))
    _ = confirm(bo, small, march(1, "16:01"))
    large = book_and_start(ann, pond_of(5_000))
    wait(1h)
    _ = ask_to_start(manager, small, march(1, "16:01"))
    expect is_all_fresh(manager)
    _ = weigh_in(manager, large, [(41, 1_000)])
    expect manager.get("/projection").json_at("queues.1.loads.1.is_fresh") == "false"
  })
}
