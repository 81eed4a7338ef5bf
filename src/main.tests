// These tests run the real server on a simulated network, disk and clock.
import json
import tasks
import server/access_test { Customer }
import server/request_search
import server/scenarios { anonymous, Reply, TestClient, wait }
import server/two_worlds
import ./estimate { Estimate, Share }
import ./model { Few, Several }
import ./plain_service { Action, Haul, PlainHarvest, PlainService, Pond, Step }
import ./plant_time
import ./scenes/support/answers {
  advice, expect_booked, expect_conflict, expect_draining, expect_to_come, first_deadline,
  is_all_fresh, ledger, offered_starts, outcome, queue_of,
}
import ./scenes/support/calls {
  act, ask_to_start, confirm, correct_load, correct_start, forecast, reopen, revise, set_hours,
  set_line, settle, tell_of_start, try_propose, weigh_in,
}
import ./scenes/support/dates { march, monday, wait_until }
import ./scenes/support/forms { all_of, line_of, mix_of, pond_of }
import ./scenes/support/set_up {
  add_buyer, book, book_and_start, deliver, kill_and_restart, log_in, propose, set_up_plant, Team,
  two_lines, with_plant,
}

pub fn with_server(scene: fn()) {
  settings = ["MANAGER_NAME=manager", "MANAGER_PASSWORD=manager password"]
  scenarios.run(main, settings: settings, scene)
}

// ## The dock

test "every kilogram received is processed, waiting or rejected" with scenarios {
  with_plant(team => {
    Team { manager, ann, .. } = team
    expect ledger(manager) == [0, 0, 0, 0]
    (harvest, _) = (deliver(team, 1_200), deliver(team, 300))
    expect settle(manager, harvest, load: 0, kg: 700, "processed").status() == 200
    expect settle(manager, harvest, load: 0, kg: 50, "rejected").status() == 200
    expect outcome(settle(manager, harvest, load: 0, kg: 451, "processed")) == "too_much"
    expect settle(manager, harvest, load: 1, kg: 1, "processed").status() == 404
    expect settle(ann, harvest, load: 0, kg: 1, "processed").status() == 403
    expect outcome(weigh_in(manager, harvest, [(30, 1_200)])) == "wrong_status"
    expect outcome(weigh_in(manager, propose(ann, pond_of(100)), [(30, 100)])) == "wrong_status"

    expect ann.get(harvest).int_at("loads.0.waiting_kg") == 450
    expect ledger(manager) == [1_500, 700, 750, 50]
  })
}

test "recording one load leaves the others, and the ledger counts them all" with scenarios {
  with_plant(team => {
    manager = team.manager
    (harvest, other) = (propose(team.bo, pond_of(1_000)), deliver(team, 7))
    _ = act(manager, harvest, "start")
    weighed = weigh_in(manager, harvest, [(30, 100), (30, 20)])
    before = (weighed.json_at("loads.0"), manager.get(other).body)
    _ = settle(manager, harvest, load: 1, kg: 5, "processed")
    _ = settle(manager, harvest, load: 1, kg: 3, "rejected")
    expect (manager.get(harvest).json_at("loads.0"), manager.get(other).body) == before
    expect ledger(manager) == [127, 5, 119, 3]
  })
}

test "a mistyped or forgotten load can be put right" with scenarios {
  with_plant(team => {
    manager = team.manager
    harvest = deliver(team, 9_000)
    for (load, kg, status, totals) in [
      (0, 899, 400, [9_000, 0, 9_000, 0]),
      (0, 900, 200, [900, 800, 0, 100]),
      (2, 900, 404, [900, 800, 0, 100]),
      (1, 950, 200, [1_850, 1_600, 50, 200]),
    ] {
      reply = correct_load(manager, harvest, load, kg, processed_kg: 800, rejected_kg: 100)
      expect reply.status() == status and ledger(manager) == totals
    }
  })
}

test "a load that's corrected or added later arrived with its harvest" with scenarios {
  with_plant(team => {
    manager = team.manager
    (weighed, empty) = (deliver(team, 9_000), propose(team.bo, pond_of(1_000)))
    _ = act(manager, empty, "start")
    wait(10m)
    expect weigh_in(manager, empty, []).text_at("arrived") == march(1, "16:10")
    wait(10m)
    for (harvest, arrived) in [(weighed, march(1, "16:00")), (empty, march(1, "16:10"))] {
      for number in 0..2 {
        reply =
          correct_load(manager, harvest, load: number, 900, processed_kg: 800, rejected_kg: 100)
        expect reply.text_at("loads.{number}.arrived") == arrived
      }
    }
  })
}

test "a light load, and work that's done, leave room for others" with scenarios {
  with_plant((Team { manager, ann, bo }) => {
    harvest = book_and_start(ann, pond_of(5_000))
    wait(1h)
    (light, heavy) = (propose(bo, pond_of(2_000)), propose(bo, pond_of(1_000)))
    expect outcome(confirm(bo, light, march(1, "17:00"))) == "too_long_on_ice"
    _ = weigh_in(manager, harvest, [(30, 4_000)])
    expect outcome(confirm(bo, light, march(1, "17:00"))) == "confirmed"
    expect outcome(confirm(bo, heavy, march(1, "17:00"))) == "too_long_on_ice"
    _ = settle(manager, harvest, load: 0, kg: 1_000, "rejected")
    expect outcome(confirm(bo, heavy, march(1, "17:00"))) == "confirmed"
  })
}

test "a light truck that's on time delays nobody, but an early one can" with scenarios {
  is_early = each(false, true)
  with_plant((Team { manager, ann, bo }) => {
    // The line is idle until 17:00, and is then full: Bo's truck at 17:00, and Ann's at 17:30.
    _ = set_hours(manager, "large", march(1, "16:00"), [0])
    (first, second) =
      (book(bo, pond_of(5_000), march(1, "16:00")), book(ann, pond_of(500), march(1, "16:30")))
    _ = act(bo, first, "start")
    wait(30m)
    _ = act(ann, second, "start")
    if not is_early {
      wait(30m)
      _ = weigh_in(manager, first, [(30, 5_000)])
      wait(30m)
      _ = settle(manager, first, load: 0, kg: 500, "processed")
    }

    _ = weigh_in(manager, second, [(30, 499)])
    expect is_all_fresh(manager) == not is_early
  })
}

test "a light truck that's on time can make a load late by bringing another size" with scenarios {
  with_plant((Team { manager, ann, bo }) => {
    small = propose(bo, pond_of(5_000, all_of(50)))
    _ = confirm(bo, small, march(1, "16:01"))
    large = book_and_start(ann, pond_of(5_000))
    wait(1h)
    _ = ask_to_start(manager, small, march(1, "16:01"))
    expect is_all_fresh(manager)
    _ = weigh_in(manager, large, [(41, 1_000)])
    expect manager.get("/projection").json_at("queues.1.loads.1.is_fresh") == "false"
  })
}

test "two reports at once can't process the same kilograms" with scenarios {
  with_plant(team => {
    harvest = deliver(team, 1_000)
    replies = simulate(only: [], () => {
      tasks.map_index(3, _ => settle(team.manager, harvest, load: 0, kg: 400, "processed"))
    })

    expect replies.map(reply => reply.status()).sorted() == [200, 200, 409]
    expect ledger(team.manager) == [1_000, 800, 200, 0]
  })
}

// This runs many times, each with a crash, a power loss or a disk fault at a different point.
test "whatever fails, a report that's acknowledged is kept, and a retry counts once"
    with scenarios {
  with_plant(team => {
    harvest = deliver(team, 1_000)
    senders = ["a", "b"].map(key => team.manager.with_header("idempotency-key", key))
    replies = simulate(
      () => tasks.map_index(2, i => settle(senders[i], harvest, load: 0, kg: 100, "processed"))
    )
    expect ledger(team.manager)[1] >= 100 * replies.count(reply => reply.end is :status(200))

    for sender in senders {
      expect settle(sender, harvest, load: 0, kg: 100, "processed").status() == 200
    }

    expect ledger(team.manager) == [1_000, 200, 800, 0]
  })
}

// ## Truck by truck

test "only a draining harvest shows what's to come, which begins as its top weights"
    with scenarios {
  with_plant(monday("08:00"), two_lines(max_ice_minutes: 480), (Team { manager, ann, bo }) => {
    a = book_and_start(ann, pond_of(7_000))
    b = propose(bo, pond_of(7_000))
    wait_until(monday("09:30"))
    shown = ann.get(a)
    expect_to_come(shown, [(30, 7_000)])
    expect shown.text_at("due") == monday("09:00") and not shown.body.contains(`"loads"`)
    expect ann.get("/harvests").json_at("harvests.0") == shown.body
    expect queue_of(ann) == ["#0 unweighed 7000 kg 09:30-16:30"]

    for reply in [weigh_in(manager, a, [(30, 6_000)]), confirm(bo, b, monday("18:00"))] {
      expect reply.status() == 200
      expect not reply.body.contains(`"to_come"`) and not reply.body.contains(`"due"`)
    }

    expect queue_of(manager)
      == ["#0 weighed 6000 kg 09:30-15:30", "#0 unweighed 7000 kg 19:00-02:00"]
  })
}

test "after the first truck, the rest of the pond stays in the plan" with scenarios {
  with_plant(monday("08:00"), two_lines(max_ice_minutes: 480), (Team { manager, ann, bo }) => {
    a = book_and_start(ann, pond_of(7_000))
    b = propose(bo, pond_of(7_000))
    wait_until(monday("09:00"))
    reply = weigh_in(manager, a, [(30, 2_000)], more_to_come: true)
    expect_to_come(reply, [(30, 5_000)])
    expect reply.text_at("loads.0.arrived") == monday("09:00")
      and reply.text_at("due") == monday("09:00")
    expect reply.body.count(`"arrived"`) == 1 and ann.get(a).body == reply.body
    expect queue_of(manager)
      == ["#0 weighed 2000 kg 09:00-11:00", "#0 unweighed 5000 kg 09:00-16:00"]
    expect ledger(manager) == [2_000, 0, 2_000, 0]

    expect_conflict(manager.post("{a}/postpone", ""), "wrong_status")
    expect offered_starts(bo.get("{b}/offers"))[0] == monday("15:00")
    expect_conflict(confirm(bo, b, monday("14:59")), "too_long_on_ice")
    expect outcome(confirm(bo, b, monday("15:00"))) == "confirmed"
    expect_conflict(ask_to_start(bo, b), "too_long_on_ice")
  })
}

test "each truck adds its loads, until a weigh-in closes the harvest" with scenarios {
  with_plant(monday("08:00"), two_lines(max_ice_minutes: 480), (Team { manager, ann, .. }) => {
    a = book_and_start(ann, pond_of(7_000))
    wait_until(monday("09:00"))
    _ = weigh_in(manager, a, [(30, 2_000)], more_to_come: true)
    wait_until(monday("11:00"))
    expect settle(manager, a, load: 0, kg: 2_000, "processed").status() == 200
    for _ in 0..2 {
      reply = weigh_in(
        manager.with_header("idempotency-key", "second"),
        a,
        [(32, 2_500)],
        more_to_come: true,
      )
      expect reply.int_at("loads.size") == 2 and reply.text_at("loads.1.arrived") == monday("11:00")
      expect_to_come(reply, [(30, 2_500)])
    }

    kill_and_restart()
    expect manager.get(a).text_at("loads.1.arrived") == monday("11:00")
    expect_to_come(manager.get(a), [(30, 2_500)])

    wait_until(monday("13:30"))
    expect settle(manager, a, load: 1, kg: 2_500, "processed").status() == 200
    closed = weigh_in(manager, a, [(30, 1_500)])
    expect outcome(closed) == "arrived" and closed.text_at("arrived") == monday("13:30")
    expect closed.int_at("loads.size") == 3
    expect not closed.body.contains(`"to_come"`) and not closed.body.contains(`"due"`)
    expect queue_of(manager) == ["#2 weighed 1500 kg 13:30-15:00"]
    expect ledger(manager) == [6_000, 4_500, 1_500, 0]
    expect_conflict(weigh_in(manager, a, [(30, 100)], more_to_come: true), "wrong_status")
  })
}

test "what's to come is worked out line by line, with the lines as they are now" with scenarios {
  sizes = mix_of([(30, 40), (35, 20), (60, 40)])
  with_plant(monday("08:00"), two_lines(max_ice_minutes: 480), (Team { manager, ann, .. }) => {
    a = book_and_start(ann, pond_of(5_000, sizes))
    wait_until(monday("09:00"))
    expect_to_come(weigh_in(manager, a, [(35, 1_500), (110, 300)], more_to_come: true), [
      (30, 1_500),
      (60, 2_000),
    ])
    expect queue_of(manager)
      == ["#0 weighed 1500 kg 09:00-10:30", "#0 unweighed 1500 kg 09:00-12:00"]
    expect queue_of(manager, line: 1) == ["#2 unweighed 2000 kg 09:00-11:00"]
    expect manager.get("/projection").json_at("without_line.0.is_weighed") == "true"

    expect_to_come(weigh_in(manager, a, [(50, 2_500)], more_to_come: true), [(30, 1_500)])
    expect set_line(manager, "small", line_of(51, 100, max_ice_minutes: 480)).status() == 200
    expect set_line(manager, "large", line_of(20, 50, max_ice_minutes: 480)).status() == 200
    expect_to_come(manager.get(a), [(60, 2_000)])
  })
}

test "what's to come follows corrections, and not what's processed or rejected" with scenarios {
  with_plant(monday("08:00"), two_lines(max_ice_minutes: 480), (Team { manager, ann, .. }) => {
    a = book_and_start(ann, pond_of(7_000))
    wait_until(monday("09:00"))
    expect_to_come(weigh_in(manager, a, [(30, 20_000)], more_to_come: true), [])
    expect_to_come(correct_load(manager, a, load: 0, 2_000), [(30, 5_000)])

    wait_until(monday("09:30"))
    reply = correct_load(manager, a, load: 1, 500)
    expect reply.text_at("loads.1.arrived") == monday("09:00")
    expect_to_come(reply, [(30, 4_500)])
    expect_to_come(settle(manager, a, load: 1, kg: 500, "rejected"), [(30, 4_500)])
    expect settle(manager, a, load: 2, kg: 1, "rejected").status() == 404

    // Once it's closed, a load that's added still came with the one before it.
    _ = weigh_in(manager, a, [], more_to_come: false)
    expect correct_load(manager, a, load: 2, 100).text_at("loads.2.arrived") == monday("09:00")
  })
}

test "a draining harvest has no loads until a truck brings one" with scenarios {
  with_plant(monday("08:00"), two_lines(max_ice_minutes: 480), (Team { manager, ann, .. }) => {
    a = book_and_start(ann, pond_of(7_000))
    wait_until(monday("09:00"))
    for fate in ["processed", "rejected"] {
      expect_conflict(settle(manager, a, load: 0, kg: 1, fate), "wrong_status")
    }

    expect_conflict(correct_load(manager, a, load: 0, 100), "wrong_status")
    for loads in [List<(Int, Int)>(), List.filled(11, (30, 10))] {
      expect weigh_in(manager, a, loads, more_to_come: true).status() == 400
    }

    expect manager.post(
      "{a}/arrival",
      `{"loads":[{"count_per_kg":30,"kg":1}],"more_to_come":"yes"}`,
    ).status() == 400
    expect ledger(manager) == [0, 0, 0, 0]
  })
}

test "a harvest has at most 50 loads, and can still be closed" with scenarios {
  with_plant(monday("08:00"), two_lines(max_ice_minutes: 480), (Team { manager, ann, .. }) => {
    a = book_and_start(ann, pond_of(7_000))
    wait_until(monday("09:00"))
    for _ in 0..5 {
      expect weigh_in(manager, a, List.filled(10, (30, 10)), more_to_come: true).status() == 200
    }

    expect_conflict(weigh_in(manager, a, [(30, 10)]), "too_many")
    expect_to_come(manager.get(a), [(30, 6_500)])
    expect correct_load(manager, a, load: 50, 10).status() == 404
    expect outcome(weigh_in(manager, a, [])) == "arrived"
    expect correct_load(manager, a, load: 49, 10).status() == 200
      and correct_load(manager, a, load: 50, 10).status() == 404
    expect ledger(manager) == [500, 0, 500, 0]
  })
}

test "of trucks and a close that race, each is counted once or refused" with scenarios {
  with_plant((Team { manager, ann, .. }) => {
    a = book_and_start(ann, pond_of(5_000))
    replies = simulate(only: [], () => tasks.map_index(3, i => {
      if i == 0 {
        weigh_in(manager, a, [(30, 100)])
      } else {
        weigh_in(manager, a, [(30, 100)], more_to_come: true)
      }
    }))

    outcomes = replies.map(outcome)
    expect outcomes[0] == "arrived"
      and outcomes[1..].all(each => each is "draining" | "wrong_status")
    load_count = 1 + outcomes.count(each => each == "draining")
    expect manager.get(a).body == replies[0].body and replies[0].int_at("loads.size") == load_count
    expect ledger(manager) == [100 * load_count, 0, 100 * load_count, 0]
  })
}

// ## News from the pond

test "a forecast replaces what's to come, and earlier loads never come off it" with scenarios {
  with_plant(monday("08:00"), two_lines(max_ice_minutes: 480), (Team { manager, ann, bo }) => {
    a = book_and_start(ann, pond_of(7_000))
    b = propose(bo, pond_of(7_000))
    expect outcome(confirm(bo, b, monday("15:00"))) == "confirmed"
    wait_until(monday("09:00"))
    _ = weigh_in(manager, a, [(30, 2_000)], more_to_come: true)
    expect_to_come(forecast(manager, a, [(30, 6_000)]), [(30, 6_000)])
    expect queue_of(manager)[1] == "#0 unweighed 6000 kg 09:00-17:00"
    expect not is_all_fresh(manager) and advice(manager) == [b]

    expect forecast(manager, a, [(30, 3_000)]).int_at("max_kg") == 7_000
    expect is_all_fresh(manager)
    expect outcome(confirm(bo, b, monday("13:00"))) == "confirmed"
    expect_to_come(correct_load(manager, a, load: 0, 1_800), [(30, 3_000)])
    expect_to_come(weigh_in(manager, a, [(30, 1_000)], more_to_come: true), [(30, 2_000)])
  })
}

test "a forgotten load comes off a forecast only if the load before it does" with scenarios {
  with_plant(monday("08:00"), two_lines(max_ice_minutes: 480), (Team { manager, ann, .. }) => {
    a = book_and_start(ann, pond_of(7_000))
    wait_until(monday("09:00"))
    _ = weigh_in(manager, a, [(30, 2_000)], more_to_come: true)
    _ = forecast(manager, a, [(30, 3_000)])
    expect_to_come(correct_load(manager, a, load: 1, 500), [(30, 3_000)])
    expect_to_come(weigh_in(manager, a, [(30, 1_000)], more_to_come: true), [(30, 2_000)])
    expect_to_come(correct_load(manager, a, load: 3, 500), [(30, 1_500)])
  })
}

test "what's to come arrives when it's due, until the harvest is closed" with scenarios {
  with_plant(monday("08:00"), two_lines(max_ice_minutes: 480), (Team { manager, ann, .. }) => {
    a = book_and_start(ann, pond_of(7_000))
    wait_until(monday("08:30"))
    _ = weigh_in(manager, a, [(30, 2_000)], more_to_come: true)
    expect queue_of(manager)
      == ["#0 weighed 2000 kg 08:30-10:30", "#0 unweighed 5000 kg 09:00-15:30"]
    expect_to_come(forecast(manager, a, due: monday("13:00")), [(30, 5_000)])
    expect queue_of(manager)[1] == "#0 unweighed 5000 kg 13:00-18:00" and not is_all_fresh(manager)

    wait_until(monday("08:45"))
    closed = weigh_in(manager, a, [])
    expect closed.text_at("arrived") == monday("08:45")
      and closed.text_at("loads.0.arrived") == monday("08:30")
    expect is_all_fresh(manager)
    expect_conflict(forecast(manager, a, due: monday("13:00")), "wrong_status")
  })
}

test "a forecast keeps the field that it leaves out, even after a restart" with scenarios {
  with_plant(monday("08:00"), two_lines(max_ice_minutes: 480), (Team { manager, ann, .. }) => {
    a = book_and_start(ann, pond_of(7_000))
    wait_until(monday("09:00"))
    _ = weigh_in(manager, a, [(30, 2_000)], more_to_come: true)
    both = forecast(manager, a, [(60, 900), (30, 800)], due: monday("10:00"))
    expect_to_come(both, [(60, 900), (30, 800)])
    expect weigh_in(manager, a, [(30, 300)], more_to_come: true).text_at("due") == monday("10:00")
    expect_to_come(forecast(manager, a, due: monday("11:00")), [(60, 900), (30, 500)])

    kill_and_restart()
    expect_to_come(manager.get(a), [(60, 900), (30, 500)])
    expect forecast(manager, a, [(30, 100)]).text_at("due") == monday("11:00")
  })
}

test "a forecast is the manager's, of a draining harvest, and due within a week" with scenarios {
  with_plant(monday("08:00"), two_lines(max_ice_minutes: 480), (Team { manager, ann, bo }) => {
    a = book_and_start(ann, pond_of(7_000))
    b = propose(bo, pond_of(7_000))
    wait_until(monday("09:00"))
    expect forecast(manager, a).status() == 400
    for loads in [List.filled(11, (30, 10)), List.filled(1, (30, 0))] {
      expect forecast(manager, a, loads).status() == 400
    }

    for due in [monday("08:59"), march(15, "09:01"), "9999-12-31T00:00:00Z"] {
      expect forecast(manager, a, due: due).status() == 400
      expect forecast(manager, a, [], due).status() == 400
    }

    expect forecast(ann, a, []).status() == 403
    expect_conflict(forecast(manager, b, []), "wrong_status")
    expect forecast(manager, "/harvests/missing", []).status() == 404
    expect_to_come(manager.get(a), [(30, 7_000)])
    for due in [march(15, "09:00"), monday("09:00")] {
      expect forecast(manager, a, due: due).text_at("due") == due
    }
  })
}

test "a pond with nothing to come is still draining" with scenarios {
  with_plant(monday("08:00"), two_lines(max_ice_minutes: 480), (Team { manager, ann, .. }) => {
    a = book_and_start(ann, pond_of(7_000))
    wait_until(monday("09:00"))
    expect_to_come(forecast(manager, a, []), [])
    expect queue_of(manager).is_empty()
    expect_conflict(manager.post("{a}/cancel", ""), "wrong_status")
  })
}

test "a truck that races a forecast comes off it only if it's saved second" with scenarios {
  with_plant((Team { manager, ann, .. }) => {
    a = book_and_start(ann, pond_of(5_000))
    replies = simulate(only: [], () => tasks.map_index(2, i => {
      if i == 0 {
        weigh_in(manager, a, [(30, 100)], more_to_come: true)
      } else {
        forecast(manager, a, [(30, 900)])
      }
    }))

    truck_was_first = replies[1].body.contains(`"loads"`)
    expect_to_come(replies[0], [(30, if truck_was_first { 4_900 } else { 800 })])
    expect_to_come(manager.get(a), [(30, if truck_was_first { 900 } else { 800 })])
    expect ledger(manager) == [100, 0, 100, 0]
  })
}

// ## Slips at the dock

test "a harvest that was closed by mistake is reopened, and takes its next truck" with scenarios {
  with_plant(monday("08:00"), two_lines(max_ice_minutes: 480), (Team { manager, ann, bo }) => {
    (a, b) = (propose(ann, pond_of(7_000)), propose(bo, pond_of(6_000)))
    expect act(manager, a, "start") == "draining"
    wait_until(monday("09:00"))
    closed = weigh_in(manager, a, [(30, 1_000)])
    expect outcome(closed) == "arrived"

    reply = reopen(manager, a)
    expect_draining(reply, monday("08:00"), is_forced: false)
    expect reply.json_at("loads") == closed.json_at("loads") and reply.body.count(`"arrived"`) == 1
    expect_to_come(reply, [(30, 6_000)])
    expect reply.text_at("due") == monday("09:00")
    expect queue_of(manager)
      == ["#0 weighed 1000 kg 09:00-10:00", "#0 unweighed 6000 kg 09:00-16:00"]
    expect ledger(manager) == [1_000, 0, 1_000, 0]
    expect_conflict(confirm(bo, b, monday("09:00")), "too_long_on_ice")

    kill_and_restart()
    wait_until(monday("10:00"))
    last = weigh_in(manager, a, [(30, 5_500)])
    expect outcome(last) == "arrived" and last.text_at("arrived") == monday("10:00")
    expect last.text_at("loads.0.arrived") == monday("09:00")
      and last.text_at("loads.1.arrived") == monday("10:00")
    expect ledger(manager) == [6_500, 0, 6_500, 0]
  })
}

test "a reopened harvest goes back to its estimate, and takes back its room" with scenarios {
  with_plant(monday("08:00"), two_lines(max_ice_minutes: 480), (Team { manager, ann, bo }) => {
    (a, b) = (propose(ann, pond_of(7_000)), propose(bo, pond_of(6_000)))
    expect act(manager, a, "start") == "draining"
    expect_to_come(forecast(manager, a, [(30, 4_000)]), [(30, 4_000)])
    expect forecast(manager, a, due: monday("09:30")).status() == 200
    wait_until(monday("09:00"))
    expect outcome(weigh_in(manager, a, [(30, 1_000)])) == "arrived"
    expect_booked(confirm(bo, b, monday("09:00")), "09:00")

    expect reopen(ann, a).status() == 403
    reply = reopen(manager, a)
    expect_to_come(reply, [(30, 6_000)])
    expect reply.text_at("due") == monday("09:00") and advice(manager) == [b]
    for harvest in [a, b] { expect_conflict(reopen(manager, harvest), "wrong_status") }
    expect_conflict(manager.post("{a}/postpone", ""), "wrong_status")
    expect reopen(manager, "/harvests/missing").status() == 404
  })
}

test "of reopenings and a truck that race, one reopens it, and no load is lost" with scenarios {
  with_plant(team => {
    (manager, a) = (team.manager, deliver(team, 300))
    replies = simulate(only: [], () => tasks.map_index(3, i => {
      if i == 0 {
        weigh_in(manager, a, [(30, 100)], more_to_come: true)
      } else {
        reopen(manager, a)
      }
    }))

    outcomes = replies.map(outcome)
    expect outcomes[0] is "draining" | "wrong_status"
    expect outcomes[1..].sorted() == ["draining", "wrong_status"]
    received = if outcomes[0] == "draining" { 400 } else { 300 }
    expect_to_come(manager.get(a), [(30, 1_000 - received)])
    expect ledger(manager) == [received, 0, received, 0]
  })
}

test "a start that was recorded too late is corrected, and its shrimp shows as late"
    with scenarios {
  with_plant(monday("08:00"), two_lines(max_ice_minutes: 480), (Team { manager, ann, .. }) => {
    a = propose(ann, pond_of(4_000, travel_minutes: 300))
    expect_conflict(correct_start(manager, a, monday("08:00")), "wrong_status")
    wait_until(monday("13:00"))
    expect act(manager, a, "start") == "draining"
    weighed = weigh_in(manager, a, [(30, 4_000)])
    expect queue_of(manager) == ["#0 weighed 4000 kg 13:00-17:00"]
    expect first_deadline(manager) == monday("21:00")

    expect correct_start(ann, a, monday("08:00")).status() == 403
    reply = correct_start(manager, a, monday("08:00"))
    expect outcome(reply) == "arrived" and reply.text_at("start") == monday("08:00")
    expect first_deadline(manager) == monday("16:00") and not is_all_fresh(manager)
    expect reply.json_at("loads") == weighed.json_at("loads")
    expect ledger(manager) == [4_000, 0, 4_000, 0]

    wait_until(monday("13:30"))
    for at in [monday("13:01"), "2027-02-28T13:30:00+07:00", march(1, "13:29")] {
      expect correct_start(manager, a, at).status() == 400
    }

    expect manager.put("{a}/start", `{}`).status() == 400
    expect correct_start(manager, "/harvests/missing", monday("13:00")).status() == 404
    expect correct_start(manager, a, march(1, "13:30")).status() == 200
    expect correct_start(manager, a, monday("13:00")).body == weighed.body
  })
}

test "due follows a corrected start unless the manager gave one, and forced_start stays"
    with scenarios {
  with_plant(monday("08:00"), two_lines(max_ice_minutes: 480), (Team { manager, ann, .. }) => {
    a = propose(ann, pond_of(4_000))
    expect_booked(confirm(ann, a, monday("10:00")), "10:00")
    expect act(ann, a, "postpone") == "postponed"
    expect_draining(tell_of_start(ann, a), monday("08:00"), is_forced: true)

    wait_until(monday("08:30"))
    expect correct_start(manager, a, monday("08:31")).status() == 400
    later = correct_start(manager, a, monday("08:20"))
    expect_draining(later, monday("08:20"), is_forced: true)
    expect later.text_at("due") == monday("09:20")

    expect forecast(manager, a, due: monday("11:00")).status() == 200
    earlier = correct_start(manager, a, monday("07:00"))
    expect_draining(earlier, monday("07:00"), is_forced: true)
    expect earlier.text_at("due") == monday("11:00")
    expect queue_of(manager) == ["#0 unweighed 4000 kg 11:00-15:00"]
    expect first_deadline(manager) == monday("15:00")
    expect_conflict(manager.post("{a}/postpone", ""), "wrong_status")

    kill_and_restart()
    expect ann.get(a).body == earlier.body
  })
}

test "a start can't be corrected to after the first truck, or after a close with no loads"
    with scenarios {
  has_truck = each(false, true)
  with_plant(monday("08:00"), two_lines(max_ice_minutes: 480), (Team { manager, ann, .. }) => {
    a = propose(ann, pond_of(4_000))
    expect act(manager, a, "start") == "draining"
    wait_until(monday("09:00"))
    _ = if has_truck {
      weigh_in(manager, a, [(30, 100)], more_to_come: true)
    } else {
      weigh_in(manager, a, [])
    }

    wait_until(monday("10:00"))
    if has_truck {
      expect weigh_in(manager, a, [(30, 100)], more_to_come: true).status() == 200
    }

    expect correct_start(manager, a, monday("09:01")).status() == 400
    expect correct_start(manager, a, monday("09:00")).text_at("start") == monday("09:00")
  })
}

test "a truck that races a corrected start is kept, and is on ice from that start" with scenarios {
  with_plant((Team { manager, ann, .. }) => {
    a = book_and_start(ann, pond_of(1_000))
    replies = simulate(only: [], () => tasks.map_index(2, i => {
      if i == 0 {
        weigh_in(manager, a, [(30, 900)])
      } else {
        correct_start(manager, a, march(1, "15:00"))
      }
    }))

    expect replies.all(reply => reply.status() == 200) and outcome(ann.get(a)) == "arrived"
    expect first_deadline(manager) == march(1, "21:00") and ledger(manager) == [900, 0, 900, 0]
  })
}

// ## Against a plain version

fn estimate_for(pond: Pond) -> Estimate {
  Estimate {
    pond: "Ao Cà Mau",
    min_kg: 100,
    max_kg: pond.max_kg(),
    sizes: pond.sizes().map(((count_per_kg, percent)) => Share { count_per_kg, percent }),
    travel_minutes: pond.travel_minutes(),
  }
}

// Returns whether the server accepted it.
fn take_step(manager: TestClient, buyer: TestClient, harvest: Str, step: Step, now: Int) -> Bool {
  reply = match step.action {
    :revise(pond, by_manager) =>
      revise(if by_manager { manager } else { buyer }, harvest, estimate_for(pond))
    :confirm(half_hours_ahead) =>
      confirm(buyer, harvest, plant_time.format(now + half_hours_ahead * 30))
    :postpone => buyer.post("{harvest}/postpone", "")
    :cancel => buyer.post("{harvest}/cancel", "")
    :start(by_manager, already_draining, half_hours_ago) => {
      client = if by_manager { manager } else { buyer }
      earlier = plant_time.format(now - half_hours_ago * 30)
      at: Str? = if half_hours_ago > 0 { earlier } else { none }
      if already_draining {
        tell_of_start(client, harvest, at)
      } else {
        ask_to_start(client, harvest, at)
      }
    }
    :weigh_in(haul, true) => weigh_in(manager, harvest, haul.weights(), more_to_come: true)
    :weigh_in(haul, false) => weigh_in(manager, harvest, haul.weights())
    :forecast(haul, half_hours_ahead) => {
      due = half_hours_ahead.map(ahead => plant_time.format(now + ahead * 30))
      forecast(manager, harvest, haul.map(given => given.weights()), due)
    }
    :reopen => reopen(manager, harvest)
    :correct_start(half_hours_ago) => {
      reply = correct_start(manager, harvest, plant_time.format(now - half_hours_ago * 30))
      if manager.get(harvest).text_at("status") is "draining" | "arrived" {
        expect reply.status() is 200 | 400
      } else {
        expect_conflict(reply, "wrong_status")
      }

      return reply.status() == 200
    }
    :correct(number, is_small, hundreds) => {
      count_per_kg = if is_small { 50 } else { 30 }
      correct_load(manager, harvest, number, hundreds * 100, count_per_kg: count_per_kg)
    }
    :settle(is_second, hundreds, is_rejected) => {
      fate = if is_rejected { "rejected" } else { "processed" }
      settle(manager, harvest, load: Int(is_second), kg: (hundreds + 1) * 100, fate)
    }
    :set_hour(hours_ahead, rate) =>
      set_hours(manager, "large", plant_time.format((now / 60 + hours_ahead) * 60), [rate * 500])
    :move_medium(true) => {
      _ = set_line(manager, "large", line_of(20, 34))
      set_line(manager, "small", line_of(35, 100))
    }
    :move_medium(false) => {
      _ = set_line(manager, "small", line_of(41, 100))
      set_line(manager, "large", line_of(20, 40))
    }
    :wait(half_hours) => {
      wait(30m * half_hours)
      return true
    }
    :restart => {
      kill_and_restart()
      return true
    }
  }

  expect if step.action.is_malformed() {
    reply.status() == 400
  } else {
    reply.status() is 200 | 404 | 409
  }

  reply.status() == 200
}

fn expect_same_offers(buyer: TestClient, harvest: Str, step: Step, plain: PlainService) {
  offered = offered_starts(buyer.get("{harvest}/offers"))
  for half_hours_ahead in 1..=3 {
    can_be_confirmed = plain.after(Step { ..step, action: :confirm(half_hours_ahead) }) is not none
    expect offered.has(plant_time.format(plain.now + half_hours_ahead * 30)) == can_be_confirmed
  }
}

fn expect_same_projection(manager: TestClient, harvests: [Text], plain: PlainService) {
  expect is_all_fresh(manager) == plain.is_fresh()

  reply = manager.get("/projection")
  var shown = List<(Text, Int, Text)>()
  for line in 0..2 {
    for i in 0..reply.int_at("queues.{line}.loads.size") {
      load = "queues.{line}.loads.{i}"
      harvest = "/harvests/{reply.text_at("{load}.harvest_id")}"
      shown.push((harvest, reply.int_at("{load}.kg"), reply.text_at("{load}.finishes")))
    }
  }

  finishes = model.finishes(plain.lines, plain.loads(), plain.now)
  expected = plain.loads().map(load => {
    (copy harvests[load.harvest], Int(load.kg), plant_time.format(finishes[load.number]))
  })

  expect shown.sorted() == expected.sorted()

  // If the advice is followed, the only late loads are those that no postponing could save.
  advised = advice(manager)
  kept = plain.loads().filter(load => not advised.has(harvests[load.harvest]))
  started = plain.loads().filter(load => plain.harvests[load.harvest].status != "confirmed")
  expect model.late_loads(plain.lines, kept, plain.now)
    == model.late_loads(plain.lines, started, plain.now)
  expect started.all(load => kept.has(load)) and (advised.is_empty() or not plain.is_fresh())
  if plain.advice() is some(positions) {
    expect advised == positions.map(position => copy harvests[position])
  }
}

fn expect_same_harvest(shown: Reply, plain: PlainService, expected: PlainHarvest) {
  expect shown.text_at("status") == expected.status
  expect json.decode<Estimate>(shown.body) == estimate_for(expected.pond)
  if expected.status is "confirmed" | "draining" | "arrived" {
    expect shown.text_at("start") == plant_time.format(expected.start)
  }

  expect shown.json_at("forced_start") == "{expected.forced_start}"
  for number, load in expected.loads {
    expect shown.text_at("loads.{number}.arrived") == plant_time.format(load.arrived)
  }

  if expected.status == "arrived" {
    expect shown.text_at("arrived") == plant_time.format(expected.arrived)
  }

  if expected.status == "draining" {
    expect_to_come(shown, plain.to_come(expected))
    expect shown.text_at("due") == plant_time.format(expected.due())
  }
}

fn compare_with_plain(ponds: [Pond], steps: [Step]) {
  with_plant((Team { manager, ann, bo }) => {
    buyers = [ann, bo, ann, bo]
    harvests = List.filled_by(4, i => propose(buyers[i], estimate_for(ponds[i])))
    var plain = PlainService(ponds, Clock.now().seconds() / 60)

    // Each harvest first tries to book, so that the steps begin with a busy plant.
    bookings = List.filled_by(4, i => Step { harvest: i, action: :confirm(i) })
    for step in bookings + steps {
      (buyer, harvest) = (buyers[step.harvest], harvests[step.harvest])
      next = plain.after(step)
      expect take_step(manager, buyer, harvest, step, plain.now) == (next is not none)
      plain = next else plain
      expect_same_harvest(buyer.get(harvest), plain, plain.harvests[step.harvest])
      expect ledger(manager) == plain.ledger()
      expect_same_offers(buyer, harvest, step, plain)
      expect_same_projection(manager, harvests, plain)
    }
  })
}

// The proofs stop at the handlers, so this is what checks that they pass on what was asked.
test "the server agrees with a plain version after every step" (ponds: [Pond; 4], steps: [Step; 24])
    with scenarios {
  set_time_limit(2m)
  compare_with_plain(ponds, steps)
}

// Steps that are left to chance seldom bring one pond several trucks.
test "the server agrees with a plain version as two ponds come in" (
  ponds: [Pond; 4],
  rounds: [(Haul, Action, Action); 8],
) with scenarios {
  set_time_limit(2m)
  var steps = List.filled_by(2, harvest => Step { harvest, action: :start(true, false, 1) })
  for i, (haul, first, second) in rounds {
    for action in [Action.weigh_in(haul, true), first, second] {
      steps.push(Step { harvest: i % 2, action })
    }
  }

  compare_with_plain(ponds, steps)
}

// Nor do they often revise a confirmed harvest while a load is late.
test "the server agrees with a plain version as estimates are revised and a line slows" (
  ponds: [Pond; 4],
  rounds: [(Few, Few, Pond, Several); 8],
) with scenarios {
  set_time_limit(2m)
  var steps = List<Step>()
  for (harvest, hours_ahead, pond, weight) in rounds {
    for action in [
      Action.revise(pond, by_manager: false),
      :set_hour(hours_ahead, rate: 0),
      :revise(Pond { ..pond, weight }, by_manager: true),
    ] {
      steps.push(Step { harvest, action })
    }
  }

  compare_with_plain(ponds, steps)
}

// Nor one that's overdue, in a plant that has room to spare.
test "the server agrees with a plain version as overdue harvests are revised" (
  travels: [Few; 4],
  rounds: [(Few, Few, Pond, Action); 8],
) with scenarios {
  set_time_limit(2m)
  var steps = List<Step>()
  for (harvest, half_hours, pond, action) in rounds {
    for each_action in [Action.wait(half_hours), :revise(pond, by_manager: false), action] {
      steps.push(Step { harvest, action: each_action })
    }
  }

  compare_with_plain(travels.map(travel => Pond { weight: 0, is_mixed: true, travel }), steps)
}

// Nor do they often close a harvest, and then put a slip right.
test "the server agrees with a plain version as slips at the dock are put right" (
  ponds: [Pond; 4],
  rounds: [(Action, Haul, Few, Several, Action); 6],
) with scenarios {
  set_time_limit(2m)
  var steps = List.filled_by(2, harvest => Step { harvest, action: :start(true, false, 1) })
  for i, (while_open, haul, half_hours, ago, while_closed) in rounds {
    for action in [
      while_open,
      :weigh_in(haul, false),
      :wait(half_hours),
      :correct_start(ago),
      while_closed,
      :reopen,
    ] {
      steps.push(Step { harvest: i % 2, action })
    }
  }

  compare_with_plain(ponds, steps)
}

// ## Privacy

test "a buyer can't tell that another has entered an estimate" with scenarios {
  set_time_limit(5m)
  two_worlds.run(with_server, worlds => {
    Team { ann, bo, .. } = set_up_plant()
    own = book(bo, pond_of(1_000), march(2, "06:00"))
    _ = worlds.secretly(
      owner: ann,
      outsiders: [bo, anonymous()],
      () => try_propose(ann, pond_of(5_000)),
    )
    expect outcome(revise(bo, own, pond_of(5_000))) == "confirmed"
    worlds.also_get(["/harvests?limit=1", "/harvests?status=proposed"])
  })
}

// Both worlds book the same room, since a buyer is meant to notice that.
fn book_pond(buyer: TestClient, pond: Str, min_kg: Int) -> Reply {
  harvest = propose(buyer, Estimate { ..pond_of(4_000), pond, min_kg })
  confirm(buyer, harvest, march(1, "16:00"))
}

type Trouble = nothing_wrong | line_slows | line_goes | comes_in_heavy

test "no reply or refusal says which pond takes up the room" with scenarios {
  set_time_limit(5m)
  trouble = each(Trouble.all)
  two_worlds.run(with_server, worlds => {
    Team { manager, ann, bo } = set_up_plant()
    own = book(bo, pond_of(1_000), march(1, "17:00"))
    secret = worlds.secretly_either(
      owner: ann,
      outsiders: [bo, anonymous()],
      () => book_pond(ann, "Bạc Liêu", 1_000),
      () => book_pond(ann, "Sóc Trăng", 3_000),
    )

    hidden = "/harvests/{secret.text_at("id")}"
    match trouble {
      :nothing_wrong => {}
      :line_slows => _ = set_line(manager, "large", line_of(20, 40, kg_per_hour: 500))
      :line_goes => _ = manager.delete("/lines/large")
      :comes_in_heavy => _ = (act(ann, hidden, "start"), weigh_in(manager, hidden, [(30, 9_000)]))
    }

    too_heavy = propose(bo, pond_of(3_000))
    expect confirm(bo, too_heavy, march(1, "16:00")).status() == 409
    expect revise(bo, own, pond_of(3_000)).status() == 409
    expect revise(bo, hidden, pond_of(3_000)).status() == 404
    _ = (bo.get("{too_heavy}/offers"), bo.get("/projection"), act(bo, own, "start"))
    _ = (act(bo, hidden, "postpone"), act(bo, own, "postpone"))
  })
}

// ## Every route

// Creates one customer, which here is a single buyer. The tests below find each route by
// themselves.
fn set_up_buyer(name: Str) -> Customer {
  manager = log_in("manager")
  _ = set_line(manager, "large", line_of(20, 40))
  _ = set_hours(manager, "large", march(9, "00:00"), [0])
  buyer = add_buyer(manager, name)
  harvest = propose(buyer, Estimate { ..pond_of(1_000), pond: "Ao {name}" })
  _ = confirm(buyer, harvest, march(2, "06:00"))
  _ = revise(buyer, harvest, Estimate { ..pond_of(1_100), pond: "Ao {name}" })
  started = book(buyer, pond_of(100), march(1, "18:00"))
  _ = ask_to_start(buyer, started, march(1, "16:00"))
  _ = weigh_in(manager, started, [(30, 20)], more_to_come: true)
  _ = forecast(manager, started, [(30, 110)])
  _ = weigh_in(manager, started, [(30, 120)])
  _ = reopen(manager, started)
  _ = correct_start(manager, started, march(1, "15:50"))
  _ = weigh_in(manager, started, [(30, 10)])
  _ = settle(manager, started, load: 0, kg: 2, "processed")
  _ = settle(manager, started, load: 0, kg: 1, "rejected")
  _ = correct_load(manager, started, load: 0, 950, processed_kg: 800, rejected_kg: 100)
  Customer {
    people: [buyer],
    staff: [manager],
    staff_only: [
      "/buyers/*",
      "/lines/:name/*",
      "/harvests/:id/arrival",
      "/harvests/:id/forecast",
      "/harvests/:id/reopen",
      "PUT /harvests/:id/start",
      "/harvests/:id/loads/*",
      "/ledger",
    ],
  }
}

test "each route keeps buyers apart" with scenarios {
  set_time_limit(5m)
  access_test.run(with_server, set_up_buyer, [:shared_reply("GET /lines")])
}

// This sends thousands of generated requests, and fails if one breaks a rule in state.stet, causes
// a panic or gets a 500.
test "no sequence of requests breaks a rule" (seed: request_search.Seed) with scenarios {
  request_search.run(with_server, seed, set_up_buyer)
}
