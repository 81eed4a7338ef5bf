// Putting right what was recorded at the dock.
import tasks
import server/scenarios { wait }
import ./support/answers {
  advice, expect_booked, expect_conflict, expect_draining, expect_to_come, first_deadline,
  is_all_fresh, ledger, outcome, queue_of,
}
import ./support/calls {
  act, confirm, correct_load, correct_start, forecast, reopen, settle, tell_of_start, weigh_in,
}
import ./support/dates { march, monday, wait_until }
import ./support/forms { pond_of }
import ./support/set_up {
  book_and_start, deliver, kill_and_restart, one_line, propose, Team, two_lines, with_plant,
}

with scenarios

// ## Correcting a load

test "a mistyped or forgotten load can be put right" {
  with_plant(team => {
    manager = team.manager
    harvest = deliver(team, 9_000)
    for (load, kg, status, totals) in [
      (0, 899, 400, [9_000, 0, 9_000, 0]),
      (0, 900, 200, [900, 800, 0, 100]),
      (2, 900, 404, [900, 800, 0, 100]),
      (1, 950, 200, [1_850, 1_600, 50, 200]),
    ] {
      reply = correct_load(manager, harvest, load, kg, processed_kg: 800, rejected_kg: 100)
      expect reply.status() == status and ledger(manager) == totals
    }
  })
}

test "a correction puts a finished load back in the queue, or empties it without dropping it" {
  with_plant(monday("08:00"), one_line(max_ice_minutes: 480), (Team { manager, ann, .. }) => {
    a = propose(ann, pond_of(1_000))
    expect act(manager, a, "start") == "draining"
    expect outcome(weigh_in(manager, a, [(30, 1_000)])) == "arrived"
    expect settle(manager, a, load: 0, kg: 1_000, "processed").status() == 200
    expect queue_of(manager).is_empty()

    expect outcome(correct_load(manager, a, load: 0, received_kg: 1_500, processed_kg: 1_000))
      == "arrived"
    expect queue_of(manager) == ["#0 weighed 500 kg 08:00-08:30"]
    expect first_deadline(manager) == monday("16:00")
    expect ledger(manager) == [1_500, 1_000, 500, 0]

    expect correct_load(manager, a, load: 0, received_kg: 0).text_at("loads.0.arrived")
      == monday("08:00")
    expect queue_of(manager).is_empty() and ledger(manager) == [0, 0, 0, 0]
  })
}

test "a load that's corrected or added later arrived with its harvest" {
  with_plant(team => {
    manager = team.manager
    (weighed, empty) = (deliver(team, 9_000), propose(team.bo, pond_of(1_000)))
    _ = act(manager, empty, "start")
    wait(10m)
    expect weigh_in(manager, empty, []).text_at("arrived") == march(1, "16:10")
    wait(10m)
    for (harvest, arrived) in [(weighed, march(1, "16:00")), (empty, march(1, "16:10"))] {
      for number in 0..2 {
        reply = correct_load(
          manager,
          harvest,
          load: number,
          received_kg: 900,
          processed_kg: 800,
          rejected_kg: 100,
        )
        expect reply.text_at("loads.{number}.arrived") == arrived
      }
    }
  })
}

test "what's to come follows corrections, and not what's processed or rejected" {
  with_plant(monday("08:00"), two_lines(max_ice_minutes: 480), (Team { manager, ann, .. }) => {
    a = book_and_start(ann, pond_of(7_000))
    wait_until(monday("09:00"))
    expect_to_come(weigh_in(manager, a, [(30, 20_000)], more_to_come: true), [])
    expect_to_come(correct_load(manager, a, load: 0, received_kg: 2_000), [(30, 5_000)])

    wait_until(monday("09:30"))
    reply = correct_load(manager, a, load: 1, received_kg: 500)
    expect reply.text_at("loads.1.arrived") == monday("09:00")
    expect_to_come(reply, [(30, 4_500)])
    expect_to_come(settle(manager, a, load: 1, kg: 500, "rejected"), [(30, 4_500)])
    expect settle(manager, a, load: 2, kg: 1, "rejected").status() == 404

    // Once it's closed, a load that's added still came with the one before it.
    _ = weigh_in(manager, a, [], more_to_come: false)
    expect correct_load(manager, a, load: 2, received_kg: 100).text_at("loads.2.arrived")
      == monday("09:00")
  })
}

test "a forgotten load comes off a forecast only if the load before it does" {
  with_plant(monday("08:00"), two_lines(max_ice_minutes: 480), (Team { manager, ann, .. }) => {
    a = book_and_start(ann, pond_of(7_000))
    wait_until(monday("09:00"))
    _ = weigh_in(manager, a, [(30, 2_000)], more_to_come: true)
    _ = forecast(manager, a, [(30, 3_000)])
    expect_to_come(correct_load(manager, a, load: 1, received_kg: 500), [(30, 3_000)])
    expect_to_come(weigh_in(manager, a, [(30, 1_000)], more_to_come: true), [(30, 2_000)])
    expect_to_come(correct_load(manager, a, load: 3, received_kg: 500), [(30, 1_500)])
  })
}

// ## Reopening a harvest

test "a harvest that was closed by mistake is reopened, and takes its next truck" {
  with_plant(monday("08:00"), two_lines(max_ice_minutes: 480), (Team { manager, ann, bo }) => {
    (a, b) = (propose(ann, pond_of(7_000)), propose(bo, pond_of(6_000)))
    expect act(manager, a, "start") == "draining"
    wait_until(monday("09:00"))
    closed = weigh_in(manager, a, [(30, 1_000)])
    expect outcome(closed) == "arrived"

    reply = reopen(manager, a)
    expect_draining(reply, monday("08:00"), is_forced: false)
    expect reply.json_at("loads") == closed.json_at("loads") and reply.body.count(`"arrived"`) == 1
    expect_to_come(reply, [(30, 6_000)])
    expect reply.text_at("due") == monday("09:00")
    expect queue_of(manager)
      == ["#0 weighed 1000 kg 09:00-10:00", "#0 unweighed 6000 kg 09:00-16:00"]
    expect ledger(manager) == [1_000, 0, 1_000, 0]
    expect_conflict(confirm(bo, b, monday("09:00")), "too_long_on_ice")

    kill_and_restart()
    wait_until(monday("10:00"))
    last = weigh_in(manager, a, [(30, 5_500)])
    expect outcome(last) == "arrived" and last.text_at("arrived") == monday("10:00")
    expect last.text_at("loads.0.arrived") == monday("09:00")
      and last.text_at("loads.1.arrived") == monday("10:00")
    expect ledger(manager) == [6_500, 0, 6_500, 0]
  })
}

test "a reopened harvest goes back to its estimate, and takes back its room" {
  with_plant(monday("08:00"), two_lines(max_ice_minutes: 480), (Team { manager, ann, bo }) => {
    (a, b) = (propose(ann, pond_of(7_000)), propose(bo, pond_of(6_000)))
    expect act(manager, a, "start") == "draining"
    expect_to_come(forecast(manager, a, [(30, 4_000)]), [(30, 4_000)])
    expect forecast(manager, a, due: monday("09:30")).status() == 200
    wait_until(monday("09:00"))
    expect outcome(weigh_in(manager, a, [(30, 1_000)])) == "arrived"
    expect_booked(confirm(bo, b, monday("09:00")), "09:00")

    expect reopen(ann, a).status() == 403
    reply = reopen(manager, a)
    expect_to_come(reply, [(30, 6_000)])
    expect reply.text_at("due") == monday("09:00") and advice(manager) == [b]
    for harvest in [a, b] { expect_conflict(reopen(manager, harvest), "wrong_status") }
    expect_conflict(manager.post("{a}/postpone", ""), "wrong_status")
    expect reopen(manager, "/harvests/missing").status() == 404
  })
}

test "a harvest that's closed with no loads, and then reopened, has none to correct" {
  with_plant(monday("08:00"), one_line(max_ice_minutes: 480), (Team { manager, ann, .. }) => {
    a = propose(ann, pond_of(4_000))
    expect act(manager, a, "start") == "draining"
    expect weigh_in(manager, a, []).json_at("loads") == "[]"

    reply = reopen(manager, a)
    expect not reply.body.contains(`"loads"`) and not reply.body.contains(`"arrived"`)
    expect_to_come(reply, [(30, 4_000)])
    expect reply.text_at("due") == monday("09:00")
    expect_conflict(correct_load(manager, a, load: 0, received_kg: 100), "wrong_status")
    expect ledger(manager) == [0, 0, 0, 0]
  })
}

test "of reopenings and a truck that race, one reopens it, and no load is lost" {
  with_plant(team => {
    (manager, a) = (team.manager, deliver(team, 300))
    replies = simulate(only: [], () => tasks.map_index(3, i => {
      if i == 0 {
        weigh_in(manager, a, [(30, 100)], more_to_come: true)
      } else {
        reopen(manager, a)
      }
    }))

    outcomes = replies.map(outcome)
    expect outcomes[0] is "draining" | "wrong_status"
    expect outcomes[1..].sorted() == ["draining", "wrong_status"]
    received = if outcomes[0] == "draining" { 400 } else { 300 }
    expect_to_come(manager.get(a), [(30, 1_000 - received)])
    expect ledger(manager) == [received, 0, received, 0]
  })
}

// ## Correcting a start

test "a start that was recorded too late is corrected, and its shrimp shows as late" {
  with_plant(monday("08:00"), two_lines(max_ice_minutes: 480), (Team { manager, ann, .. }) => {
    a = propose(ann, pond_of(4_000, travel_minutes: 300))
    expect_conflict(correct_start(manager, a, monday("08:00")), "wrong_status")
    wait_until(monday("13:00"))
    expect act(manager, a, "start") == "draining"
    weighed = weigh_in(manager, a, [(30, 4_000)])
    expect queue_of(manager) == ["#0 weighed 4000 kg 13:00-17:00"]
    expect first_deadline(manager) == monday("21:00")

    expect correct_start(ann, a, monday("08:00")).status() == 403
    reply = correct_start(manager, a, monday("08:00"))
    expect outcome(reply) == "arrived" and reply.text_at("start") == monday("08:00")
    expect first_deadline(manager) == monday("16:00") and not is_all_fresh(manager)
    expect reply.json_at("loads") == weighed.json_at("loads")
    expect ledger(manager) == [4_000, 0, 4_000, 0]

    wait_until(monday("13:30"))
    for at in [monday("13:01"), "2027-02-28T13:30:00+07:00", march(1, "13:29")] {
      expect correct_start(manager, a, at).status() == 400
    }

    expect manager.put("{a}/start", `{}`).status() == 400
    expect correct_start(manager, "/harvests/missing", monday("13:00")).status() == 404
    expect correct_start(manager, a, march(1, "13:30")).status() == 200
    expect correct_start(manager, a, monday("13:00")).body == weighed.body
  })
}

test "due follows a corrected start unless the manager gave one, and forced_start stays" {
  with_plant(monday("08:00"), two_lines(max_ice_minutes: 480), (Team { manager, ann, .. }) => {
    a = propose(ann, pond_of(4_000))
    expect_booked(confirm(ann, a, monday("10:00")), "10:00")
    expect act(ann, a, "postpone") == "postponed"
    expect_draining(tell_of_start(ann, a), monday("08:00"), is_forced: true)

    wait_until(monday("08:30"))
    expect correct_start(manager, a, monday("08:31")).status() == 400
    later = correct_start(manager, a, monday("08:20"))
    expect_draining(later, monday("08:20"), is_forced: true)
    expect later.text_at("due") == monday("09:20")

    expect forecast(manager, a, due: monday("11:00")).status() == 200
    earlier = correct_start(manager, a, monday("07:00"))
    expect_draining(earlier, monday("07:00"), is_forced: true)
    expect earlier.text_at("due") == monday("11:00")
    expect queue_of(manager) == ["#0 unweighed 4000 kg 11:00-15:00"]
    expect first_deadline(manager) == monday("15:00")
    expect_conflict(manager.post("{a}/postpone", ""), "wrong_status")

    kill_and_restart()
    expect ann.get(a).body == earlier.body
  })
}

test "a start can't be corrected to after the first truck, or after a close with no loads" {
  has_truck = each(false, true)
  with_plant(monday("08:00"), two_lines(max_ice_minutes: 480), (Team { manager, ann, .. }) => {
    a = propose(ann, pond_of(4_000))
    expect act(manager, a, "start") == "draining"
    wait_until(monday("09:00"))
    _ = if has_truck {
      weigh_in(manager, a, [(30, 100)], more_to_come: true)
    } else {
      weigh_in(manager, a, [])
    }

    wait_until(monday("10:00"))
    if has_truck {
      expect weigh_in(manager, a, [(30, 100)], more_to_come: true).status() == 200
    }

    expect correct_start(manager, a, monday("09:01")).status() == 400
    expect correct_start(manager, a, monday("09:00")).text_at("start") == monday("09:00")
  })
}

test "a truck that races a corrected start is kept, and is on ice from that start" {
  with_plant((Team { manager, ann, .. }) => {
    a = book_and_start(ann, pond_of(1_000))
    replies = simulate(only: [], () => tasks.map_index(2, i => {
      if i == 0 {
        weigh_in(manager, a, [(30, 900)])
      } else {
        correct_start(manager, a, march(1, "15:00"))
      }
    }))

    expect replies.all(reply => reply.status() == 200) and outcome(ann.get(a)) == "arrived"
    expect first_deadline(manager) == march(1, "21:00") and ledger(manager) == [900, 0, 900, 0]
  })
}
