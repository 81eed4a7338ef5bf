// The manager's news of what's still to come from a pond.
import tasks
import server/scenarios
import ./support/answers {
  advice, expect_conflict, expect_to_come, is_all_fresh, ledger, outcome, queue_of,
}
import ./support/calls { confirm, correct_load, forecast, weigh_in }
import ./support/dates { march, monday, wait_until }
import ./support/forms { pond_of }
import ./support/set_up { book_and_start, kill_and_restart, propose, Team, two_lines, with_plant }

with scenarios

test "a forecast replaces what's to come, and earlier loads never come off it" {
  with_plant(monday("08:00"), two_lines(max_ice_minutes: 480), (Team { manager, ann, bo }) => {
    a = book_and_start(ann, pond_of(7_000))
    b = propose(bo, pond_of(7_000))
    expect outcome(confirm(bo, b, monday("15:00"))) == "confirmed"
    wait_until(monday("09:00"))
    _ = weigh_in(manager, a, [(30, 2_000)], more_to_come: true)
    expect_to_come(forecast(manager, a, [(30, 6_000)]), [(30, 6_000)])
    expect queue_of(manager)[1] == "#0 unweighed 6000 kg 09:00-17:00"
    expect not is_all_fresh(manager) and advice(manager) == [b]

    expect forecast(manager, a, [(30, 3_000)]).int_at("max_kg") == 7_000
    expect is_all_fresh(manager)
    expect outcome(confirm(bo, b, monday("13:00"))) == "confirmed"
    expect_to_come(correct_load(manager, a, load: 0, received_kg: 1_800), [(30, 3_000)])
    expect_to_come(weigh_in(manager, a, [(30, 1_000)], more_to_come: true), [(30, 2_000)])
  })
}

test "what's to come arrives when it's due, until the harvest is closed" {
  with_plant(monday("08:00"), two_lines(max_ice_minutes: 480), (Team { manager, ann, .. }) => {
    a = book_and_start(ann, pond_of(7_000))
    wait_until(monday("08:30"))
    _ = weigh_in(manager, a, [(30, 2_000)], more_to_come: true)
    expect queue_of(manager)
      == ["#0 weighed 2000 kg 08:30-10:30", "#0 unweighed 5000 kg 09:00-15:30"]
    expect_to_come(forecast(manager, a, due: monday("13:00")), [(30, 5_000)])
    expect queue_of(manager)[1] == "#0 unweighed 5000 kg 13:00-18:00" and not is_all_fresh(manager)

    wait_until(monday("08:45"))
    closed = weigh_in(manager, a, [])
    expect closed.text_at("arrived") == monday("08:45")
      and closed.text_at("loads.0.arrived") == monday("08:30")
    expect is_all_fresh(manager)
    expect_conflict(forecast(manager, a, due: monday("13:00")), "wrong_status")
  })
}

test "a forecast keeps the field that it leaves out, even after a restart" {
  with_plant(monday("08:00"), two_lines(max_ice_minutes: 480), (Team { manager, ann, .. }) => {
    a = book_and_start(ann, pond_of(7_000))
    wait_until(monday("09:00"))
    _ = weigh_in(manager, a, [(30, 2_000)], more_to_come: true)
    both = forecast(manager, a, [(60, 900), (30, 800)], due: monday("10:00"))
    expect_to_come(both, [(60, 900), (30, 800)])
    expect weigh_in(manager, a, [(30, 300)], more_to_come: true).text_at("due") == monday("10:00")
    expect_to_come(forecast(manager, a, due: monday("11:00")), [(60, 900), (30, 500)])

    kill_and_restart()
    expect_to_come(manager.get(a), [(60, 900), (30, 500)])
    expect forecast(manager, a, [(30, 100)]).text_at("due") == monday("11:00")
  })
}

test "a forecast is the manager's, of a draining harvest, and due within a week" {
  with_plant(monday("08:00"), two_lines(max_ice_minutes: 480), (Team { manager, ann, bo }) => {
    a = book_and_start(ann, pond_of(7_000))
    b = propose(bo, pond_of(7_000))
    wait_until(monday("09:00"))
    expect forecast(manager, a).status() == 400
    for loads in [List.filled(11, (30, 10)), List.filled(1, (30, 0))] {
      expect forecast(manager, a, loads).status() == 400
    }

    for due in [monday("08:59"), march(15, "09:01"), "9999-12-31T00:00:00Z"] {
      expect forecast(manager, a, due: due).status() == 400
      expect forecast(manager, a, [], due).status() == 400
    }

    expect forecast(ann, a, []).status() == 403
    expect_conflict(forecast(manager, b, []), "wrong_status")
    expect forecast(manager, "/harvests/missing", []).status() == 404
    expect_to_come(manager.get(a), [(30, 7_000)])
    for due in [march(15, "09:00"), monday("09:00")] {
      expect forecast(manager, a, due: due).text_at("due") == due
    }
  })
}

test "a pond with nothing to come is still draining" {
  with_plant(monday("08:00"), two_lines(max_ice_minutes: 480), (Team { manager, ann, .. }) => {
    a = book_and_start(ann, pond_of(7_000))
    wait_until(monday("09:00"))
    expect_to_come(forecast(manager, a, []), [])
    expect queue_of(manager).is_empty()
    expect_conflict(manager.post("{a}/cancel", ""), "wrong_status")
  })
}

test "a truck that races a forecast comes off it only if it's saved second" {
  with_plant((Team { manager, ann, .. }) => {
    a = book_and_start(ann, pond_of(5_000))
    replies = simulate(only: [], () => tasks.map_index(2, i => {
      if i == 0 {
        weigh_in(manager, a, [(30, 100)], more_to_come: true)
      } else {
        forecast(manager, a, [(30, 900)])
      }
    }))

    truck_was_first = replies[1].body.contains(`"loads"`)
    expect_to_come(replies[0], [(30, if truck_was_first { 4_900 } else { 800 })])
    expect_to_come(manager.get(a), [(30, if truck_was_first { 900 } else { 800 })])
    expect ledger(manager) == [100, 0, 100, 0]
  })
}
