// Recording that a pond has started draining. corrections.tests has the mending of its time.
import tasks
import server/scenarios { wait }
import ./support/answers {
  advice, expect_bad_request, expect_conflict, expect_draining, is_all_fresh, outcome,
}
import ./support/calls {
  act, ask_to_start, confirm, correct_start, reopen, set_hours, set_line, tell_of_start, weigh_in,
}
import ./support/dates { march, monday, wait_until, wednesday }
import ./support/forms { line_of, pond_of }
import ./support/set_up { book, kill_and_restart, one_line, propose, Team, with_plant }

with scenarios

// ## Early, on time or late

test "a buyer starts early only if it fits, but the manager can record any start" {
  with_plant((Team { manager, ann, bo }) => {
    _ = book(ann, pond_of(4_000), march(1, "16:00"))
    (light, heavy) =
      (book(bo, pond_of(1_000), march(2, "06:00")), book(bo, pond_of(1_001), march(2, "06:00")))
    expect act(bo, heavy, "start") == "too_long_on_ice"
    expect act(bo, light, "start") == "draining"
    expect act(manager, heavy, "start") == "draining"
    expect act(manager, propose(bo, pond_of(100)), "start") == "draining"
  })
}

test "a start can be recorded afterward, even when the plant is behind" {
  with_plant((Team { manager, ann, .. }) => {
    harvest = book(ann, pond_of(5_000), march(1, "16:00"))
    _ = set_line(manager, "large", line_of(20, 40, kg_per_hour: 0))
    wait(1h)
    expect ask_to_start(ann, harvest, march(1, "17:01")).status() == 400
    expect ask_to_start(ann, harvest, march(1, "16:20")).text_at("start") == march(1, "16:20")
  })
}

test "the manager can record a start that its buyer was refused" {
  with_plant((Team { manager, ann, .. }) => {
    harvest = book(ann, pond_of(5_000), march(1, "16:30"))
    _ = set_line(manager, "large", line_of(20, 40, kg_per_hour: 900))
    wait(20m)
    at = march(1, "16:10")
    expect outcome(ask_to_start(ann, harvest, at)) == "too_long_on_ice"
    expect advice(manager) == [harvest] and act(manager, harvest, "postpone") == "postponed"
    expect outcome(ask_to_start(ann, harvest, at)) == "wrong_status"
    expect outcome(ask_to_start(manager, harvest, at)) == "draining"
  })
}

test "a harvest has 60 minutes to start, however late that's reported" {
  with_plant(monday("07:00"), one_line(), (Team { manager, ann, bo }) => {
    a = book(ann, pond_of(5_000), monday("08:00"))
    b = propose(bo, pond_of(5_000))
    expect outcome(confirm(bo, b, monday("13:00"))) == "confirmed"
    wait_until(monday("09:00"))
    expect advice(manager) == [b]
    wait_until(monday("09:01"))
    expect advice(manager) == [a]
    expect_conflict(ask_to_start(ann, a), "too_long_on_ice")

    wait_until(monday("09:30"))
    expect_conflict(ask_to_start(ann, a, monday("09:01")), "too_long_on_ice")
    expect_draining(ask_to_start(ann, a, monday("09:00")), monday("09:00"), is_forced: false)
    expect advice(manager) == [b]
  })
}

test "a late start gets the refusals that an early one does, and can be forced too" {
  at = each(monday("07:59"), monday("09:01"))
  with_plant(monday("07:00"), one_line(), (Team { manager, ann, bo }) => {
    a = book(ann, pond_of(5_000), monday("08:00"))
    b = propose(bo, pond_of(5_000))
    expect outcome(confirm(bo, b, wednesday("08:00"))) == "confirmed"
    wait_until(monday("09:01"))
    _ = set_hours(manager, "large", wednesday("09:00"), [0])
    expect_conflict(ask_to_start(ann, a, at), "plant_behind")
    _ = manager.delete("/lines/large")
    expect_conflict(ask_to_start(ann, a, at), "no_line")
    expect_draining(tell_of_start(ann, a, at), at, is_forced: true)
  })
}

test "a start is within the last week, whether it's recorded or corrected" {
  with_plant(monday("08:00"), one_line(max_ice_minutes: 480), (Team { manager, ann, .. }) => {
    a = propose(ann, pond_of(1_000))
    not_this_week = "at has to be within the last week"
    expect_bad_request(ask_to_start(manager, a, march(1, "07:59")), not_this_week)
    week_ago = march(1, "08:00")
    expect_draining(ask_to_start(manager, a, week_ago), week_ago, is_forced: false)

    // Where there's another reason to refuse it as well, that's the one that's given.
    expect_conflict(ask_to_start(manager, a, monday("08:01")), "wrong_status")
    expect_bad_request(correct_start(manager, a, monday("08:01")), not_this_week)
    expect outcome(weigh_in(manager, a, [])) == "arrived"
    after_close = correct_start(manager, a, monday("08:01"))
    expect_bad_request(after_close, "at can't be after the harvest was closed")
  })
}

// ## No-shows

test "a no-show gives way to a harvest that's on time, and can't then start" {
  with_plant(monday("07:00"), one_line(), (Team { manager, ann, bo }) => {
    a = book(ann, pond_of(5_000), monday("08:00"))
    b = propose(bo, pond_of(5_000))
    expect outcome(confirm(bo, b, wednesday("08:00"))) == "confirmed"
    wait_until(wednesday("08:00"))
    expect advice(manager) == [a]
    expect_draining(ask_to_start(bo, b), wednesday("08:00"), is_forced: false)
    expect_conflict(confirm(ann, a, wednesday("08:00")), "too_long_on_ice")
    expect_conflict(ask_to_start(ann, a), "too_long_on_ice")
    expect act(manager, a, "postpone") == "postponed"
    expect is_all_fresh(manager)
  })
}

test "a no-show that fits keeps its room, and can still start" {
  with_plant(monday("07:00"), one_line(), (Team { manager, ann, bo }) => {
    a = book(ann, pond_of(5_000), monday("08:00"))
    b = propose(bo, pond_of(5_000))
    wait_until(wednesday("08:00"))
    expect advice(manager).is_empty() and ann.get(a).text_at("status") == "confirmed"
    expect_conflict(confirm(bo, b, wednesday("08:00")), "too_long_on_ice")
    expect_draining(ask_to_start(ann, a), wednesday("08:00"), is_forced: false)
  })
}

test "a no-show that's confirmed again is an ordinary booking" {
  with_plant(monday("07:00"), one_line(), (Team { manager, ann, bo }) => {
    a = book(ann, pond_of(5_000), monday("08:00"))
    b = propose(bo, pond_of(5_000))
    wait_until(wednesday("08:00"))
    expect outcome(confirm(ann, a, wednesday("08:00"))) == "confirmed"
    expect outcome(confirm(bo, b, wednesday("13:00"))) == "confirmed"
    wait_until(wednesday("09:00"))
    expect advice(manager) == [b]
    expect_draining(ask_to_start(ann, a), wednesday("09:00"), is_forced: false)
  })
}

// ## Ponds that are already draining

test "a pond that's already draining is recorded without room, and isn't postponed" {
  with_plant(monday("07:00"), one_line(), (Team { manager, ann, bo }) => {
    a = book(ann, pond_of(5_000), monday("08:00"))
    b = propose(bo, pond_of(5_000))
    expect confirm(bo, b, monday("13:00")).json_at("forced_start") == "false"
    wait_until(monday("08:00"))
    expect_draining(tell_of_start(ann, a), monday("08:00"), is_forced: false)

    wait_until(monday("08:10"))
    expect_conflict(ask_to_start(bo, b), "too_long_on_ice")
    expect_conflict(bo.post("{b}/start", `{"already_draining":false}`), "too_long_on_ice")
    expect bo.get(b).text_at("status") == "confirmed"
    expect_draining(tell_of_start(bo, b), monday("08:10"), is_forced: true)

    reply = manager.get("/projection")
    expect "/harvests/{reply.text_at("queues.0.loads.1.harvest_id")}" == b
    expect reply.text_at("queues.0.loads.1.finishes") == monday("19:00")
    expect reply.text_at("queues.0.loads.1.deadline") == monday("14:10")
    expect not is_all_fresh(manager) and advice(manager).is_empty()
    expect_conflict(manager.post("{b}/postpone", ""), "wrong_status")

    expect outcome(weigh_in(manager, b, [(30, 5_000)])) == "arrived"
    kill_and_restart()
    expect manager.get(b).json_at("forced_start") == "true"
  })
}

test "a harvest that hasn't started gives way to a forced start" {
  with_plant(monday("07:00"), one_line(), (Team { manager, ann, bo }) => {
    a = book(ann, pond_of(5_000), monday("08:00"))
    b = propose(bo, pond_of(5_000))
    expect outcome(confirm(bo, b, monday("13:00"))) == "confirmed"
    wait_until(monday("07:50"))
    expect_draining(tell_of_start(bo, b), monday("07:50"), is_forced: true)
    expect advice(manager) == [a]
  })
}

test "a pond that was postponed while it was draining can still be reported" {
  with_plant(monday("07:00"), one_line(), (Team { manager, ann, .. }) => {
    a = book(ann, pond_of(5_000), monday("08:00"))
    wait_until(monday("08:05"))
    expect act(manager, a, "postpone") == "postponed"
    wait_until(monday("08:10"))
    expect_conflict(ask_to_start(ann, a, monday("08:00")), "wrong_status")
    expect_draining(tell_of_start(ann, a, monday("08:00")), monday("08:00"), is_forced: true)
    expect is_all_fresh(manager)
  })
}

test "saying that a pond is already draining gets past no other refusal" {
  with_plant(monday("07:00"), one_line(), (Team { manager, ann, bo }) => {
    a = book(ann, pond_of(5_000), monday("08:00"))
    b = propose(bo, pond_of(5_000))
    wait_until(monday("08:00"))
    expect_conflict(tell_of_start(bo, b), "wrong_status")
    expect act(bo, b, "cancel") == "canceled"
    expect_conflict(tell_of_start(bo, b), "wrong_status")
    expect tell_of_start(bo, a).status() == 404
    for at in [monday("08:01"), march(1, "07:59")] {
      expect tell_of_start(ann, a, at).status() == 400
    }

    expect ann.post("{a}/start", `{"already_draining":"yes"}`).status() == 400
    expect_draining(tell_of_start(manager, b), monday("08:00"), is_forced: false)
    expect_conflict(tell_of_start(bo, b), "wrong_status")
  })
}

test "at the limit on open harvests, a postponed pond is left for the manager to record" {
  set_time_limit(2m)
  with_plant(monday("07:00"), one_line(), (Team { manager, ann, bo }) => {
    a = book(ann, pond_of(5_000), monday("08:00"))
    _ = propose(bo, pond_of(5_000))
    c = book(ann, pond_of(1), march(9, "08:00"))
    expect act(ann, c, "postpone") == "postponed"
    for _ in 1..2_000 { _ = book(bo, pond_of(1), march(9, "08:00")) }

    wait_until(monday("08:00"))
    expect_conflict(tell_of_start(ann, c), "too_many")
    expect_conflict(ask_to_start(ann, c), "wrong_status")
    expect_draining(tell_of_start(ann, a), monday("08:00"), is_forced: false)
    expect_draining(ask_to_start(manager, c), monday("08:00"), is_forced: false)

    // Nor does the limit keep the manager from putting a slip right.
    expect outcome(weigh_in(manager, c, [])) == "arrived"
    expect_draining(reopen(manager, c), monday("08:00"), is_forced: false)
    expect_draining(correct_start(manager, c, monday("07:30")), monday("07:30"), is_forced: false)
  })
}

// ## A pond that has started is never postponed

test "nobody can postpone, move or cancel a pond that's being drained" {
  with_plant((Team { manager, ann, .. }) => {
    harvest = book(ann, pond_of(5_000), march(1, "16:00"))
    expect act(ann, harvest, "start") == "draining"
    for client in [ann, manager] {
      for action in ["postpone", "cancel", "start"] {
        expect act(client, harvest, action) == "wrong_status"
      }

      expect outcome(confirm(client, harvest, march(5, "06:00"))) == "wrong_status"
    }
  })
}

test "when a start and a postponement race, only one of them happens" {
  with_plant((Team { manager, ann, .. }) => {
    harvest = book(ann, pond_of(5_000), march(1, "16:00"))
    outcomes = simulate(only: [], () => tasks.map_index(2, i => {
      if i == 0 { act(ann, harvest, "start") } else { act(manager, harvest, "postpone") }
    }))

    expect outcomes == ["draining", "wrong_status"] or outcomes == ["wrong_status", "postponed"]
    expect outcomes.has(ann.get(harvest).text_at("status"))
  })
}

test "when a report of draining and a postponement race, the pond ends up draining" {
  with_plant((Team { manager, ann, .. }) => {
    a = book(ann, pond_of(5_000), march(1, "16:00"))
    outcomes = simulate(only: [], () => tasks.map_index(2, i => {
      if i == 0 { outcome(tell_of_start(ann, a)) } else { act(manager, a, "postpone") }
    }))

    expect outcomes == ["draining", "wrong_status"] or outcomes == ["draining", "postponed"]
    expect_draining(ann.get(a), march(1, "16:00"), is_forced: outcomes.has("postponed"))
  })
}
