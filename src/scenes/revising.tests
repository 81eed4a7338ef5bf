// Replacing a harvest's estimate.
import json
import tasks
import server/scenarios
import /src/estimate { Estimate, Share }
import ./support/answers {
  advice, expect_booked, expect_conflict, expect_draining, expect_to_come, is_all_fresh,
  offered_starts, outcome, queue_of,
}
import ./support/calls { act, ask_to_start, confirm, revise, set_hours, set_line, weigh_in }
import ./support/dates { march, monday, wait_until }
import ./support/forms { all_of, line_of, pond_of }
import ./support/set_up { book, kill_and_restart, propose, Team, two_lines, with_plant }

with scenarios

const pond_a = Estimate {
  pond: "Ao 1",
  min_kg: 3_000,
  max_kg: 4_000,
  sizes: all_of(30),
  travel_minutes: 60,
}

const pond_b = Estimate { ..pond_a, pond: "Ao B", min_kg: 2_000, max_kg: 3_000 }

const resampled = Estimate {
  pond: "Ao 2",
  min_kg: 4_000,
  max_kg: 5_000,
  sizes: [Share { count_per_kg: 30, percent: 60 }, Share { count_per_kg: 60, percent: 40 }],
  travel_minutes: 90,
}

// ## What a revision changes

test "a revision replaces the estimate, and keeps the harvest's id and place" {
  with_plant(monday("08:00"), two_lines(max_ice_minutes: 480), (Team { manager, ann, bo }) => {
    a = propose(ann, pond_a)
    _ = propose(bo, pond_b)
    _ = propose(ann, pond_b)
    reply = revise(ann, a, resampled)
    expect outcome(reply) == "proposed" and "/harvests/{reply.text_at("id")}" == a
    expect json.decode<Estimate>(reply.body) == resampled
    for path in ["/harvests", "/harvests?status=proposed"] {
      listed = ann.get(path)
      expect listed.int_at("harvests.size") == 2 and listed.json_at("harvests.1") == reply.body
    }

    expect queue_of(manager).is_empty() and queue_of(manager, line: 1).is_empty()
    kill_and_restart()
    expect ann.get(a).body == reply.body
  })
}

test "a confirmed harvest keeps its time, and is projected with its new figures" {
  with_plant(monday("08:00"), two_lines(max_ice_minutes: 480), (Team { manager, ann, .. }) => {
    a = book(ann, pond_a, monday("10:00"))
    expect queue_of(manager) == ["#0 unweighed 4000 kg 11:00-15:00"]
    expect_booked(revise(ann, a, Estimate { ..pond_a, max_kg: 5_000 }), "10:00")
    expect queue_of(manager) == ["#0 unweighed 5000 kg 11:00-16:00"]
    expect_booked(revise(ann, a, resampled), "10:00")
    expect queue_of(manager) == ["#0 unweighed 3000 kg 11:30-14:30"]
    expect queue_of(manager, line: 1) == ["#1 unweighed 2000 kg 11:30-13:30"]
  })
}

test "a lighter estimate leaves room for others" {
  with_plant(monday("08:00"), two_lines(max_ice_minutes: 480), (Team { ann, bo, .. }) => {
    a = book(ann, Estimate { ..pond_a, max_kg: 7_000 }, monday("10:00"))
    b = propose(bo, pond_b)
    expect_conflict(confirm(bo, b, monday("11:00")), "too_long_on_ice")
    expect_booked(revise(ann, a, Estimate { ..pond_a, max_kg: 5_000 }), "10:00")
    expect offered_starts(bo.get("{b}/offers")).has(monday("11:00"))
    expect_booked(confirm(bo, b, monday("11:00")), "11:00")
    expect queue_of(bo) == ["#0 unweighed 3000 kg 12:00-19:00"]
  })
}

test "a revised harvest keeps its turn, and its buyer if the manager revises it" {
  with_plant(monday("08:00"), two_lines(max_ice_minutes: 480), (Team { manager, ann, bo }) => {
    a = book(ann, pond_a, monday("10:00"))
    b = book(bo, pond_b, monday("11:00"))
    expect_booked(revise(ann, a, Estimate { ..pond_a, max_kg: 3_500 }), "10:00")
    _ = set_hours(manager, "large", monday("11:00"), [0, 0])
    expect queue_of(manager)
      == ["#0 unweighed 3500 kg 11:00-16:30", "#0 unweighed 3000 kg 12:00-19:30"]
    expect advice(manager) == [b]

    buyer_id = bo.get(b).text_at("buyer_id")
    reply = revise(manager, b, Estimate { ..pond_b, max_kg: 2_500 })
    expect_booked(reply, "11:00")
    expect reply.text_at("buyer_id") == buyer_id
    expect queue_of(bo) == ["#0 unweighed 2500 kg 12:00-19:00"] and advice(manager).is_empty()
  })
}

test "draining begins with the new figures, which then never change" {
  with_plant(monday("08:00"), two_lines(max_ice_minutes: 480), (Team { manager, ann, .. }) => {
    a = book(ann, pond_a, monday("10:00"))
    heavier = Estimate { ..pond_a, max_kg: 5_000, travel_minutes: 90 }
    expect_booked(revise(ann, a, heavier), "10:00")
    wait_until(monday("10:00"))
    started = ask_to_start(ann, a)
    expect_draining(started, monday("10:00"), is_forced: false)
    expect_to_come(started, [(30, 5_000)])
    expect started.text_at("due") == monday("11:30")

    for client in [ann, manager] { expect_conflict(revise(client, a, pond_a), "wrong_status") }
    expect outcome(weigh_in(manager, a, [(30, 4_800)])) == "arrived"
    for client in [ann, manager] { expect_conflict(revise(client, a, pond_a), "wrong_status") }
    expect json.decode<Estimate>(ann.get(a).body) == heavier
  })
}

test "a postponed harvest can be revised, and a canceled one can't" {
  with_plant(monday("08:00"), two_lines(max_ice_minutes: 480), (Team { manager, ann, .. }) => {
    a = book(ann, pond_a, monday("10:00"))
    expect act(ann, a, "postpone") == "postponed"
    expect outcome(revise(ann, a, Estimate { ..pond_a, max_kg: 6_000 })) == "postponed"
    expect queue_of(manager).is_empty() and queue_of(manager, line: 1).is_empty()
    expect_booked(confirm(ann, a, monday("12:00")), "12:00")
    expect queue_of(manager) == ["#0 unweighed 6000 kg 13:00-19:00"]
    expect act(ann, a, "cancel") == "canceled"
    expect_conflict(revise(ann, a, pond_a), "wrong_status")
  })
}

test "a revision that's another buyer's, or makes no sense, changes nothing" {
  with_plant(monday("08:00"), two_lines(max_ice_minutes: 480), (Team { ann, bo, .. }) => {
    a = propose(ann, pond_a)
    before = ann.get(a).body
    expect revise(bo, a, resampled).status() == 404
    expect revise(ann, "/harvests/missing", resampled).status() == 404
    for (good, bad) in [
      (`"min_kg":3000`, `"min_kg":4001`),
      (`"percent":100`, `"percent":90`),
      (`,"travel_minutes":60`, ""),
      (`"pond"`, `"status":"confirmed","pond"`),
    ] {
      expect ann.put(a, json.encode(pond_a).replace(good, bad)).status() == 400
    }

    expect ann.get(a).body == before
  })
}

// ## Taking more room

test "a confirmed harvest's revision is refused if any load would be late" {
  with_plant(monday("08:00"), two_lines(max_ice_minutes: 480), (Team { manager, ann, bo }) => {
    a = book(ann, pond_a, monday("10:00"))
    _ = book(bo, pond_b, monday("11:00"))
    before = (ann.get(a).body, queue_of(manager))
    for client in [ann, manager] {
      for (estimate, code) in [
        (Estimate { ..pond_a, max_kg: 5_001 }, "too_long_on_ice"),  // Bo's load would be late.
        (Estimate { ..pond_a, max_kg: 7_001, sizes: all_of(60) }, "too_long_on_ice"),
        (Estimate { ..pond_a, max_kg: 3_001, travel_minutes: 121 }, "too_long_on_ice"),
        (Estimate { ..pond_a, sizes: all_of(101) }, "no_line"),
      ] {
        expect_conflict(revise(client, a, estimate), code)
        expect (ann.get(a).body, queue_of(manager)) == before
      }
    }

    expect_booked(revise(ann, a, Estimate { ..pond_a, max_kg: 5_000 }), "10:00")
    expect is_all_fresh(manager)
  })
}

test "a harvest that has no time can be revised to figures that wouldn't fit" {
  with_plant(monday("08:00"), two_lines(max_ice_minutes: 480), (Team { manager, ann, bo }) => {
    a = book(ann, pond_a, monday("10:00"))
    _ = book(bo, pond_b, monday("11:00"))
    expect act(ann, a, "postpone") == "postponed"
    _ = set_line(manager, "large", line_of(20, 40, kg_per_hour: 0))
    unfit = Estimate { ..pond_a, max_kg: 1_000_000, sizes: all_of(101) }
    expect outcome(revise(ann, a, unfit)) == "postponed"
    expect outcome(revise(ann, propose(ann, pond_a), unfit)) == "proposed"
  })
}

test "while a load is late, a revision is taken only if it needs no more room" {
  with_plant(monday("08:00"), two_lines(max_ice_minutes: 480), (Team { manager, ann, bo }) => {
    a = book(ann, pond_a, monday("10:00"))
    b = book(bo, pond_b, monday("11:00"))
    _ = set_hours(manager, "large", monday("11:00"), [0, 0])
    for estimate in [
      Estimate { ..pond_a, pond: "Ao 2", min_kg: 4_000 },
      Estimate { ..pond_a, sizes: all_of(35) },
      Estimate { ..pond_a, max_kg: 3_500 },
    ] {
      expect_booked(revise(ann, a, estimate), "10:00")
      expect advice(manager) == [b]
    }

    expect_conflict(revise(ann, a, Estimate { ..pond_a, max_kg: 3_501 }), "too_long_on_ice")
    expect_booked(revise(bo, b, Estimate { ..pond_b, max_kg: 2_900 }), "11:00")
    expect queue_of(bo) == ["#0 unweighed 2900 kg 12:00-19:24"]

    // As with a booking, a late load on any line stops a harvest from taking more.
    small = Estimate { ..pond_b, sizes: all_of(60) }
    expect_booked(revise(bo, b, small), "11:00")
    _ = set_hours(manager, "large", monday("13:00"), [0, 0])
    for more in [Estimate { ..small, max_kg: 3_001 }, Estimate { ..small, travel_minutes: 59 }] {
      expect_conflict(revise(bo, b, more), "plant_behind")
    }
  })
}

test "a harvest whose line is gone can be renamed, but can't add a size with no line" {
  with_plant(monday("08:00"), two_lines(max_ice_minutes: 480), (Team { manager, ann, bo }) => {
    a = book(ann, pond_a, monday("10:00"))
    _ = book(bo, pond_b, monday("11:00"))
    _ = manager.delete("/lines/large")
    expect_booked(revise(ann, a, Estimate { ..pond_a, pond: "Ao 2" }), "10:00")
    for more in [Estimate { ..pond_a, max_kg: 4_001 }, Estimate { ..pond_a, sizes: all_of(35) }] {
      expect_conflict(revise(ann, a, more), "no_line")
    }
  })
}

// ## Overdue harvests

test "a no-show that's revised is checked as starting now, and still gives way" {
  with_plant(monday("08:00"), two_lines(max_ice_minutes: 480), (Team { manager, ann, bo }) => {
    a = book(ann, pond_a, monday("10:00"))
    _ = book(bo, pond_b, monday("11:00"))
    wait_until(monday("11:01"))
    expect_conflict(revise(ann, a, Estimate { ..pond_a, max_kg: 4_001 }), "too_long_on_ice")
    expect_booked(revise(ann, a, Estimate { ..pond_a, max_kg: 3_999 }), "10:00")
    _ = set_hours(manager, "large", monday("13:00"), [0])
    expect advice(manager) == [a]
  })
}

test "an overdue harvest's revision has to fit at its booked time too" {
  with_plant(monday("08:00"), two_lines(max_ice_minutes: 480), (Team { manager, ann, bo }) => {
    (a, b) = (
      propose(ann, pond_of(1_000, travel_minutes: 120)),
      propose(bo, pond_of(1_000, travel_minutes: 240)),
    )
    expect_booked(confirm(ann, a, monday("10:00")), "10:00")
    wait_until(monday("08:15"))
    expect act(manager, b, "start") == "draining"

    wait_until(monday("10:20"))
    for client in [ann, manager] {
      for max_kg in [5_000, 3_251] {
        expect_conflict(revise(client, a, pond_of(max_kg, travel_minutes: 120)), "too_long_on_ice")
      }
    }

    expect ann.get(a).int_at("max_kg") == 1_000
    expect_booked(revise(ann, a, pond_of(3_250, travel_minutes: 120)), "10:00")
    expect_draining(ask_to_start(ann, a, monday("10:00")), monday("10:00"), is_forced: false)
    expect queue_of(manager)
      == ["#0 unweighed 3250 kg 12:00-15:15", "#0 unweighed 1000 kg 12:15-16:15"]
    expect is_all_fresh(manager)
  })
}

test "a no-show that's too late for its booked time needs a new one to take more room" {
  with_plant(monday("08:00"), two_lines(max_ice_minutes: 480), (Team { ann, .. }) => {
    a = propose(ann, pond_of(1_000))
    expect_booked(confirm(ann, a, monday("10:00")), "10:00")
    wait_until(monday("18:00"))
    expect_conflict(revise(ann, a, pond_of(1_001)), "too_long_on_ice")
    expect_booked(revise(ann, a, pond_of(900)), "10:00")
    expect_booked(confirm(ann, a, monday("19:00")), "19:00")
    expect_booked(revise(ann, a, pond_of(5_000)), "19:00")
  })
}

// ## Races

test "of revisions and a booking that race for the same room, just one gets it" {
  with_plant((Team { ann, bo, .. }) => {
    start = march(2, "06:00")
    harvests = [
      book(ann, pond_of(2_000), start),
      book(bo, pond_of(2_000), start),
      propose(bo, pond_of(1_000)),
    ]
    replies = simulate(only: [], () => tasks.map_index(3, i => match i {
      0 => revise(ann, harvests[0], pond_of(3_000))
      1 => revise(bo, harvests[1], pond_of(3_000))
      else => confirm(bo, harvests[2], start)
    }))

    expect replies.map(outcome).sorted() == ["confirmed", "too_long_on_ice", "too_long_on_ice"]
    for i, buyer in [ann, bo] {
      shown = buyer.get(harvests[i])
      expect shown.text_at("start") == start
      expect shown.int_at("max_kg") == if replies[i].status() == 200 { 3_000 } else { 2_000 }
    }
  })
}

test "a revision that races a start is either in its forecast or refused" {
  with_plant((Team { manager, ann, .. }) => {
    a = book(ann, pond_of(4_000), march(1, "16:00"))
    replies = simulate(only: [], () => tasks.map_index(2, i => {
      if i == 0 { ask_to_start(ann, a) } else { revise(manager, a, pond_of(5_000)) }
    }))

    expect outcome(replies[1]) is "confirmed" | "wrong_status"
    expect_to_come(replies[0], [(30, if replies[1].status() == 200 { 5_000 } else { 4_000 })])
    expect ann.get(a).body == replies[0].body
  })
}
