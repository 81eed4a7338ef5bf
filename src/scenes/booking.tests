// Finding a time for a harvest, taking it and giving it up.
import tasks
import server/scenarios
import ./support/answers {
  expect_booked, first_deadline, is_all_fresh, offered_starts, outcome, queue_of,
}
import ./support/calls { act, confirm, set_hours, set_line }
import ./support/dates { march, monday }
import ./support/forms { all_of, line_of, mix_of, pond_of }
import ./support/set_up { book, deliver, one_line, propose, Team, with_plant }

with scenarios

// ## Offers

test "the times that are offered are exactly those that can be confirmed" {
  with_plant((Team { manager, ann, bo }) => {
    _ = set_hours(manager, "large", march(2, "18:00"), [0, 0, 0, 500, 500])
    _ = book(ann, pond_of(4_000), march(2, "06:00"))
    harvest = book(bo, pond_of(3_000), march(3, "06:00"))
    reply = bo.get("{harvest}/offers?from={march(2, "00:00").percent_encode()}")
    expect reply.text_at("offers.0.arrives") == march(2, "01:00")
    expect reply.text_at("next") == march(4, "00:00")

    offered = offered_starts(reply)
    expect offered.has(march(2, "04:00")) and not offered.has(march(2, "04:30"))
    for half_hour in 0..96 {
      clock = "{(half_hour / 2 % 24).zero_pad(2)}:{(half_hour % 2 * 30).zero_pad(2)}"
      start = march(2 + half_hour / 48, clock)
      expect (confirm(bo, harvest, start).status() == 200) == offered.has(start)
    }
  })
}

test "offers run from the next half hour to the last bookable one" {
  with_plant((Team { ann, .. }) => {
    harvest = propose(ann, pond_of(1_000))
    for query in ["", "?from=2020-01-01T00:00:00Z"] {
      expect ann.get("{harvest}/offers{query}").text_at("offers.0.start") == march(1, "16:30")
    }

    last_page = ann.get("{harvest}/offers?from=2027-05-30T08:10:00Z")
    expect offered_starts(last_page) == ["2027-05-30T15:30:00+07:00", "2027-05-30T16:00:00+07:00"]
    expect last_page.json_at("next") == "null"
    expect ann.get("{harvest}/offers?from=2027-05-31T00:00:00Z").status() == 400
  })
}

test "a buyer is told if no time could do" {
  with_plant((Team { manager, ann, bo }) => {
    _ = book(ann, pond_of(1_000), march(2, "06:00"))
    tiny = propose(bo, pond_of(100, all_of(101)))
    expect bo.get("{tiny}/offers").text_at("obstacle") == "no_line"

    _ = set_line(manager, "large", line_of(20, 40, kg_per_hour: 100))
    reply = bo.get("{propose(bo, pond_of(100))}/offers")
    expect reply.text_at("obstacle") == "plant_behind" and offered_starts(reply).is_empty()
  })
}

test "a harvest that's canceled, draining or arrived is offered no times" {
  with_plant(team => {
    Team { manager, ann, .. } = team
    (canceled, draining) = (propose(ann, pond_of(100)), book(ann, pond_of(100), march(1, "16:00")))
    _ = (act(ann, canceled, "cancel"), act(ann, draining, "start"))
    for harvest in [canceled, draining, deliver(team, 100)] {
      for client in [ann, manager] {
        reply = client.get("{harvest}/offers")
        expect reply.text_at("obstacle") == "wrong_status" and offered_starts(reply).is_empty()
        expect outcome(confirm(client, harvest, march(5, "06:00"))) == "wrong_status"
      }
    }
  })
}

// ## Confirming

test "a harvest is confirmed only if it's fresh at the top of its range" {
  with_plant((Team { ann, bo, .. }) => {
    _ = book(ann, pond_of(3_000), march(2, "06:00"))
    too_heavy = propose(bo, pond_of(2_001))
    expect outcome(confirm(bo, too_heavy, march(2, "06:00"))) == "too_long_on_ice"
    expect bo.get(too_heavy).text_at("status") == "proposed"
    expect bo.get(book(bo, pond_of(2_000), march(2, "06:00"))).text_at("start") == march(2, "06:00")
  })
}

test "a harvest is refused if it would make someone else's load late" {
  with_plant((Team { ann, bo, .. }) => {
    _ = book(ann, pond_of(5_000), march(2, "06:00"))
    ahead = propose(bo, pond_of(1_000))
    expect outcome(confirm(bo, ahead, march(2, "05:01"))) == "too_long_on_ice"
    expect outcome(confirm(bo, ahead, march(2, "05:00"))) == "confirmed"
  })
}

test "a time is cut to its minute, and a load that finishes at its deadline is fresh" {
  with_plant(monday("08:00"), one_line(max_ice_minutes: 480), (Team { manager, ann, .. }) => {
    expect_booked(confirm(ann, propose(ann, pond_of(7_000)), "2027-03-08T03:00:59Z"), "10:00")
    expect queue_of(manager) == ["#0 unweighed 7000 kg 11:00-18:00"]
    expect first_deadline(manager) == monday("18:00") and is_all_fresh(manager)
  })
}

test "each size queues at its own line" {
  with_plant((Team { ann, .. }) => {
    halves = mix_of([(40, 50), (41, 50)])
    expect outcome(confirm(ann, propose(ann, pond_of(10_001, halves)), march(2, "06:00")))
      == "too_long_on_ice"
    expect outcome(confirm(ann, propose(ann, pond_of(10_000, halves)), march(2, "06:00")))
      == "confirmed"
    tiny = propose(ann, pond_of(100, all_of(101)))
    expect outcome(confirm(ann, tiny, march(5, "06:00"))) == "no_line"
  })
}

test "a harvest that can't be moved keeps its time" {
  with_plant((Team { ann, bo, .. }) => {
    harvest = book(ann, pond_of(5_000), march(2, "06:00"))
    _ = book(bo, pond_of(5_000), march(2, "12:00"))
    expect outcome(confirm(ann, harvest, march(2, "07:00"))) == "confirmed"
    expect outcome(confirm(ann, harvest, march(2, "08:00"))) == "too_long_on_ice"
    for start in [march(1, "15:59"), "2027-05-30T16:01:00+07:00", "9999-12-31T00:00:00Z"] {
      expect confirm(ann, harvest, start).status() == 400
    }

    expect ann.get(harvest).text_at("start") == march(2, "07:00")
    expect outcome(confirm(ann, harvest, "2027-05-30T16:00:00+07:00")) == "confirmed"
  })
}

test "nothing is confirmed while a load on any line is projected to be late" {
  with_plant((Team { manager, ann, bo }) => {
    _ = book(ann, pond_of(5_000), march(2, "06:00"))
    _ = set_hours(manager, "large", march(2, "09:00"), [999])
    later = propose(bo, pond_of(100, all_of(60)))
    expect outcome(confirm(bo, later, march(9, "06:00"))) == "plant_behind"
    _ = set_hours(manager, "large", march(2, "10:00"), [1_001])
    expect outcome(confirm(bo, later, march(9, "06:00"))) == "confirmed"
  })
}

test "of buyers who ask for the same room at once, only those that fit get it" {
  with_plant((Team { ann, bo, .. }) => {
    asks = [ann, bo, ann, bo].map(buyer => (buyer, propose(buyer, pond_of(2_500))))
    replies = simulate(only: [], () => {
      tasks.map_index(4, i => confirm(asks[i].0, asks[i].1, march(2, "06:00")))
    })

    expect replies.map(outcome).sorted()
      == ["confirmed", "confirmed", "too_long_on_ice", "too_long_on_ice"]
  })
}

// ## Postponing and canceling

test "a postponed or canceled harvest gives up its time" {
  with_plant((Team { manager, ann, bo }) => {
    first = book(ann, pond_of(5_000), march(2, "06:00"))
    expect act(bo, first, "postpone") == "not_found"
    expect act(manager, first, "postpone") == "postponed"
    expect act(ann, first, "start") == "wrong_status"
    second = book(bo, pond_of(5_000), march(2, "06:00"))
    expect outcome(confirm(ann, first, march(2, "06:00"))) == "too_long_on_ice"

    expect act(bo, second, "cancel") == "canceled"
    expect outcome(confirm(bo, second, march(5, "06:00"))) == "wrong_status"
    expect outcome(confirm(ann, first, march(2, "06:00"))) == "confirmed"
  })
}
