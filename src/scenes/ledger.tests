// Recording kilograms as processed or rejected, and the totals that follow.
import tasks
import server/scenarios
import ./support/answers { ledger, outcome }
import ./support/calls { act, settle, weigh_in }
import ./support/forms { pond_of }
import ./support/set_up { deliver, propose, Team, with_plant }

with scenarios

test "every kilogram received is processed, waiting or rejected" {
  with_plant(team => {
    Team { manager, ann, .. } = team
    expect ledger(manager) == [0, 0, 0, 0]
    (harvest, _) = (deliver(team, 1_200), deliver(team, 300))
    expect settle(manager, harvest, load: 0, kg: 700, "processed").status() == 200
    expect settle(manager, harvest, load: 0, kg: 50, "rejected").status() == 200
    expect outcome(settle(manager, harvest, load: 0, kg: 451, "processed")) == "too_much"
    expect settle(manager, harvest, load: 1, kg: 1, "processed").status() == 404
    expect settle(ann, harvest, load: 0, kg: 1, "processed").status() == 403
    expect outcome(weigh_in(manager, harvest, [(30, 1_200)])) == "wrong_status"
    expect outcome(weigh_in(manager, propose(ann, pond_of(100)), [(30, 100)])) == "wrong_status"

    expect ann.get(harvest).int_at("loads.0.waiting_kg") == 450
    expect ledger(manager) == [1_500, 700, 750, 50]
  })
}

test "recording one load leaves the others, and the ledger counts them all" {
  with_plant(team => {
    manager = team.manager
    (harvest, other) = (propose(team.bo, pond_of(1_000)), deliver(team, 7))
    _ = act(manager, harvest, "start")
    weighed = weigh_in(manager, harvest, [(30, 100), (30, 20)])
    before = (weighed.json_at("loads.0"), manager.get(other).body)
    _ = settle(manager, harvest, load: 1, kg: 5, "processed")
    _ = settle(manager, harvest, load: 1, kg: 3, "rejected")
    expect (manager.get(harvest).json_at("loads.0"), manager.get(other).body) == before
    expect ledger(manager) == [127, 5, 119, 3]
  })
}

test "two reports at once can't process the same kilograms" {
  with_plant(team => {
    harvest = deliver(team, 1_000)
    replies = simulate(only: [], () => {
      tasks.map_index(3, _ => settle(team.manager, harvest, load: 0, kg: 400, "processed"))
    })

    expect replies.map(reply => reply.status()).sorted() == [200, 200, 409]
    expect ledger(team.manager) == [1_000, 800, 200, 0]
  })
}

// This runs many times, each with a crash, a power loss or a disk fault at a different point.
test "whatever fails, a report that's acknowledged is kept, and a retry counts once" {
  with_plant(team => {
    harvest = deliver(team, 1_000)
    senders = ["a", "b"].map(key => team.manager.with_header("idempotency-key", key))
    replies = simulate(
      () => tasks.map_index(2, i => settle(senders[i], harvest, load: 0, kg: 100, "processed"))
    )
    expect ledger(team.manager)[1] >= 100 * replies.count(reply => reply.end is :status(200))

    for sender in senders {
      expect settle(sender, harvest, load: 0, kg: 100, "processed").status() == 200
    }

    expect ledger(team.manager) == [1_000, 200, 800, 0]
  })
}
