// What one buyer can't learn about another's harvests.
import server/scenarios { anonymous, Reply, TestClient }
import server/two_worlds
import /src/estimate { Estimate }
import /src/main { with_server }
import ./support/answers { outcome }
import ./support/calls { act, confirm, revise, set_line, try_propose, weigh_in }
import ./support/dates { march }
import ./support/forms { line_of, pond_of }
import ./support/set_up { book, propose, set_up_plant, Team }

with scenarios

test "a buyer can't tell that another has entered an estimate" {
  set_time_limit(5m)
  two_worlds.run(with_server, worlds => {
    Team { ann, bo, .. } = set_up_plant()
    own = book(bo, pond_of(1_000), march(2, "06:00"))
    _ = worlds.secretly(
      owner: ann,
      outsiders: [bo, anonymous()],
      () => try_propose(ann, pond_of(5_000)),
    )
    expect outcome(revise(bo, own, pond_of(5_000))) == "confirmed"
    worlds.also_get(["/harvests?limit=1", "/harvests?status=proposed"])
  })
}

// Both worlds book the same room, since a buyer is meant to notice that.
fn book_pond(buyer: TestClient, pond: Str, min_kg: Int) -> Reply {
  harvest = propose(buyer, Estimate { ..pond_of(4_000), pond, min_kg })
  confirm(buyer, harvest, march(1, "16:00"))
}

type Trouble = nothing_wrong | line_slows | line_goes | comes_in_heavy

test "no reply or refusal says which pond takes up the room" {
  set_time_limit(5m)
  trouble = each(Trouble.all)
  two_worlds.run(with_server, worlds => {
    Team { manager, ann, bo } = set_up_plant()
    own = book(bo, pond_of(1_000), march(1, "17:00"))
    secret = worlds.secretly_either(
      owner: ann,
      outsiders: [bo, anonymous()],
      () => book_pond(ann, "Bạc Liêu", 1_000),
      () => book_pond(ann, "Sóc Trăng", 3_000),
    )

    hidden = "/harvests/{secret.text_at("id")}"
    match trouble {
      :nothing_wrong => {}
      :line_slows => _ = set_line(manager, "large", line_of(20, 40, kg_per_hour: 500))
      :line_goes => _ = manager.delete("/lines/large")
      :comes_in_heavy => _ = (act(ann, hidden, "start"), weigh_in(manager, hidden, [(30, 9_000)]))
    }

    too_heavy = propose(bo, pond_of(3_000))
    expect confirm(bo, too_heavy, march(1, "16:00")).status() == 409
    expect revise(bo, own, pond_of(3_000)).status() == 409
    expect revise(bo, hidden, pond_of(3_000)).status() == 404
    _ = (bo.get("{too_heavy}/offers"), bo.get("/projection"), act(bo, own, "start"))
    _ = (act(bo, hidden, "postpone"), act(bo, own, "postpone"))
  })
}
