// Entering and listing estimates.
import json
import server/scenarios
import /src/estimate { Estimate }
import ./support/forms { pond_of }
import ./support/set_up { propose, Team, with_plant }

with scenarios

test "a buyer sees only their own harvests, and the manager sees them all" {
  with_plant((Team { manager, ann, bo }) => {
    (first, _, _) =
      (propose(ann, pond_of(1_000)), propose(ann, pond_of(2_000)), propose(bo, pond_of(3_000)))
    expect ann.get(first).text_at("status") == "proposed"
    expect bo.get(first).status() == 404
    expect manager.get(first).text_at("pond") == "Ao Cà Mau"
    expect bo.get("/harvests").int_at("harvests.size") == 1
    expect manager.get("/harvests?status=proposed").int_at("harvests.size") == 3

    page = ann.get("/harvests?limit=1")
    expect page.int_at("harvests.0.max_kg") == 2_000
    expect ann.get("/harvests?from={page.text_at("next")}").int_at("harvests.0.max_kg") == 1_000
  })
}

test "a page has 1 to 200 harvests" {
  with_plant((Team { ann, .. }) => {
    for (limit, status) in [(0, 400), (200, 200), (201, 400)] {
      expect ann.get("/harvests?limit={limit}").status() == status
    }
  })
}

test "an estimate that makes no sense is refused" {
  with_plant(team => {
    form = json.encode(pond_of(1_000))
    for (good, bad) in [
      (`"min_kg":1`, `"min_kg":1001`),
      (`"max_kg":1000`, `"max_kg":1000001`),
      (`[{"count_per_kg":30,"percent":100}]`, "[]"),
      (`"percent":100`, `"percent":99`),
      (`"travel_minutes":60`, `"travel_minutes":-1`),
    ] {
      expect team.ann.post("/harvests", form.replace(good, bad)).status() == 400
    }
  })
}

test "a pond's name has up to 200 characters, and isn't blank" {
  with_plant((Team { ann, .. }) => {
    for (pond, status) in [("ệ".repeat(200), 201), ("ệ".repeat(201), 400), (" ".repeat(3), 400)] {
      form = json.encode(Estimate { ..pond_of(1_000), pond: "NAME" }).replace("NAME", pond)
      expect ann.post("/harvests", form).status() == status
    }
  })
}
