// The routes by which the manager records what really came in, and what became of it. These are
// facts, so none is refused for making a load late.
import error
import json { Json }
import server/http { Request, Response, Staff }
import server/verbs { Verbs }
import ./access
import ./estimate { max_sizes, PositiveKg }
import ./harvest { Arrival, WeighedLoad }
import ./harvest_view { HarvestView }
import ./line { CountPerKg }
import ./plant { Kg }
import ./plant_time
import ./state { database }
import ./tally { Fate, Tally }

pub fn add_routes(edit router: http.Router<Text>) {
  router.write("POST /harvests/:id/arrival", weigh_in)
  router.write("POST /harvests/:id/loads/:number/processed", record_processed)
  router.write("POST /harvests/:id/loads/:number/rejected", record_rejected)
  router.write("PUT /harvests/:id/loads/:number", correct_load)
  router.read("GET /ledger", ledger)
}

data Weight is Json { count_per_kg: CountPerKg, kg: PositiveKg }
type Weights = List<Weight> where it.size <= max_sizes, "can have at most 10 loads"

// An empty list closes a harvest that brought nothing.
data WeighIn is Json { loads: Weights }

fn weigh_in(manager: Staff<Text>, request: Request, id: Str, form: WeighIn) -> Response {
  database.write(request, manager, (state, tx) => {
    var harvest = access.find(state, access.writer_for(tx), id)
    :draining(started) = harvest.stage else fail harvest.wrong_status()
    loads = form.loads.map(weight => {
      WeighedLoad { count_per_kg: weight.count_per_kg, tally: Tally.all_waiting(weight.kg) }
    })

    harvest.stage = :arrived(Arrival { started, at: plant_time.minute_of(tx.now), loads })
    state.harvests.put(id, harvest)
    http.json_of(200, HarvestView(id, harvest))
  })
}

fn edit_loads(
  manager: Staff<Text>,
  request: Request,
  id: Str,
  change: fn(edit List<WeighedLoad>) fails error.Error,
) -> Response {
  database.write(request, manager, (state, tx) => {
    var harvest = access.find(state, access.writer_for(tx), id)
    :arrived(arrival) = harvest.stage else fail harvest.wrong_status()
    var loads = copy arrival.loads
    change(edit loads)
    harvest.stage = :arrived(Arrival { ..arrival, loads })
    state.harvests.put(id, harvest)
    http.json_of(200, HarvestView(id, harvest))
  })
}

data Amount is Json { kg: PositiveKg }

fn record_processed(
  manager: Staff<Text>,
  request: Request,
  id: Str,
  number: Size,
  amount: Amount,
) -> Response {
  edit_loads(manager, request, id, loads => settle(edit loads, number, amount.kg, :processed))
}

fn record_rejected(
  manager: Staff<Text>,
  request: Request,
  id: Str,
  number: Size,
  amount: Amount,
) -> Response {
  edit_loads(manager, request, id, loads => settle(edit loads, number, amount.kg, :rejected))
}

fn settle(edit loads: List<WeighedLoad>, number: Size, kg: PositiveKg, fate: Fate) {
  if number >= loads.size { fail error.not_found() }
  if not loads[number].tally.settle(kg, fate) {
    fail error.conflict("Only {loads[number].tally.waiting_kg} kg are waiting.", code: "too_much")
  }
}

data Correction is Json {
  count_per_kg: CountPerKg,
  received_kg: Kg,
  processed_kg: Kg,
  rejected_kg: Kg,
}

// Mends a mistyped load. The number after the last adds one that was left out.
fn correct_load(
  manager: Staff<Text>,
  request: Request,
  id: Str,
  number: Size,
  form: Correction,
) -> Response {
  tally = Tally.of(form.received_kg, form.processed_kg, form.rejected_kg)
    else fail error.bad_request("processed_kg and rejected_kg add up to more than received_kg")
  load = WeighedLoad { count_per_kg: form.count_per_kg, tally }
  edit_loads(manager, request, id, loads => {
    if number > loads.size or number >= max_sizes { fail error.not_found() }
    if number == loads.size { loads.push(load) } else { loads[number] = load }
  })
}

// Everything that the plant has ever received.
fn ledger(_: Staff<Text>, request: Request) -> Tally {
  database.read(request, state => {
    var total = Tally.all_waiting(0)
    for row in state.harvests.all() {
      :arrived(arrival) = row.value().stage else continue
      for load in arrival.loads { total.add(load.tally) }
    }

    total
  })
}
