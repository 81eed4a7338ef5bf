// The routes by which the manager records what really came in, what's still to come, and what
// became of it.
import error
import json { Json }
import server/http { Request, Response, Staff }
import server/saved_state { Edit }
import server/verbs { Verbs }
import ./dock
import ./estimate { max_sizes, PositiveKg }
import ./forecast { Weight }
import ./harvest_view { HarvestView }
import ./line { CountPerKg }
import ./plant { Kg }
import ./plant_time
import ./schedule { size_ranges }
import ./state { database, State }
import ./tally { Fate, Tally }

pub fn add_routes(edit router: http.Router<Text>) {
  router.write("POST /harvests/:id/arrival", weigh_in)
  router.write("POST /harvests/:id/forecast", revise_forecast)
  router.write("POST /harvests/:id/reopen", reopen)
  router.write("PUT /harvests/:id/start", correct_start)
  router.write("POST /harvests/:id/loads/:number/processed", record_processed)
  router.write("POST /harvests/:id/loads/:number/rejected", record_rejected)
  router.write("PUT /harvests/:id/loads/:number", correct_load)
  router.read("GET /ledger", ledger)
}

// A store that's filling up may have room for the change and its idempotency key, but not for a
// long reply as well. The key alone keeps a repeat from counting twice.
fn record(request: Request, manager: Staff<Text>, change: Edit<State, Response>) -> Response {
  database.write(request, manager, change) catch error.Error(e) {
    if e.status != 507 or not e.had_no_effect() { fail e }
    database.write(request, manager, (state, tx) => {
      tx.mark_response_secret()  // so that it isn't kept
      change(edit state, edit tx)
    })
  }
}

type Weights = List<Weight> where it.size <= max_sizes, "can have at most 10 loads"

data WeighIn is Json { loads: Weights, more_to_come: Bool = false }
  where not (more_to_come and loads.is_empty()), "more_to_come needs at least one load"

fn weigh_in(manager: Staff<Text>, request: Request, id: Str, form: WeighIn) -> Response {
  record(request, manager, (state, tx) => {
    now = plant_time.minute_of(tx.now)
    harvest = dock.weigh_in(edit state, id, form.loads, form.more_to_come, now)
    http.json_of(200, HarvestView(id, harvest, size_ranges(state)))
  })
}

data News is Json { loads: Weights?, due: Moment? }
  where loads is not none or due is not none, "needs loads, due or both"

fn revise_forecast(manager: Staff<Text>, request: Request, id: Str, news: News) -> Response {
  record(request, manager, (state, tx) => {
    due = news.due.map(moment => plant_time.minute_of(moment))
    harvest = dock.revise_forecast(edit state, id, news.loads, due, plant_time.minute_of(tx.now))
    http.json_of(200, HarvestView(id, harvest, size_ranges(state)))
  })
}

fn reopen(manager: Staff<Text>, request: Request, id: Str) -> Response {
  record(request, manager, (state, _) => {
    harvest = dock.reopen(edit state, id)
    http.json_of(200, HarvestView(id, harvest, size_ranges(state)))
  })
}

data TrueStart is Json { at: Moment }

fn correct_start(manager: Staff<Text>, request: Request, id: Str, form: TrueStart) -> Response {
  record(request, manager, (state, tx) => {
    started = plant_time.minute_of(form.at)
    harvest = dock.correct_start(edit state, id, started, plant_time.minute_of(tx.now))
    http.json_of(200, HarvestView(id, harvest, size_ranges(state)))
  })
}

data Amount is Json { kg: PositiveKg }

fn record_processed(
  manager: Staff<Text>,
  request: Request,
  id: Str,
  number: Size,
  amount: Amount,
) -> Response {
  settle(manager, request, id, number, amount, :processed)
}

fn record_rejected(
  manager: Staff<Text>,
  request: Request,
  id: Str,
  number: Size,
  amount: Amount,
) -> Response {
  settle(manager, request, id, number, amount, :rejected)
}

fn settle(
  manager: Staff<Text>,
  request: Request,
  id: Str,
  number: Size,
  amount: Amount,
  fate: Fate,
) -> Response {
  record(request, manager, (state, _) => {
    harvest = dock.settle(edit state, id, number, amount.kg, fate)
    http.json_of(200, HarvestView(id, harvest, size_ranges(state)))
  })
}

data Correction is Json {
  count_per_kg: CountPerKg,
  received_kg: Kg,
  processed_kg: Kg,
  rejected_kg: Kg,
}

fn correct_load(
  manager: Staff<Text>,
  request: Request,
  id: Str,
  number: Size,
  form: Correction,
) -> Response {
  tally = Tally.of(form.received_kg, form.processed_kg, form.rejected_kg)
    else fail error.bad_request("processed_kg and rejected_kg add up to more than received_kg")
  record(request, manager, (state, _) => {
    harvest = dock.correct(edit state, id, number, form.count_per_kg, tally)
    http.json_of(200, HarvestView(id, harvest, size_ranges(state)))
  })
}

fn ledger(_: Staff<Text>, request: Request) -> Tally {
  database.read(request, state => dock.ledger(state))
}
