// The routes by which the manager records what really came in, what's still to come, and what
// became of it.
import error
import json { Json }
import server/http { Request, Response, Staff }
import server/verbs { Verbs }
import ./dock
import ./estimate { max_sizes, PositiveKg }
import ./forecast { Weight }
import ./line { CountPerKg }
import ./plant { Kg }
import ./plant_time
import ./saving { save_dock_report }
import ./state { database }
import ./tally { Fate, Tally }

pub fn add_routes(edit router: http.Router<Text>) {
  router.write("POST /harvests/:id/arrival", weigh_in)
  router.write("POST /harvests/:id/forecast", revise_forecast)
  router.write("POST /harvests/:id/reopen", reopen)
  router.write("PUT /harvests/:id/start", correct_start)
  router.write("POST /harvests/:id/loads/:number/processed", record_processed)
  router.write("POST /harvests/:id/loads/:number/rejected", record_rejected)
  router.write("PUT /harvests/:id/loads/:number", correct_load)
  router.read("GET /ledger", ledger)
}

type Weights = List<Weight> where it.size <= max_sizes, "can have at most 10 loads"

data WeighIn is Json { loads: Weights, more_to_come: Bool = false }
  where not (more_to_come and loads.is_empty()), "more_to_come needs at least one load"

fn weigh_in(manager: Staff<Text>, request: Request, id: Str, form: WeighIn) -> Response {
  save_dock_report(request, manager, id, (state, tx) => {
    now = plant_time.minute_of(tx.now)
    dock.weigh_in(edit state, id, form.loads, form.more_to_come, now)
  })
}

data News is Json { loads: Weights?, due: Moment? }
  where loads is not none or due is not none, "needs loads, due or both"

fn revise_forecast(manager: Staff<Text>, request: Request, id: Str, news: News) -> Response {
  save_dock_report(request, manager, id, (state, tx) => {
    due = news.due.map(moment => plant_time.minute_of(moment))
    dock.revise_forecast(edit state, id, news.loads, due, plant_time.minute_of(tx.now))
  })
}

fn reopen(manager: Staff<Text>, request: Request, id: Str) -> Response {
  save_dock_report(request, manager, id, (state, _) => dock.reopen(edit state, id))
}

data TrueStart is Json { at: Moment }

fn correct_start(manager: Staff<Text>, request: Request, id: Str, form: TrueStart) -> Response {
  save_dock_report(request, manager, id, (state, tx) => {
    started = plant_time.minute_of(form.at)
    dock.correct_start(edit state, id, started, plant_time.minute_of(tx.now))
  })
}

data Amount is Json { kg: PositiveKg }

fn record_processed(
  manager: Staff<Text>,
  request: Request,
  id: Str,
  number: Size,
  amount: Amount,
) -> Response {
  settle(manager, request, id, number, amount, :processed)
}

fn record_rejected(
  manager: Staff<Text>,
  request: Request,
  id: Str,
  number: Size,
  amount: Amount,
) -> Response {
  settle(manager, request, id, number, amount, :rejected)
}

fn settle(
  manager: Staff<Text>,
  request: Request,
  id: Str,
  number: Size,
  amount: Amount,
  fate: Fate,
) -> Response {
  save_dock_report(request, manager, id, (state, _) => {
    dock.settle(edit state, id, number, amount.kg, fate)
  })
}

data Correction is Json {
  count_per_kg: CountPerKg,
  received_kg: Kg,
  processed_kg: Kg,
  rejected_kg: Kg,
}

fn correct_load(
  manager: Staff<Text>,
  request: Request,
  id: Str,
  number: Size,
  form: Correction,
) -> Response {
  tally = Tally.of(form.received_kg, form.processed_kg, form.rejected_kg)
    else fail error.bad_request("processed_kg and rejected_kg add up to more than received_kg")
  save_dock_report(request, manager, id, (state, _) => {
    dock.correct_load(edit state, id, number, form.count_per_kg, tally)
  })
}

fn ledger(_: Staff<Text>, request: Request) -> Tally {
  database.read(request, state => dock.ledger(state))
}
