// The routes that take a harvest from a buyer's estimate to the start of draining.
import json { Json }
import server/http { Created, Reply, Request, Response, SignedIn }
import server/verbs { Verbs }
import ./access
import ./booking
import ./estimate { Estimate }
import ./harvest { Harvest, Status }
import ./harvest_view { HarvestView }
import ./plant_time
import ./saving { save_plan, save_start }
import ./schedule { size_ranges }
import ./state { database }

pub fn add_routes(edit router: http.Router<Text>) {
  router.write("POST /harvests", propose)
  router.read("GET /harvests", list)
  router.read("GET /harvests/:id", show)
  router.write("PUT /harvests/:id", revise)
  router.write("POST /harvests/:id/confirm", confirm)
  router.write("POST /harvests/:id/postpone", postpone)
  router.write("POST /harvests/:id/cancel", cancel)
  router.write("POST /harvests/:id/start", start_draining)
}

fn propose(caller: SignedIn<Text>, request: Request, estimate: Estimate) -> Response {
  database.write(request, caller, (state, tx) => {
    id = tx.new_id()
    harvest = Harvest { buyer_id: tx.user_id, estimate }
    state.harvests.insert(id, harvest)
    Created(HarvestView(id, harvest, size_ranges(state))).respond()
  })
}

type PageSize = Int where 1 <= it <= 200
data Wanted is http.Query { status: Status?, from: Text = "", limit: PageSize = 50 }

data HarvestPage { harvests: List<HarvestView>, next: Text? }
HarvestPage is Json { writes_null = true }

fn list(caller: SignedIn<Text>, request: Request, wanted: Wanted) -> HarvestPage {
  database.read(request, state => {
    page = access.page(state, access.viewer_for(caller), wanted.status, wanted.from, wanted.limit)
    ranges = size_ranges(state)
    harvests = page.items.map(((id, harvest)) => HarvestView(id, harvest, ranges))
    HarvestPage { harvests, next: page.next }
  })
}

fn show(caller: SignedIn<Text>, id: Str) -> HarvestView {
  state = database.state()
  HarvestView(id, access.find(state, access.viewer_for(caller), id), size_ranges(state))
}

fn revise(caller: SignedIn<Text>, request: Request, id: Str, estimate: Estimate) -> Response {
  save_plan(request, caller, id, (state, tx) => {
    now = plant_time.minute_of(tx.now)
    booking.revise(edit state, access.writer_for(tx), id, estimate, now)
  })
}

data Chosen is Json { start: Moment }

fn confirm(caller: SignedIn<Text>, request: Request, id: Str, chosen: Chosen) -> Response {
  save_plan(request, caller, id, (state, tx) => {
    (start, now) = (plant_time.minute_of(chosen.start), plant_time.minute_of(tx.now))
    booking.confirm(edit state, access.writer_for(tx), id, start, now)
  })
}

fn postpone(caller: SignedIn<Text>, request: Request, id: Str) -> Response {
  save_plan(request, caller, id, (state, tx) => {
    booking.postpone(edit state, access.writer_for(tx), id)
  })
}

fn cancel(caller: SignedIn<Text>, request: Request, id: Str) -> Response {
  save_plan(request, caller, id, (state, tx) => {
    booking.cancel(edit state, access.writer_for(tx), id)
  })
}

// Without a body or its `at`, draining starts now.
data Started is Json { at: Moment? = none, already_draining: Bool = false }

fn start_draining(
  caller: SignedIn<Text>,
  request: Request,
  id: Str,
  form: http.Later<Started>,
) -> Response {
  report = if request.has_body() { form.read() } else { Started {} }
  save_start(request, caller, id, (state, tx) => {
    (started, now) = (plant_time.minute_of(report.at else tx.now), plant_time.minute_of(tx.now))
    viewer = access.writer_for(tx)
    booking.start_draining(edit state, viewer, id, started, report.already_draining, now)
  })
}
