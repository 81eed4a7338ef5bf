// Saves a route's change to one harvest, and replies with that harvest.
//
// A store that's full refuses a change with 507. That will do for a plan, but not for a report of
// what has already happened, so starts and the dock's reports draw on a small reserve. Even that
// may be too small for the idempotency key and the reply that are saved along with a change. Each
// kind of report is then tried again, without what it can spare:
// - A start spares both, since a harvest can only be started once. A repeat gets `wrong_status`.
// - A report from the dock could count twice, so it keeps its key. A repeat gets `already_done`.
import error
import server/http { Request, Response, SignedIn, Staff }
import server/saved_state { Edit, Tx }
import ./harvest { Harvest }
import ./harvest_view { HarvestView }
import ./schedule
import ./state { database, State }

// It returns the harvest as it has left it.
pub type Change = Edit<State, Harvest>

fn apply(edit state: State, edit tx: Tx, id: Str, change: Change) -> Response {
  harvest = change(edit state, edit tx)
  http.json_of(200, HarvestView(id, harvest, schedule.size_ranges(state)))
}

pub fn save_plan(request: Request, caller: SignedIn<Text>, id: Str, change: Change) -> Response {
  database.write(request, caller, (state, tx) => apply(edit state, edit tx, id, change))
}

// A start that isn't saved leaves the pond open to being postponed.
pub fn save_start(request: Request, caller: SignedIn<Text>, id: Str, change: Change) -> Response {
  database.write(request, caller, (state, tx) => {
    apply_from_reserve(edit state, edit tx, id, change)
  }) catch error.Error { status: 507, .. } {
    // This needn't ask whether the first try was saved, since a second start would be refused.
    database.change(caller, (state, tx) => apply_from_reserve(edit state, edit tx, id, change))
  }
}

// A buyer's change has to ask for the reserve. The manager's get it without asking.
fn apply_from_reserve(edit state: State, edit tx: Tx, id: Str, change: Change) -> Response {
  tx.allow_when_full()
  apply(edit state, edit tx, id, change)
}

pub fn save_dock_report(
  request: Request,
  manager: Staff<Text>,
  id: Str,
  change: Change,
) -> Response {
  database.write(request, manager, (state, tx) => {
    apply(edit state, edit tx, id, change)
  }) catch error.Error(e) {
    // If the first try may have been saved, a second could count the same kilograms again.
    if e.status != 507 or not e.had_no_effect() { fail e }
    database.write(request, manager, (state, tx) => {
      tx.mark_response_secret()  // so that it isn't kept
      apply(edit state, edit tx, id, change)
    })
  }
}
