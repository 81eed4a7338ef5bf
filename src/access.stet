// Who may see which harvests. A buyer sees their own, and the manager sees them all. Routes that
// are only for the manager take an `http.Staff`.
import error
import server/http
import server/saved_state { Tx }
import ./harvest { Harvest }
import ./state { manager_role, State }

pub check Viewer { pub readonly id: Text, pub readonly is_manager: Bool }

pub fn viewer_for(caller: http.SignedIn<Text>) -> Viewer {
  Viewer { id: caller.id, is_manager: caller.role >= manager_role }
}

// Who a change is for. Use this inside a change, so that a proof of the rules knows it too.
pub fn writer_for(tx: Tx) -> Viewer {
  Viewer { id: tx.user_id, is_manager: tx.role >= manager_role }
}

pub fn Viewer.may_see(self, harvest: Harvest) -> Bool { @is_manager or harvest.buyer_id == @id }

// Another buyer's harvest gets 404, as if it didn't exist.
pub fn find(state: State, viewer: Viewer, id: Str) -> Harvest {
  claim if succeeds { viewer.is_manager or result.buyer_id == viewer.id }
  claim if succeeds { identical(state.harvests.row(id), some(result)) }
  claim if state.harvests.row(id) is some(harvest) {
    if viewer.is_manager or harvest.buyer_id == viewer.id { succeeds }
  }

  if state.harvests.get(id) is some(harvest) and viewer.may_see(harvest) { return harvest }
  fail error.not_found()
}
