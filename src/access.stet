// Who may see which harvests. A buyer sees their own, and the manager sees them all. Routes that
// are only for the manager take an `http.Staff`.
import error
import server/http
import server/saved_state { Tx }
import server/store
import ./harvest { Harvest, Status }
import ./state { manager_role, State, unfiltered }

pub check Viewer { pub readonly id: Text, pub readonly is_manager: Bool }

pub fn viewer_for(caller: http.SignedIn<Text>) -> Viewer {
  Viewer { id: caller.id, is_manager: caller.role >= manager_role }
}

// Who a change is for. Use this inside a change, so that a proof of the rules knows it too.
pub fn writer_for(tx: Tx) -> Viewer {
  Viewer { id: tx.user_id, is_manager: tx.role >= manager_role }
}

pub fn Viewer.may_see(self, harvest: Harvest) -> Bool { @is_manager or harvest.buyer_id == @id }

// Another buyer's harvest gets 404, as if it didn't exist.
pub fn find(state: State, viewer: Viewer, id: Str) -> Harvest {
  claim if succeeds { viewer.is_manager or result.buyer_id == viewer.id }
  claim if succeeds { identical(state.harvests.row(id), some(result)) }
  claim if state.harvests.row(id) is some(harvest) {
    if viewer.is_manager or harvest.buyer_id == viewer.id { succeeds }
  }

  if state.harvests.get(id) is some(harvest) and viewer.may_see(harvest) { return harvest }
  fail error.not_found()
}

// The same list, with none in place of each harvest that the viewer may not see.
pub fn mask(viewer: Viewer, harvests: [(Text, Harvest)]) -> List<(Text, Harvest)?> {
  claim result.size == harvests.size
  claim every i, entry in harvests {
    result[i] == if viewer.is_manager or entry.1.buyer_id == viewer.id { some(entry) } else { none }
  }

  harvests.map(entry => if viewer.may_see(entry.1) { some(entry) } else { none })
}

// The viewer's harvests, newest first.
pub fn page(
  state: State,
  viewer: Viewer,
  status: Status?,
  from: Str,
  limit: Int,
) -> store.Page<(Text, Harvest)> {
  claim every (id, harvest) in result.items {
    identical(state.harvests.row(id), some(harvest))
      and (viewer.is_manager or harvest.buyer_id == viewer.id)
  }

  buyer_id = if viewer.is_manager { unfiltered } else { viewer.id[..] }
  status_name = if status is some(only) { only.name } else { unfiltered }
  newest_first = state.harvests.all_with_key(it => it.listed, (buyer_id, status_name)).reversed()

  // The index only finds them quickly. To it, a buyer whose id was empty would be everyone.
  newest_first.page(from, limit, (id, harvest) => if viewer.may_see(harvest) {
    some((id, harvest))
  } else {
    none
  })
}
