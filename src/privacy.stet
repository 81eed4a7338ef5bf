// Proves what one buyer can't learn about another's harvests. Nothing calls this code.
import error
import ./access { Viewer }
import ./booking { Offers }
import ./estimate { Estimate }
import ./harvest { Harvest }
import ./plant_time { Minute }
import ./projection
import ./schedule
import ./state { State }

// What a buyer can ask about one harvest. Add a case for each new route.
pub type Ask =
  | show
  | offers(List<Minute>)
  | revise(Estimate)
  | confirm(Minute)
  | postpone
  | cancel
  | start(at: Minute, already_draining: Bool)

type Outcome = harvest(Harvest) | offers(Offers) | refused(error.Error)

fn answer(edit state: State, viewer: Viewer, id: Str, ask: Ask, now: Minute) -> Outcome {
  match ask {
    :show => :harvest(access.find(state, viewer, id))
    :offers(starts) => :offers(booking.offers(state, viewer, id, starts, now))
    :revise(estimate) => :harvest(booking.revise(edit state, viewer, id, estimate, now))
    :confirm(start) => :harvest(booking.confirm(edit state, viewer, id, start, now))
    :postpone => :harvest(booking.postpone(edit state, viewer, id))
    :cancel => :harvest(booking.cancel(edit state, viewer, id))
    :start(at, already_draining) =>
      :harvest(booking.start_draining(edit state, viewer, id, at, already_draining, now))
  }
}

fn outcome_of(take state: State, viewer: Viewer, id: Str, ask: Ask, now: Minute) -> Outcome {
  // allow(lost-edit): only the reply matters here.
  answer(edit state, viewer, id, ask, now) catch refusal { :refused(refusal) }
}

// Whatever a buyer asks about another's harvest, they get what they would if it didn't exist.
pub fn anothers_harvest_seems_missing(
  edit state: State,
  viewer: Viewer,
  id: Str,
  ask: Ask,
  now: Minute,
) -> ProofOnly<Bool> fails nothing {
  claim result

  // This doesn't call `may_see`, or a mistake there would change the rule along with the code.
  harvest = state.harvests.get(id) else return proof_only(true)
  if viewer.is_manager or harvest.buyer_id == viewer.id { return proof_only(true) }

  before = outcome_of(copy state, viewer, id, ask, now)
  state.harvests.remove(id)
  after = outcome_of(copy state, viewer, id, ask, now)
  proof_only(identical(before, after))
}

// A harvest that takes no room, such as one that's only proposed, makes no difference to anyone's
// projection.
pub fn closed_harvest_changes_no_projection(
  edit state: State,
  viewer: Viewer,
  id: Str,
  now: Minute,
) -> ProofOnly<Bool> fails nothing {
  claim result

  harvest = state.harvests.get(id) else return proof_only(true)
  if harvest.is_open() { return proof_only(true) }

  spec was = state
  before = projection.seen_by(state, viewer, now)
  state.harvests.remove(id)
  prove identical(
    schedule.open_in(state.harvests.entries()),
    schedule.open_in(was.harvests.entries()),
  )

  after = projection.seen_by(state, viewer, now)
  proof_only(identical(before, after))
}

// Nor does it make any to the offers for another harvest.
pub fn closed_harvest_changes_no_offers(
  edit state: State,
  viewer: Viewer,
  id: Str,
  asked_id: Str,
  starts: [Minute],
  now: Minute,
) -> ProofOnly<Bool> fails nothing {
  claim result

  harvest = state.harvests.get(id) else return proof_only(true)
  if harvest.is_open() or asked_id == id { return proof_only(true) }

  spec was = state
  before = offers_for(state, viewer, asked_id, starts, now)
  state.harvests.remove(id)
  prove identical(
    schedule.open_in(schedule.others(state, asked_id)),
    schedule.open_in(schedule.others(was, asked_id)),
  ) by {
    schedule.filters_swap(state.harvests.entries(), asked_id)
    schedule.filters_swap(was.harvests.entries(), asked_id)
  }

  // What's to come from other ponds depends only on the lines.
  prove schedule.ranges_in(state) == schedule.ranges_in(was)

  after = offers_for(state, viewer, asked_id, starts, now)
  proof_only(identical(before, after))
}

fn offers_for(state: State, viewer: Viewer, id: Str, starts: [Minute], now: Minute) -> Outcome {
  :offers(booking.offers(state, viewer, id, starts, now) catch refusal { return :refused(refusal) })
}
