// Why the loads that are gathered are those of the stored harvests.
part of schedule

proof fn closed_harvests_have_no_lots(harvests: [(Text, Harvest)], now: Int) {
  claim lots_in(open_in(harvests), now) == lots_in(harvests, now)
}

pub proof fn filters_swap(harvests: [(Text, Harvest)], moved: Str) {
  claim identical(
    open_in(harvests).filter(((id, _)) => id != moved),
    open_in(harvests.filter(((id, _)) => id != moved)),
  )

  if not harvests.is_empty() { filters_swap(harvests[..harvests.size - 1], moved) }
}

// The stored lots are one harvest's and the others', so a change to that one can be judged alone.
pub proof fn set_apart(state: State, id: Str, harvest: Harvest, now: Int) {
  require identical(state.harvests.row(id), some(harvest))

  spec stored = lots_in(state.harvests.entries(), now)
  spec apart = lots_in(others(state, id), now) + harvest.lots(now)
  claim is_permutation(stored, apart)
  claim is_fresh(state, now) == is_fresh_with(state, id, harvest.lots(now), now)

  one_is_set_apart(state.harvests.entries(), id, harvest, now)
  freshness.order_is_ignored(lines_in(state), stored, apart, now)
}

proof fn one_is_set_apart(harvests: [(Text, Harvest)], id: Str, harvest: Harvest, now: Int) {
  require every j in 0..harvests.size {
    every i in 0..j { harvests[i].0 != harvests[j].0 }
  }

  require every (other, found) in harvests { other != id or identical(found, harvest) }
  claim is_permutation(
    lots_in(harvests, now),
    lots_in(harvests.filter(((other, _)) => other != id), now)
      + if harvests.any(((other, _)) => other == id) { harvest.lots(now) } else { [] },
  )

  if not harvests.is_empty() {
    one_is_set_apart(harvests[..harvests.size - 1], id, harvest, now)
  }
}
