// Why the loads that are gathered are those of the stored harvests.
part of schedule

proof fn closed_harvests_have_no_lots(harvests: [(Text, Harvest)], now: Int) {
  claim lots_in(open_in(harvests), now) == lots_in(harvests, now)

  filter_flat_map(
    harvests,
    ((_, harvest)) => harvest.is_open(),
    ((_, harvest)) => harvest.lots(now),
  )
}

proof fn filters_swap(harvests: [(Text, Harvest)], moved: Str) {
  claim identical(
    open_in(harvests).filter(((id, _)) => id != moved),
    open_in(harvests.filter(((id, _)) => id != moved)),
  )

  if not harvests.is_empty() { filters_swap(harvests[..harvests.size - 1], moved) }
}
