// The manager's news from a pond that's being drained.
part of dock

const longest_due_minutes = 7 * 24 * 60

// Records what's still to come from a pond, when it's due, or both.
pub fn revise_forecast(
  edit state: State,
  id: Str,
  weights: [Weight]?,
  due: Minute?,
  now: Minute,
) -> Harvest {
  claim succeeds
    == ((old state.harvests).row(id)?.stage is some(:draining(_))
      and if due is some(minute) { now <= minute <= now + 7 * 24 * 60 })

  // What's left out stays as it was, and so does everything else.
  claim if succeeds and (old state.harvests).row(id) is some(was) {
    changed_only(old state, state, id, result)
      and result == Harvest { ..was, stage: result.stage }
      and was.stage is :draining(before)
      and result.stage is :draining(after)
      and after.started == before.started
      and after.loads == before.loads
      and after.due == (due else before.due)
      and (weights is not none
        or (after.forecast == before.forecast and after.weighed_before == before.weighed_before))
  }

  // Just those weights are then to come, whatever was weighed before.
  claim if succeeds and weights is some(given) {
    result.stage is :draining(after)
      and after.left(result.estimate, schedule.ranges_in(state))
          .map(each => (each.count_per_kg, Int(each.kg)))
        == given.map(each => (each.count_per_kg, Int(each.kg)))
  }

  var harvest = error.found(state.harvests.get(id))
  :draining(draining) = harvest.stage else fail harvest.wrong_status()
  var revised = copy draining
  if weights is some(given) {
    revised = Draining { ..revised, forecast: copy given, weighed_before: revised.loads.size }
  }

  if due is some(minute) {
    error.check(
      now <= minute <= now + longest_due_minutes,
      "due has to be between now and a week from now",
    )
    revised.due = minute
  }

  harvest.stage = :draining(revised)
  state.harvests.put(id, harvest)
  harvest
}
