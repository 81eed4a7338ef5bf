// What really came in, what's still to come, and what became of it. These are facts, so none is
// refused for making a load late. Each kind has its own part, and this file has what they share.
part dock/trucks, dock/forecasts, dock/corrections, dock/ledger, proofs/dock

import error
import ./draining { check_start_is_recent, Draining }
import ./estimate { PositiveKg }
import ./forecast { Weight }
import ./freshness { Lot }
import ./harvest { Arrival, Harvest, max_loads, WeighedLoad }
import ./line { CountPerKg, Line, SizeRange }
import ./plant_time { Minute }
import ./schedule
import ./state { changed_only, State }
import ./tally { Fate, Tally }

// Fails unless the harvest is closed, or a truck has brought it a load.
fn find_weighed(state: State, id: Str) -> Harvest {
  harvest = error.found(state.harvests.get(id))
  if harvest.stage is not :arrived(_) and harvest.weighed_loads().is_empty() {
    fail harvest.wrong_status()
  }

  harvest
}

fn replace_load(edit harvest: Harvest, number: Size, load: WeighedLoad) {
  match edit harvest.stage {
    :draining(draining) => draining.loads[number] = load
    :arrived(arrival) => arrival.loads[number] = load
    else => panic("a harvest that has a load has started")
  }
}

spec fn load_in(state: State, id: Str, number: Int) -> WeighedLoad? {
  harvest = state.harvests.row(id) else return none
  harvest.weighed().get(number)
}

// Only that harvest has changed, and its status, times, forecast and other loads are as they were.
// Each load stays on its side of the forecast, and a new one is on the side of the load before it.
spec fn changed_one_load(
  before: State,
  after: State,
  id: Str,
  number: Int,
  harvest: Harvest,
) -> Bool {
  changed_only(before, after, id, harvest)
    and before.harvests.row(id) is some(was)
    and (match (was.stage, harvest.stage) {
      (:draining(first), :draining(draining)) => draining.started == first.started
        and draining.due == first.due
        and draining.forecast == first.forecast
        and every i in 0..draining.loads.size {
          (i < draining.weighed_before) == (min(i, first.loads.size - 1) < first.weighed_before)
        }
      (:arrived(first), :arrived(arrival)) =>
        arrival.started == first.started and arrival.at == first.at
      else => false
    })
    and every other: Size {
      other == number or harvest.weighed().get(other) == was.weighed().get(other)
    }
}
