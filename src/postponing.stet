// Chooses which harvests should be postponed when the plant can't keep every load fresh.
part proofs/postponing

import ./freshness
import ./plant { Load, lots_of, Plant, Station }
import ./plant_time { Minute }
import ./queue { Job }

// `movable` lists the harvests that haven't started, with the strongest right to its time first.
// Each keeps its time if it does no harm alongside the started harvests and those kept before it.
pub fn choose(plant: Plant, loads: [Load], movable: [Size]) -> List<Size> {
  claim every harvest in result { movable.has(harvest) }

  // None is chosen that would be fresh along with all that have a stronger right.
  claim every harvest in result {
    any i in 0..movable.size {
      movable[i] == harvest and not plant.is_fresh_for(loads_up_to(loads, movable, i))
    }
  }

  if plant.keeps_fresh(loads) { return [] }

  last_harvest = (loads.map(load => load.harvest) + movable).max() else 0
  var is_kept = List.filled(last_harvest + 1, true)
  for harvest in movable { is_kept[harvest] = false }

  lanes = plant.stations.map(station => Lane(station, loads, plant.now, is_kept))
  without_line =
    Set.of(loads.filter(load => not plant.takes(load.count_per_kg)).map(load => load.harvest))

  var chosen = List<Size>()
  for at, harvest in movable {
    invariant every other in 0..is_kept.size {
      if is_kept[other] { is_up_to(movable, at - 1, other) }
    }

    is_kept[harvest] = true
    fits = not without_line.has(harvest)
      and lanes.all(lane => not lane.harvests.has(harvest) or lane.is_in_time(is_kept))
    proof if plant.is_fresh_for(loads_up_to(loads, movable, at)) {
      kept_loads_fit(plant, loads, movable, at, lanes, is_kept)
    }

    if not fits {
      is_kept[harvest] = false
      chosen.push(harvest)
    }
  }

  chosen
}

// The loads of the started harvests, and of those in `movable` up to and including that one.
pub spec fn loads_up_to(loads: [Load], movable: [Size], last: Int) -> [Load] {
  loads.filter(load => is_up_to(movable, last, load.harvest))
}

pub spec fn is_up_to(movable: [Size], last: Int, harvest: Size) -> Bool {
  not movable.has(harvest) or any i in 0..movable.size { i <= last and movable[i] == harvest }
}

// One line's queue, sorted once so that each choice of harvests takes a single pass.
data Lane { entries: List<Entry>, harvests: Set<Size> }
data Entry { harvest: Size, job: Job }

// A started load may be late whatever is postponed. It's then due at the earliest time that it can
// still be finished, so nothing is kept that delays it, and nothing behind it is postponed in vain.
fn Lane.new(station: Station, loads: [Load], now: Minute, has_started: [Bool]) -> Lane {
  claim are_for(result.entries, station, station.queue_of(loads), now)

  var entries = station.queue_of(loads)
    .map(load => Entry { harvest: load.harvest, job: station.job_for(load, now) })
  earliest = queue.finishes(jobs_of(entries, has_started))
  var started_so_far = 0
  for edit entry in entries {
    if not has_started[entry.harvest] { continue }
    entry.job.due = max(entry.job.due, earliest[started_so_far])
    started_so_far += 1
  }

  Lane { harvests: Set.of(entries.map(entry => entry.harvest)), entries }
}

fn Lane.is_in_time(self, is_kept: [Bool]) -> Bool { queue.all_in_time(jobs_of(@entries, is_kept)) }

fn jobs_of(entries: [Entry], is_kept: [Bool]) -> List<Job> {
  claim result == kept_jobs(entries, is_kept)

  entries.filter_map(entry => if is_kept[entry.harvest] { entry.job } else { none })
}
