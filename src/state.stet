// The stored data, and the rules that every change to it has to follow.
import server/saved_state { Tx }
import server/store
import ./draining { Draining }
import ./harvest { Harvest }
import ./line { Line }
import ./plant_time
import ./schedule

// Buyers have role 0.
pub const manager_role = 1

// In a key of `HarvestIndexes`, this stands for every buyer or every status.
pub const unfiltered: Str = ""

pub data HarvestIndexes {
  listed: store.Index<(Text, Text)>,  // by buyer and status
  open: store.Index<Text>,            // those that the plant has to plan for
}

pub HarvestIndexes is store.Indexes<Text, Harvest> {
  fn add_keys(edit self, _id: Text, harvest: Harvest) {
    // They share one key, since a proof then knows that a walk finds each of them once.
    if harvest.is_open() { @open.add(unfiltered) }
    status = harvest.status().name
    @listed.add((harvest.buyer_id, status))
    @listed.add((harvest.buyer_id, unfiltered))
    @listed.add((unfiltered, status))
    @listed.add((unfiltered, unfiltered))
  }
}

pub type State {
  pub lines: store.Table<Text, Line> = store.Table(),  // by name
  pub harvests: store.Table<Text, Harvest, store.InMemory, HarvestIndexes> = store.Table(),
}

pub State is store.Tables

pub const database = saved_state.Database<State>.new()

pub State is saved_state.Stored {
  keeps_members = true

  // This runs after every change, whichever route made it. If a rule is broken, nothing is saved.
  fn rules(before: State, after: State, edit tx: Tx) {
    State { lines, harvests } = after  // A new table won't compile until it's listed here.
    by_manager = tx.role >= manager_role
    now = plant_time.minute_of(tx.now)

    manager_sets_lines = lines.all_changes(before.lines, (_, _, _) => by_manager)
    kept_manager_sets_lines = tx.keeps_rule("only the manager changes a line", manager_sets_lines)
    proved require kept_manager_sets_lines

    one_line_per_size = lines.all_changes(before.lines, (name, _, changed) => {
      line = changed else return true
      lines.all()
        .to_list()
        .all(((other_name, other)) => { other_name == name or not line.shares_a_size_with(other) })
    })

    tx.guard_rule(
      "no two lines take the same size",
      one_line_per_size,
      message: "Another line already takes one of those sizes.",
    )

    tx.guard_rule(
      "the plant has at most 32 lines",
      lines.size() <= 32,
      message: "The plant can't have more than 32 lines.",
    )

    only_own_harvests = harvests.all_changes(before.harvests, (_, was, changed) => {
      harvest = changed else return false
      (by_manager or harvest.buyer_id == tx.user_id)
        and (was is none or was?.buyer_id == harvest.buyer_id)
    })

    kept_only_own_harvests = tx.keeps_rule(
      "a harvest stays its buyer's, and only they or the manager change it",
      only_own_harvests,
    )
    proved require kept_only_own_harvests

    // A buyer who starts outside the hour that follows their booked time, or with another estimate
    // than the one that was booked, would be confirming their own harvest. A forced start is a
    // fact, and shows as one. A revision that stays within the room that was booked confirms
    // nothing.
    confirms_nothing = harvests.all_changes(before.harvests, (_, was, changed) => {
      match changed?.stage {
        some(:confirmed(_)) => keeps_to_its_room(was, changed, after)
        some(:draining(Draining { started, .. })) => by_manager
          or (was?.estimate == changed?.estimate and match was?.stage {
            some(:confirmed(booking)) if booking.start <= started <= booking.start + 60 => true
            some(:confirmed(_) | :postponed) => changed?.forced_start == true
            else => false
          })
        else => true
      }
    })

    kept_fresh = tx.keeps_rule(
      "a harvest is confirmed only if every load stays fresh",
      confirms_nothing or schedule.is_all_fresh(after, now),
    )
    proved require kept_fresh

    // That rule takes an overdue harvest as starting now. But its buyer can still report a start at
    // the booked time, which needs no check.
    fits_as_booked = harvests.all_changes(before.harvests, (id, was, changed) => {
      harvest = changed else return true
      :confirmed(booking) = harvest.stage else return true
      booking.start >= now
        or keeps_to_its_room(was, changed, after)
        or schedule.fits_at(after, id, harvest.estimate, booking.start, now)
    })

    kept_fits_as_booked = tx.keeps_rule(
      "an overdue harvest takes no more room than fits at its booked time",
      fits_as_booked,
    )
    proved require kept_fits_as_booked

    started_ponds_stay = harvests.all_changes(before.harvests, (_, was, changed) => {
      was?.stage is not some(:draining(_) | :arrived(_))
        or changed?.stage is some(:draining(_) | :arrived(_))
    })

    kept_started_ponds_stay =
      tx.keeps_rule("a pond that's being drained is never postponed", started_ponds_stay)
    proved require kept_started_ponds_stay

    forced_starts_show = harvests.all_changes(before.harvests, (_, was, changed) => {
      was?.stage is not some(:draining(_) | :arrived(_))
        or changed?.forced_start == was?.forced_start
    })

    kept_forced_starts_show =
      tx.keeps_rule("a start that's recorded keeps its forced_start", forced_starts_show)
    proved require kept_forced_starts_show

    started_estimates_stay = harvests.all_changes(before.harvests, (_, was, changed) => {
      was?.stage is not some(:draining(_) | :arrived(_)) or changed?.estimate == was?.estimate
    })

    kept_started_estimates_stay =
      tx.keeps_rule("a pond that has started draining keeps its estimate", started_estimates_stay)
    proved require kept_started_estimates_stay

    manager_weighs = harvests.all_changes(before.harvests, (_, was, changed) => {
      by_manager or match changed?.stage {
        some(:draining(draining)) => draining == Draining { started: draining.started }
          and was?.stage is not some(:draining(_) | :arrived(_))
        some(:arrived(_)) => false
        else => true
      }
    })

    kept_manager_weighs = tx.keeps_rule(
      "only the manager records weights and forecasts, or changes a started harvest",
      manager_weighs,
    )
    proved require kept_manager_weighs

    // Otherwise kilograms could leave the ledger while every tally still balanced.
    weighed_loads_stay = harvests.all_changes(before.harvests, (_, was, changed) => {
      first = was else return true
      harvest = changed else return false
      loads = harvest.weighed_loads()
      ((first.stage, harvest.stage) is not (:arrived(closed), :arrived(arrival))
          or arrival.at == closed.at)
        and loads.size >= first.weighed_loads().size
        and every i, load in first.weighed_loads() { loads[i].arrived == load.arrived }
    })

    kept_weighed_loads_stay =
      tx.keeps_rule("a weighed load is never dropped, and keeps its arrival", weighed_loads_stay)
    proved require kept_weighed_loads_stay

    slips_spare_loads = harvests.all_changes(before.harvests, (_, was, changed) => {
      (some(first), some(harvest)) = (was, changed) else return true
      is_reopened = first.stage is :arrived(_) and harvest.stage is not :arrived(_)
      is_corrected = first.has_started() and harvest.start() != first.start()
      not (is_reopened or is_corrected) or harvest.weighed_loads() == first.weighed_loads()
    })

    kept_slips_spare_loads = tx.keeps_rule(
      "reopening a harvest or correcting its start changes no weighed load",
      slips_spare_loads,
    )
    proved require kept_slips_spare_loads

    tx.guard_rule(
      "a buyer has at most 100,000 harvests",
      harvests.all_new_values(
        before.harvests,
        harvest => harvest.buyer_id,
        id => {
          harvests.count_by(it => it.listed, (id, unfiltered)) <= 100_000
        },
      ),
      message: "You can't enter more than 100,000 harvests.",
    )
  }
}

fn keeps_to_its_room(was: Harvest?, changed: Harvest?, state: State) -> Bool {
  (was, changed) is (some(booked), some(revised))
    and revised.stage == booked.stage
    and revised.estimate.takes_no_more_room(booked.estimate, schedule.size_ranges(state))
}
