// The stored data, and the rules that every change to it has to follow.
import server/saved_state { Tx }
import server/store
import ./draining { Draining }
import ./harvest { Harvest }
import ./line { Line }
import ./plant_time { Minute }
import ./schedule

// Buyers have role 0.
pub const manager_role = 1

// In a key of `HarvestIndexes`, this stands for every buyer or every status.
pub const unfiltered: Str = ""

pub data HarvestIndexes {
  listed: store.Index<(Text, Text)>,  // by buyer and status
  open: store.Index<Text>,            // those that the plant has to plan for
}

pub HarvestIndexes is store.Indexes<Text, Harvest> {
  fn add_keys(edit self, _id: Text, harvest: Harvest) {
    // They share one key, since a proof then knows that a walk finds each of them once.
    if harvest.is_open() { @open.add(unfiltered) }
    status = harvest.status().name
    @listed.add((harvest.buyer_id, status))
    @listed.add((harvest.buyer_id, unfiltered))
    @listed.add((unfiltered, status))
    @listed.add((unfiltered, unfiltered))
  }
}

pub type State {
  pub lines: store.Table<Text, Line> = store.Table(),  // by name
  pub harvests: store.Table<Text, Harvest, store.InMemory, HarvestIndexes> = store.Table(),
}

pub State is store.Tables

// That harvest is now `harvest`, and the lines and the other harvests are as they were.
pub spec fn changed_only(before: State, after: State, id: Str, harvest: Harvest) -> Bool {
  identical(after.lines, before.lines)
    and after.harvests.differs_only_at(before.harvests, id)
    and identical(after.harvests.row(id), some(harvest))
}

pub const database = saved_state.Database<State>.new()

pub State is saved_state.Stored {
  keeps_members = true

  // This runs after every change, whichever route made it. If a rule is broken, nothing is saved.
  fn rules(before: State, after: State, edit tx: Tx) {
    State { lines, harvests } = after  // A new table won't compile until it's listed here.
    by_manager = tx.role >= manager_role
    now = plant_time.minute_of(tx.now)

    kept_manager_sets_lines = tx.keeps_rule(
      "only the manager changes a line",
      lines.all_changes(before.lines, (_, _, _) => by_manager),
    )
    proved require kept_manager_sets_lines

    tx.guard_rule(
      "no two lines take the same size",
      lines.all_changes(before.lines, (name, _, changed) => shares_no_size(name, changed, after)),
      message: "Another line already takes one of those sizes.",
    )

    tx.guard_rule(
      "the plant has at most 32 lines",
      lines.size() <= 32,
      message: "The plant can't have more than 32 lines.",
    )

    kept_own_harvests = tx.keeps_rule(
      "a harvest stays its buyer's, and only they or the manager change it",
      harvests.all_changes(before.harvests, (_, was, changed) => {
        keeps_its_buyer(was, changed) and (by_manager or changed?.buyer_id == tx.user_id)
      }),
    )
    proved require kept_own_harvests

    kept_fresh = tx.keeps_rule(
      "a harvest is confirmed only if every load stays fresh",
      harvests.all_changes(before.harvests, (_, was, changed) => {
        confirms_nothing(was, changed, by_manager, after)
      }) or schedule.is_all_fresh(after, now),
    )
    proved require kept_fresh

    kept_fits_as_booked = tx.keeps_rule(
      "an overdue harvest takes no more room than fits at its booked time",
      harvests.all_changes(before.harvests, (id, was, changed) => {
        fits_as_booked(id, was, changed, after, now)
      }),
    )
    proved require kept_fits_as_booked

    kept_started_ponds = tx.keeps_rule(
      "a pond that has started is never postponed, and keeps its estimate and forced_start",
      harvests.all_changes(before.harvests, (_, was, changed) => stays_as_started(was, changed)),
    )
    proved require kept_started_ponds

    kept_manager_weighs = tx.keeps_rule(
      "only the manager records weights and forecasts, or changes a started harvest",
      harvests.all_changes(before.harvests, (_, was, changed) => {
        by_manager or goes_no_further_than_starting(was, changed)
      }),
    )
    proved require kept_manager_weighs

    kept_weighed_loads = tx.keeps_rule(
      "a weighed load is never dropped, and keeps its arrival",
      harvests.all_changes(before.harvests, (_, was, changed) => keeps_every_load(was, changed)),
    )
    proved require kept_weighed_loads

    kept_same_loads = tx.keeps_rule(
      "reopening a harvest or correcting its start changes no weighed load",
      harvests.all_changes(before.harvests, (_, was, changed) => {
        has_same_loads_if_reopened_or_retimed(was, changed)
      }),
    )
    proved require kept_same_loads

    tx.guard_rule(
      "a buyer has at most 100,000 harvests",
      harvests.all_new_values(
        before.harvests,
        harvest => harvest.buyer_id,
        id => harvests.count_by(it => it.listed, (id, unfiltered)) <= 100_000,
      ),
      message: "You can't enter more than 100,000 harvests.",
    )
  }
}

// The functions below each judge one row that has changed. `was` is none for a row that's new, and
// `changed` is none for one that's removed.

fn shares_no_size(name: Str, changed: Line?, state: State) -> Bool {
  line = changed else return true
  all_lines = state.lines.all().to_list()
  all_lines.all(((other_name, other)) => other_name == name or not line.shares_a_size_with(other))
}

fn keeps_its_buyer(was: Harvest?, changed: Harvest?) -> Bool {
  changed is some(harvest) and (was is none or was?.buyer_id == harvest.buyer_id)
}

// A buyer who starts outside the hour that follows their booked time, or with another estimate than
// the one that was booked, would be confirming their own harvest. A forced start is a fact, and
// shows as one. A revision that stays within the room that was booked confirms nothing.
fn confirms_nothing(was: Harvest?, changed: Harvest?, by_manager: Bool, state: State) -> Bool {
  match changed?.stage {
    some(:confirmed(_)) => keeps_to_its_room(was, changed, state)
    some(:draining(Draining { started, .. })) => by_manager
      or (was?.estimate == changed?.estimate and match was?.stage {
        some(:confirmed(booking)) if booking.start <= started <= booking.start + 60 => true
        some(:confirmed(_) | :postponed) => changed?.forced_start == true
        else => false
      })
    else => true
  }
}

fn keeps_to_its_room(was: Harvest?, changed: Harvest?, state: State) -> Bool {
  (was, changed) is (some(booked), some(revised))
    and revised.stage == booked.stage
    and revised.estimate.takes_no_more_room(booked.estimate, schedule.size_ranges(state))
}

// The rule on confirming takes an overdue harvest as starting now. But its buyer can still report a
// start at the booked time, which needs no check.
fn fits_as_booked(id: Str, was: Harvest?, changed: Harvest?, state: State, now: Minute) -> Bool {
  harvest = changed else return true
  :confirmed(booking) = harvest.stage else return true
  booking.start >= now
    or keeps_to_its_room(was, changed, state)
    or schedule.fits_at(state, id, harvest.estimate, booking.start, now)
}

// This doesn't call `Harvest.has_started`, or a mistake there would change the rules along with the
// code that they check.
fn has_started(harvest: Harvest?) -> Bool { harvest?.stage is some(:draining(_) | :arrived(_)) }

fn stays_as_started(was: Harvest?, changed: Harvest?) -> Bool {
  if not has_started(was) { return true }
  has_started(changed)
    and changed?.estimate == was?.estimate
    and changed?.forced_start == was?.forced_start
}

fn goes_no_further_than_starting(was: Harvest?, changed: Harvest?) -> Bool {
  match changed?.stage {
    some(:draining(draining)) => has_only_a_start(draining) and not has_started(was)
    some(:arrived(_)) => false
    else => true
  }
}

// It has no loads, forecast or due. Comparing it whole with a new one, whose other fields have
// their defaults, also covers any field that's added later.
fn has_only_a_start(draining: Draining) -> Bool {
  draining == Draining { started: draining.started }
}

// Otherwise kilograms could leave the ledger while every tally still balanced.
fn keeps_every_load(was: Harvest?, changed: Harvest?) -> Bool {
  first = was else return true
  harvest = changed else return false
  loads = harvest.weighed_loads()
  ((first.stage, harvest.stage) is not (:arrived(closed), :arrived(arrival))
      or arrival.at == closed.at)
    and loads.size >= first.weighed_loads().size
    and every i, load in first.weighed_loads() { loads[i].arrived == load.arrived }
}

fn has_same_loads_if_reopened_or_retimed(was: Harvest?, changed: Harvest?) -> Bool {
  (some(first), some(harvest)) = (was, changed) else return true
  is_reopened = first.stage is :arrived(_) and harvest.stage is not :arrived(_)
  is_retimed = has_started(was) and harvest.start() != first.start()
  not (is_reopened or is_retimed) or harvest.weighed_loads() == first.weighed_loads()
}
