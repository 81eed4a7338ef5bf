// What became of the kilograms that were received.
part of dock

// Takes kilograms of one load out of the queue.
pub fn settle(edit state: State, id: Str, number: Size, kg: PositiveKg, fate: Fate) -> Harvest {
  spec was = load_in(old state, id, number)
  claim succeeds == (was is some(load) and kg <= load.tally.waiting_kg)
  claim if succeeds { changed_one_load(old state, state, id, number, result) }
  claim if succeeds and was is some(before) {
    load_in(state, id, number) is some(after)
      and after.count_per_kg == before.count_per_kg
      and after.arrived == before.arrived
      and after.tally.received_kg == before.tally.received_kg
      and after.tally.processed_kg
        == before.tally.processed_kg + if fate == :processed { kg } else { 0 }
      and after.tally.rejected_kg
        == before.tally.rejected_kg + if fate == :rejected { kg } else { 0 }
  }

  var harvest = find_weighed(state, id)
  var load = copy harvest.weighed_loads().get(number) else fail error.not_found()
  if not load.tally.settle(kg, fate) {
    fail error.conflict("Only {load.tally.waiting_kg} kg are waiting.", code: "too_much")
  }

  replace_load(edit harvest, number, load)
  state.harvests.put(id, harvest)
  harvest
}

// Everything that the plant has ever received.
pub fn ledger(state: State) -> Tally {
  // Every load is counted once. What's waiting follows from these, by Tally's own claim.
  claim result.received_kg == received_in(state.harvests.contents())
  claim result.processed_kg == processed_in(state.harvests.contents())
  claim result.rejected_kg == rejected_in(state.harvests.contents())

  var total = Tally.all_waiting(0)
  spec var left = state.harvests.contents()
  for row in state.harvests.all() {
    invariant every id: Text { identical(left.get(id), _rest.rows_left().get(id)) }
    invariant counts_once(total, state.harvests.contents(), left)

    prove identical(left.get(row.key()), some(row.value()))
    spec left = left.without(row.key())

    total.add(row.value().total())
  }

  prove left.entry_list().is_empty() by {
    if left.entry_list().first() is some(entry) { prove left.get(entry.key) is not none }
  }

  total
}

// The total is that of every load of every harvest, apart from those that are left.
spec fn counts_once(
  total: Tally,
  all: SpecMap<Text, Harvest>,
  left: SpecMap<Text, Harvest>,
) -> Bool {
  total.received_kg == received_in(all) - received_in(left)
    and total.processed_kg == processed_in(all) - processed_in(left)
    and total.rejected_kg == rejected_in(all) - rejected_in(left)
}

spec fn received_in(harvests: SpecMap<Text, Harvest>) -> Int {
  harvests.entry_list().sum(entry => entry.value.received_kg())
}

spec fn processed_in(harvests: SpecMap<Text, Harvest>) -> Int {
  harvests.entry_list().sum(entry => entry.value.processed_kg())
}

spec fn rejected_in(harvests: SpecMap<Text, Harvest>) -> Int {
  harvests.entry_list().sum(entry => entry.value.rejected_kg())
}
