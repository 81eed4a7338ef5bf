// Where the kilograms that came over the dock's scale are now.
import json { Json }
import server/store

pub type Tally {
  pub readonly received_kg: Size = 0,
  pub readonly processed_kg: Size = 0,
  pub readonly waiting_kg: Size = 0,
  pub readonly rejected_kg: Size = 0,
}
  claim @received_kg == @processed_kg + @waiting_kg + @rejected_kg

pub Tally is Json, store.Row

// Returns none if more was processed and rejected than received.
pub fn Tally.of(received_kg: Size, processed_kg: Size = 0, rejected_kg: Size = 0) -> Tally? {
  claim (result is none) == (processed_kg + rejected_kg > received_kg)
  claim if result is some(tally) {
    tally.received_kg == received_kg
      and tally.processed_kg == processed_kg
      and tally.rejected_kg == rejected_kg
  }

  waiting_kg = try Size.of(received_kg - processed_kg - rejected_kg)
  Tally { received_kg, processed_kg, waiting_kg, rejected_kg }
}

pub fn Tally.all_waiting(kg: Size) -> Tally {
  claim result.received_kg == kg and result.waiting_kg == kg

  Tally { received_kg: kg, waiting_kg: kg }
}

pub type Fate = processed | rejected

// Takes kilograms out of the queue. Returns false, and changes nothing, if too few are waiting.
pub fn Tally.settle(edit self, kg: Size, fate: Fate) -> Bool {
  claim result == (kg <= old @waiting_kg)
  claim @received_kg == old @received_kg
  claim @processed_kg == old @processed_kg + if result and fate == :processed { kg } else { 0 }
  claim @rejected_kg == old @rejected_kg + if result and fate == :rejected { kg } else { 0 }

  if kg > @waiting_kg { return false }
  @waiting_kg -= kg
  match fate {
    :processed => @processed_kg += kg
    :rejected => @rejected_kg += kg
  }

  true
}

pub fn Tally.add(edit self, other: Tally) {
  claim @received_kg == old @received_kg + other.received_kg
  claim @processed_kg == old @processed_kg + other.processed_kg
  claim @rejected_kg == old @rejected_kg + other.rejected_kg

  @received_kg += other.received_kg
  @processed_kg += other.processed_kg
  @waiting_kg += other.waiting_kg
  @rejected_kg += other.rejected_kg
}
