// What "every load meets its freshness limit" means, for claims to use. It doesn't work out a
// queue, and it's the same for any order of the loads. Nothing here is ever run.
import ./line { Line }
import ./plant_time

// A load, without the labels that say where it came from.
pub spec data Lot { count_per_kg: Int, kg: Int, iced: Int, arrives: Int }

pub spec fn Lot.is_for(self, line: Line) -> Bool {
  line.min_count <= @count_per_kg <= line.max_count
}

// Lots that tie have the same deadline too, so each is counted as ahead of the other.
pub spec fn Lot.is_ahead_of(self, other: Lot) -> Bool {
  @arrives < other.arrives or (@arrives == other.arrives and @iced <= other.iced)
}

// The kilograms that come to the line from that minute on, up to and including `last`.
pub spec fn kg_ahead(line: Line, lots: [Lot], from: Int, last: Lot) -> Int {
  lots.sum(lot => {
    if lot.is_for(line) and from <= lot.arrives and lot.is_ahead_of(last) { lot.kg } else { 0 }
  })
}

// The line's capacity from that minute until the lot's deadline, leaving out what has gone by and
// what isn't known yet.
pub spec fn work_in_time_for(line: Line, lot: Lot, from: Int, now: Int) -> Int {
  line.work_between(max(from, now), min(lot.iced + line.max_ice_minutes, plant_time.horizon(now)))
}

// From any minute up to the lot's arrival, the line can get through it and all that comes ahead of
// it by its deadline.
pub spec fn is_in_time(line: Line, lots: [Lot], lot: Lot, now: Int) -> Bool {
  every from: Int {
    if from <= lot.arrives {
      60 * kg_ahead(line, lots, from, lot) <= work_in_time_for(line, lot, from, now)
    }
  }
}

pub spec fn line_keeps_up(line: Line, lots: [Lot], now: Int) -> Bool {
  every lot in lots {
    if lot.is_for(line) { is_in_time(line, lots, lot, now) }
  }
}

pub spec fn all_have_lines(lines: [Line], lots: [Lot]) -> Bool {
  every lot in lots {
    any line in lines { lot.is_for(line) }
  }
}

pub spec fn are_fresh(lines: [Line], lots: [Lot], now: Int) -> Bool {
  all_have_lines(lines, lots) and every line in lines { line_keeps_up(line, lots, now) }
}

pub proof fn order_is_ignored(lines: [Line], a: [Lot], b: [Lot], now: Int) {
  require is_permutation(a, b)
  claim every line: Line, from: Int, last: Lot {
    kg_ahead(line, a, from, last) == kg_ahead(line, b, from, last)
  }

  claim are_fresh(lines, a, now) == are_fresh(lines, b, now)
}

// Adding lots never helps the ones that were there.
pub proof fn fewer_lots_are_fresh(lines: [Line], lots: [Lot], more: [Lot], now: Int) {
  require every lot in more { lot.kg > 0 }
  claim if are_fresh(lines, lots + more, now) { are_fresh(lines, lots, now) }
}

pub spec fn kg_for(line: Line, lots: [Lot]) -> Int {
  lots.sum(lot => if lot.is_for(line) { lot.kg } else { 0 })
}

pub spec fn all_come_at(lots: [Lot], iced: Int, arrives: Int) -> Bool {
  every lot in lots { lot.iced == iced and lot.arrives == arrives and lot.kg > 0 }
}

// This is why it's enough to plan with the top of each weight range. The actual lots may be of
// other sizes, and in any order, so long as they bring the line no more than was planned.
pub proof fn lighter_lots_delay_nothing(
  line: Line,
  others: [Lot],
  planned: [Lot],
  actual: [Lot],
  iced: Int,
  arrives: Int,
  now: Int,
) {
  require all_come_at(planned, iced, arrives) and all_come_at(actual, iced, arrives)
  require kg_for(line, actual) <= kg_for(line, planned)
  claim every from: Int, last: Lot {
    kg_ahead(line, others + actual, from, last) <= kg_ahead(line, others + planned, from, last)
  } by {
    one_delivery_is_ahead(line, planned, iced, arrives, from, last)
    one_delivery_is_ahead(line, actual, iced, arrives, from, last)
  }

  claim if line_keeps_up(line, others + planned, now) {
    line_keeps_up(line, others + actual, now)
  } by {
    prove every lot in actual {
      if lot.is_for(line) { is_in_time(line, others + actual, lot, now) }
    } by {
      prove kg_for(line, actual) > 0
      prove planned.any(each => each.is_for(line))
      if planned.first_where(each => each.is_for(line)) is some(stand_in) {
        prove is_in_time(line, others + planned, stand_in, now)
        prove every from: Int {
          kg_ahead(line, others + actual, from, lot)
            == kg_ahead(line, others + actual, from, stand_in)
        }
      }
    }
  }
}

proof fn one_delivery_is_ahead(
  line: Line,
  lots: [Lot],
  iced: Int,
  arrives: Int,
  from: Int,
  last: Lot,
) {
  require all_come_at(lots, iced, arrives)

  spec is_ahead =
    from <= arrives and Lot { count_per_kg: 0, kg: 0, iced, arrives }.is_ahead_of(last)
  claim kg_ahead(line, lots, from, last) == if is_ahead { kg_for(line, lots) } else { 0 }
}
