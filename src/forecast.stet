// What's still to come from a pond: its forecast, less what has been received since that was made.
import json { Json }
import ./estimate { PositiveKg }
import ./harvest { WeighedLoad }
import ./line { CountPerKg, SizeRange }
import ./plant { Kg }

pub data Weight is Json { count_per_kg: CountPerKg, kg: PositiveKg }

// What's left of one of a forecast's weights. It keeps its place even at 0.
pub data Remainder is Json { count_per_kg: CountPerKg, kg: Kg }

// `ranges` has each line's sizes.
pub fn to_come(
  forecast: [Weight],
  received: [WeighedLoad],
  ranges: [SizeRange],
) -> List<Remainder> {
  claim result == left_after(forecast, received, ranges)

  var left = forecast.map(weight => Remainder { count_per_kg: weight.count_per_kg, kg: weight.kg })
  for at, load in received {
    invariant left == left_after(forecast, received[..at], ranges)

    surplus = take_off(edit left, SizeRange.only(load.count_per_kg), load.tally.received_kg)
    if ranges.first_where(range => range.has(load.count_per_kg)) is some(same_line) {
      _ = take_off(edit left, same_line, surplus)
    }
  }

  left
}

// Takes kilograms off those sizes, in order. Returns how many more that was than they had.
fn take_off(edit left: List<Remainder>, sizes: SizeRange, kg: Size) -> Size {
  claim left == less(old left, sizes, kg)
  claim result == max(kg - kg_in(old left, sizes), 0)

  var surplus = kg
  for edit remainder in left {
    if not sizes.has(remainder.count_per_kg) { continue }
    taken = min(remainder.kg, surplus)
    remainder.kg -= taken
    surplus -= taken
  }

  surplus
}

// What "to come" means, for claims to use.
pub spec fn left_after(
  forecast: [Weight],
  received: [WeighedLoad],
  ranges: [SizeRange],
) -> [Remainder] {
  last = received.last() else return forecast.map(weight => Remainder {
    count_per_kg: weight.count_per_kg,
    kg: weight.kg,
  })

  left = left_after(forecast, received[..received.size - 1], ranges)
  (count, kg) = (last.count_per_kg, last.tally.received_kg)
  own_size = SizeRange { min_count: count, max_count: count }
  rest = less(left, own_size, kg)
  same_line =
    ranges.first_where(range => range.min_count <= count <= range.max_count) else return rest
  less(rest, same_line, max(kg - kg_in(left, own_size), 0))
}

// Each of those sizes loses as much of `kg` as the ones before it couldn't.
spec fn less(left: [Remainder], sizes: SizeRange, kg: Int) -> [Remainder] {
  last = left.last() else return []
  earlier = left[..left.size - 1]
  lost = min(max(kg - kg_in(earlier, sizes), 0), kg_in([last], sizes))
  less(earlier, sizes, kg) + [Remainder { ..last, kg: last.kg - lost }]
}

pub spec fn kg_in(left: [Remainder], sizes: SizeRange) -> Int {
  left.sum(each => if sizes.min_count <= each.count_per_kg <= sizes.max_count {
    Int(each.kg)
  } else {
    0
  })
}

pub spec fn weight_in(weights: [Weight], sizes: SizeRange) -> Int {
  weights.sum(each => if sizes.min_count <= each.count_per_kg <= sizes.max_count {
    Int(each.kg)
  } else {
    0
  })
}

pub spec fn received_in(loads: [WeighedLoad], sizes: SizeRange) -> Int {
  loads.sum(load => if sizes.min_count <= load.count_per_kg <= sizes.max_count {
    Int(load.tally.received_kg)
  } else {
    0
  })
}

// Those are a line's sizes, or one size that has no line, and no other line takes any of them.
pub spec fn stands_apart(sizes: SizeRange, ranges: [SizeRange]) -> Bool {
  (ranges.has(sizes) or sizes.min_count == sizes.max_count) and every other in ranges {
    other == sizes or other.max_count < sizes.min_count or sizes.max_count < other.min_count
  }
}

// A line's forecast falls by just what that line has received, whatever any other has.
pub proof fn each_line_keeps_its_own(
  forecast: [Weight],
  received: [WeighedLoad],
  ranges: [SizeRange],
  sizes: SizeRange,
) {
  require stands_apart(sizes, ranges)
  claim kg_in(left_after(forecast, received, ranges), sizes)
    == max(weight_in(forecast, sizes) - received_in(received, sizes), 0)

  last = received.last() else return
  earlier = received[..received.size - 1]
  each_line_keeps_its_own(forecast, earlier, ranges, sizes)
  left = left_after(forecast, earlier, ranges)
  (count, kg) = (last.count_per_kg, last.tally.received_kg)
  own_size = SizeRange { min_count: count, max_count: count }
  less_takes_just_that(left, own_size, kg, sizes)
  if ranges.first_where(range => range.min_count <= count <= range.max_count) is some(same_line) {
    less_takes_just_that(
      less(left, own_size, kg),
      same_line,
      max(kg - kg_in(left, own_size), 0),
      sizes,
    )
  }
}

proof fn less_takes_just_that(left: [Remainder], from: SizeRange, kg: Int, sizes: SizeRange) {
  require kg >= 0

  spec lost = kg_in(left, sizes) - kg_in(less(left, from, kg), sizes)
  claim if sizes.min_count <= from.min_count and from.max_count <= sizes.max_count {
    lost == min(kg, kg_in(left, from)) and kg_in(left, from) <= kg_in(left, sizes)
  }

  claim if from.max_count < sizes.min_count or sizes.max_count < from.min_count { lost == 0 }

  if not left.is_empty() { less_takes_just_that(left[..left.size - 1], from, kg, sizes) }
}
