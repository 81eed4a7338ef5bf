// What a buyer expects from a pond. Each size becomes one load, with its own weight range.
import json { Json }
import ./forecast { Weight }
import ./freshness { Lot }
import ./line { CountPerKg, Line, SizeRange }
import ./plant { Kg, Load }
import ./plant_time { Minute }

pub type PondName = Text
  where not it.is_blank() and it.char_count() <= 200, "needs 1 to 200 characters"

pub type PositiveKg = Kg where it > 0
pub type Percent = Int where 1 <= it <= 100

const longest_travel_minutes = 7 * 24 * 60

// From the start of draining until the truck is at the dock.
pub type TravelMinutes = Int where 0 <= it <= longest_travel_minutes

pub const max_sizes = 10

pub data Share is Json { count_per_kg: CountPerKg, percent: Percent }

pub type Shares = List<Share>
  where it.size <= max_sizes and it.sum(share => Int(share.percent)) == 100,
    "needs 1 to 10 sizes, whose percents add up to 100"

pub data Estimate is Json {
  pond: PondName,
  min_kg: PositiveKg,
  max_kg: PositiveKg,
  sizes: Shares,
  travel_minutes: TravelMinutes,
} where min_kg <= max_kg, "min_kg can't be more than max_kg"

// The top of that size's weight range, rounded up so that no kilogram goes unplanned.
pub fn Estimate.top_kg(self, share: Share) -> PositiveKg {
  claim (result - 1) * 100 < @max_kg * share.percent <= result * 100

  (@max_kg * share.percent).ceil_div(100)
}

pub fn Estimate.top_weights(self) -> List<Weight> {
  claim result.size == @sizes.size
  claim every i, share in @sizes {
    result[i].count_per_kg == share.count_per_kg
      and result[i].kg == (@max_kg * share.percent + 99) / 100
  }

  @sizes.map(share => Weight { count_per_kg: share.count_per_kg, kg: @top_kg(share) })
}

fn Estimate.top_kg_in(self, sizes: SizeRange) -> Int {
  claim result == @most_of(sizes)

  @sizes.sum(share => if sizes.has(share.count_per_kg) { Int(@top_kg(share)) } else { 0 })
}

// Whether it would arrive when `booked` would, with no more for any line, or of any size that has
// no line. `ranges` has each line's sizes.
pub fn Estimate.takes_no_more_room(self, booked: Estimate, ranges: [SizeRange]) -> Bool {
  claim result == @is_within(booked, ranges)

  without_line = @sizes
    .filter(share => not ranges.any(range => range.has(share.count_per_kg)))
    .map(share => SizeRange.only(share.count_per_kg))
  @travel_minutes == booked.travel_minutes
    and ranges.all(sizes => @top_kg_in(sizes) <= booked.top_kg_in(sizes))
    and without_line.all(size => @top_kg_in(size) <= booked.top_kg_in(size))
}

// What "takes no more room" means, for claims to use.
pub spec fn Estimate.is_within(self, booked: Estimate, ranges: [SizeRange]) -> Bool {
  @travel_minutes == booked.travel_minutes
    and (every range in ranges { @most_of(range) <= booked.most_of(range) })
    and every share in @sizes {
      size = SizeRange { min_count: share.count_per_kg, max_count: share.count_per_kg }
      (any range in ranges { range.min_count <= share.count_per_kg <= range.max_count })
        or @most_of(size) <= booked.most_of(size)
    }
}

// The most that it could bring of those sizes.
pub spec fn Estimate.most_of(self, sizes: SizeRange) -> Int {
  @sizes.sum(share => {
    if sizes.min_count <= share.count_per_kg <= sizes.max_count {
      (@max_kg * share.percent + 99) / 100
    } else {
      0
    }
  })
}

// What to expect if draining starts then. A truck that's overdue could come at any moment.
pub spec fn Estimate.lots(self, start: Int, now: Int) -> [Lot] {
  @sizes.map(share => Lot {
    count_per_kg: share.count_per_kg,
    kg: (@max_kg * share.percent + 99) / 100,
    iced: start,
    arrives: max(start + @travel_minutes, now),
  })
}

// An estimate that takes no more room brings no line more, and no new size that has no line.
pub proof fn Estimate.stays_within(
  self,
  booked: Estimate,
  lines: [Line],
  ranges: [SizeRange],
  start: Int,
  now: Int,
) {
  require ranges
    == lines.map(line => SizeRange { min_count: line.min_count, max_count: line.max_count })
  require @is_within(booked, ranges)
  claim every line in lines {
    freshness.kg_for(line, @lots(start, now)) <= freshness.kg_for(line, booked.lots(start, now))
  }

  claim if freshness.all_have_lines(lines, booked.lots(start, now)) {
    freshness.all_have_lines(lines, @lots(start, now))
  }
}

pub fn Estimate.loads(self, harvest: Size, start: Minute, now: Minute) -> List<Load> {
  claim plant.lots_of(result) == @lots(start, now)
  claim every load in result { load.harvest == harvest }

  List.filled_by(@sizes.size, number => Load {
    harvest,
    number: u8(number),
    count_per_kg: @sizes[number].count_per_kg,
    kg: @top_kg(@sizes[number]),
    iced: start,
    arrives: max(start + @travel_minutes, now),
  })
}
