// A processing line, as the plant manager describes it.
import ./plant_time { Hour }

// The trade's measure of size: how many shrimp make a kilogram. A lower count is a larger shrimp.
pub type CountPerKg = Int where 1 <= it <= 1_000

pub data SizeRange { min_count: CountPerKg, max_count: CountPerKg }

pub fn SizeRange.only(count: CountPerKg) -> SizeRange {
  SizeRange { min_count: count, max_count: count }
}

pub fn SizeRange.has(self, count: CountPerKg) -> Bool { @min_count <= count <= @max_count }

pub type KgPerHour = Int where 0 <= it <= 1_000_000

const longest_ice_minutes = 7 * 24 * 60
pub type IceMinutes = Int where 1 <= it <= longest_ice_minutes

// The capacity for each hour of the plant's day, from midnight.
pub type UsualDay = List<KgPerHour> where it.size == 24, "needs a number for each of 24 hours"

pub data Line {
  min_count: CountPerKg,
  max_count: CountPerKg,
  max_ice_minutes: IceMinutes,
  usual_day: UsualDay,
  special_hours: Map<Hour, KgPerHour> = Map(),  // such as a breakdown, a holiday or overtime
} where min_count <= max_count

pub fn Line.size_range(self) -> SizeRange {
  SizeRange { min_count: @min_count, max_count: @max_count }
}

pub fn Line.takes(self, count: CountPerKg) -> Bool { @min_count <= count <= @max_count }

// What the manager entered for that hour. The plant's clock is seven hours ahead of UTC.
pub spec fn Line.entered_for(self, hour: Int) -> Int {
  claim result >= 0

  if Int.min_value() <= hour <= Int.max_value() and @special_hours.get(hour) is some(kg) {
    return kg
  }

  @usual_day[(hour + 7).floor_mod(24)]
}

// What the line can process between those minutes, in sixtieths of a kilogram.
pub spec fn Line.work_between(self, from: Int, to: Int) -> Int {
  decreases to - from
  claim result >= 0

  if to <= from { return 0 }
  @work_between(from, to - 1) + @entered_for((to - 1).floor_div(60))
}

pub fn Line.capacity_in(self, hour: Hour) -> KgPerHour {
  claim result == @entered_for(hour)

  @special_hours.get(hour) else @usual_day[plant_time.hour_of_day(hour)]
}

// Sets a run of hours from `first`. A none puts that hour back to the usual day's. Hours that have
// gone by are forgotten.
pub fn Line.set_hours(edit self, first: Hour, kg_per_hour: [KgPerHour?], this_hour: Hour) {
  claim identical(self, Line { ..old self, special_hours: @special_hours })
  claim every hour: Hour {
    if first <= hour < first + kg_per_hour.size {
      @special_hours.get(hour) == kg_per_hour[hour - first]
    } else {
      hour < this_hour or @special_hours.get(hour) == (old @special_hours).get(hour)
    }
  }

  @special_hours.retain((hour, _) => hour >= this_hour)
  for i, capacity in kg_per_hour {
    match capacity {
      some(kg) => @special_hours[first + i] = kg
      none => _ = @special_hours.swap_remove(first + i)
    }
  }
}

pub fn Line.shares_a_size_with(self, other: Line) -> Bool {
  claim result == any count: CountPerKg { @takes(count) and other.takes(count) }

  first_shared = max(@min_count, other.min_count)
  @takes(first_shared) and other.takes(first_shared)
}
