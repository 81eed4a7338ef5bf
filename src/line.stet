// A processing line, as the plant manager describes it.
import ./plant_time { Hour }

// The trade's measure of size: how many shrimp make a kilogram. A lower count is a larger shrimp.
pub type CountPerKg = Int where 1 <= it <= 1_000

pub type KgPerHour = Int where 0 <= it <= 1_000_000

pub const longest_ice_minutes = 7 * 24 * 60
pub type IceMinutes = Int where 1 <= it <= longest_ice_minutes

// The capacity for each hour of the plant's day, from midnight.
pub type UsualDay = List<KgPerHour> where it.size == 24, "needs a number for each of 24 hours"

pub data Line {
  min_count: CountPerKg,
  max_count: CountPerKg,
  max_ice_minutes: IceMinutes,
  usual_day: UsualDay,
  special_hours: Map<Hour, KgPerHour> = Map(),  // such as a breakdown, a holiday or overtime
} where min_count <= max_count

pub fn Line.takes(self, count: CountPerKg) -> Bool { @min_count <= count <= @max_count }

pub fn Line.capacity_in(self, hour: Hour) -> KgPerHour {
  @special_hours.get(hour) else @usual_day[plant_time.hour_of_day(hour)]
}

pub fn Line.shares_a_size_with(self, other: Line) -> Bool {
  claim result == any count: CountPerKg { @takes(count) and other.takes(count) }

  first_shared = max(@min_count, other.min_count)
  @takes(first_shared) and other.takes(first_shared)
}
