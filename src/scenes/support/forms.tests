// The lines, estimates and weights that the scenes send.
import json { Json }
import /src/estimate { Estimate, Share }

// A line as it's sent, so its numbers needn't make sense.
pub data LineForm is Json {
  min_count: Int,
  max_count: Int,
  max_ice_minutes: Int,
  kg_per_hour: List<Int>,
}

// A line that runs all day at one rate.
pub fn line_of(
  min_count: Int,
  max_count: Int,
  kg_per_hour: Int = 1_000,
  max_ice_minutes: Int = 360,
) -> LineForm {
  LineForm { min_count, max_count, max_ice_minutes, kg_per_hour: List.filled(24, kg_per_hour) }
}

pub fn all_of(count_per_kg: Int) -> List<Share> { [Share { count_per_kg, percent: 100 }] }

// Each size's count and percent.
pub fn mix_of(sizes: [(Int, Int)]) -> List<Share> {
  sizes.map(((count_per_kg, percent)) => Share { count_per_kg, percent })
}

pub fn pond_of(max_kg: Int, sizes: [Share] = all_of(30), travel_minutes: Int = 60) -> Estimate {
  Estimate { pond: "Ao Cà Mau", min_kg: 1, max_kg, sizes, travel_minutes }
}

pub data WeightForm is Json { count_per_kg: Int, kg: Int }

// Each load's count and kilograms.
pub fn weights(loads: [(Int, Int)]) -> List<WeightForm> {
  loads.map(((count_per_kg, kg)) => WeightForm { count_per_kg, kg })
}
