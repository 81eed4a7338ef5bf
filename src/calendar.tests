test "work goes on after a break" {
  calendar = Calendar(10, [600, 0, 1_200])
  expect calendar.work_by(630) == work_for(300)
  expect calendar.work_by(700) == work_for(600)
  expect calendar.minute_when(work_for(600)) == 660
  expect calendar.minute_when(work_for(601)) == 721
  expect calendar.minute_when(work_for(1_800)) == 780
  expect calendar.minute_when(work_for(1_801)) is none
}

type SmallCapacity = Int where 0 <= it <= 3

test "minute_when finds the first minute that's enough" (hours: List<SmallCapacity>, work: u8) {
  calendar = Calendar(0, hours.map(kg => KgPerHour(kg)))
  var first: Minute? = none
  for minute in reverse 0..=hours.size * 60 {
    if calendar.work_by(minute) >= work { first = minute }
  }

  expect calendar.minute_when(work) == first
}
