// A line's capacity from this hour on, as a running total. That turns any time into an amount of
// work, so a queue can be worked out by adding and comparing, whatever the shifts are.
import ./line { KgPerHour }
import ./plant_time { Hour, Minute }

// In sixtieths of a kilogram. A line that processes n kg an hour does n of these each minute, so
// nothing is ever rounded.
pub type Work = Int

pub fn work_for(kg: Int) -> Work { kg * 60 }

pub type Calendar {
  pub readonly start: Minute,
  pub readonly hours: List<KgPerHour>,
  work_before: List<Work>,  // for each hour, and then for the end of the last
}
  claim @work_before.size == @hours.size + 1 and @work_before[0] == 0
  claim every i in 0..@hours.size { @work_before[i + 1] == @work_before[i] + 60 * @hours[i] }

pub fn Calendar.new(first_hour: Hour, take hours: List<KgPerHour>) -> Calendar {
  claim result.start == first_hour * 60 and result.hours == old hours

  var work_before: List<Work> = [0]
  for done, kg in hours { work_before.push(work_before[done] + work_for(kg)) }

  Calendar { start: first_hour * 60, hours, work_before }
}

// The most that the line can do before that minute begins.
pub fn Calendar.work_by(self, minute: Minute) -> Work {
  claim result == @total_by(minute)

  if minute <= @start { return 0 }
  elapsed = minute - @start
  proof total_is_tabulated(self, elapsed)
  hour = elapsed / 60
  if hour >= @hours.size { return @work_before[@hours.size] }
  @work_before[hour] + @hours[hour] * (elapsed % 60)
}

// What `work_by` has to return: each minute adds its own hour's capacity.
pub spec fn Calendar.total_by(self, minute: Int) -> Int {
  decreases minute - @start
  claim result >= 0

  if minute <= @start { return 0 }
  @total_by(minute - 1) + (@hours.get((minute - 1 - @start) / 60) else 0)
}

pub proof fn total_never_falls(calendar: Calendar, earlier: Int, later: Int) {
  require earlier <= later
  decreases later - earlier
  claim calendar.total_by(earlier) <= calendar.total_by(later)

  if earlier < later { total_never_falls(calendar, earlier, later - 1) }
}

proof fn total_is_tabulated(calendar: Calendar, elapsed: Int) {
  require elapsed >= 0
  claim calendar.total_by(calendar.start + elapsed)
    == if elapsed / 60 >= calendar.hours.size {
      calendar.work_before[calendar.hours.size]
    } else {
      calendar.work_before[elapsed / 60] + calendar.hours[elapsed / 60] * (elapsed % 60)
    }

  if elapsed > 0 { total_is_tabulated(calendar, elapsed - 1) }
}

// The first minute by which the line can have done that much, or none if the calendar ends first.
pub fn Calendar.minute_when(self, work: Work) -> Minute? {
  if work <= 0 { return @start }
  hour = @work_before.partition_point(done => done < work) - 1
  if hour == @hours.size { return none }
  @start + hour * 60 + (work - @work_before[hour]).ceil_div(@hours[hour])
}
