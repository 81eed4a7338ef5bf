// The plant's clock. Everything is planned in whole minutes, and shown in Vietnam's time.
import time

pub type Minute = Int  // since the start of 1970, in UTC
pub type Hour = Int    // the same, in hours

// Vietnam has no daylight saving time.
const hours_ahead_of_utc = 7

// How far ahead a harvest can be booked.
pub const booking_days = 90

// How far ahead capacity is known. It covers the last booking and the longest time on ice.
pub const planning_days = booking_days + 8

// The minute at which the known capacity ends.
pub spec fn horizon(now: Int) -> Int {
  // It never cuts short a booking 90 days ahead that has a week on ice.
  claim result >= now + (90 + 7) * 24 * 60

  (now.floor_div(60) + planning_days * 24) * 60
}

pub fn is_in_booking_window(start: Minute, now: Minute) -> Bool {
  now <= start <= now + booking_days * 24 * 60
}

pub fn minute_of(moment: Moment) -> Minute { moment.seconds().floor_div(60) }

pub fn hour_of(minute: Minute) -> Hour { minute.floor_div(60) }

// The hour that the plant's clock shows, from 0 to 23.
pub fn hour_of_day(hour: Hour) -> Int { (hour + hours_ahead_of_utc).floor_mod(24) }

pub fn format(minute: Minute) -> Text {
  time.Timestamp.of(Moment.from_seconds(minute * 60)).format_with_offset(hours_ahead_of_utc * 60)
}

test "the plant's day begins at 17:00 UTC" {
  minute = minute_of(time.parse("2027-02-28T17:00:59Z") else panic("it's a valid time"))
  expect format(minute) == "2027-03-01T00:00:00+07:00"
  expect hour_of_day(hour_of(minute)) == 0 and hour_of_day(hour_of(minute - 1)) == 23
}
