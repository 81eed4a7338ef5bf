// The days and times of a scene, by the plant's clock.
import time
import server/scenarios { wait }

// A scene begins just after 16:00 on 1 March 2027, by the plant's clock.
pub fn march(day: Int, clock: Str) -> Text { "2027-03-{day.zero_pad(2)}T{clock}:00+07:00" }

pub fn monday(clock: Str) -> Text { march(8, clock) }

pub fn wednesday(clock: Str) -> Text { march(10, clock) }

// This aims a second into the minute, since a long wait can end a little short.
pub fn wait_until(minute: Str) {
  wait((time.parse(minute) else panic("it's a valid time")) + 1s - Clock.now())
}
