test "a load that was stored without its own arrival has its harvest's" {
  tally = Tally.of(900, processed_kg: 500, rejected_kg: 100) else panic("it adds up")
  stored = ArrivalV1 { started: 10, at: 70, loads: [WeighedLoadV1 { count_per_kg: 30, tally }] }
  expect Arrival.upgrade(stored) == Arrival {
    started: 10,
    at: 70,
    loads: [WeighedLoad { count_per_kg: 30, arrived: 70, tally }],
  }
}

test "bookings that were stored by the clock keep their order" (first: Moment, second: Moment) {
  (a, b) = (BookingV1 { start: 10, made: first }, BookingV1 { start: 20, made: second })
  expect (Booking.upgrade(a).turn < Booking.upgrade(b).turn) == (first < second)
  expect Booking.upgrade(a).start == 10
}
