test "a job waits for the one ahead, and the line waits for a job" {
  jobs = [
    Job { ready: 10, size: 5, due: 15 },
    Job { ready: 12, size: 5, due: 20 },
    Job { ready: 40, size: 1, due: 41 },
  ]

  expect finishes(jobs) == [15, 20, 41]
  expect all_in_time(jobs)
}

test "one unit of work too many is late" {
  expect not all_in_time([Job { ready: 10, size: 6, due: 99 }, Job { ready: 12, size: 5, due: 20 }])
}

expect all_in_time([])
