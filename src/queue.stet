// One line's queue. The line takes its jobs in order, one at a time, and never idles while one is
// waiting. Times are measured in work, as a Calendar gives them.
import ./calendar { Work }

// A load that arrives at `ready`, and has to be finished by `due`.
pub data Job { ready: Work, size: Work, due: Work } where size >= 0

// When the line is free again after the first `count` jobs.
pub spec fn finish_of(jobs: [Job], count: Int) -> Int {
  if count <= 0 or count > jobs.size { return 0 }
  max(finish_of(jobs, count - 1), jobs[count - 1].ready) + jobs[count - 1].size
}

pub spec fn is_in_time(jobs: [Job]) -> Bool {
  every i in 0..jobs.size { finish_of(jobs, i + 1) <= jobs[i].due }
}

pub fn finishes(jobs: [Job]) -> List<Work> {
  claim result.size == jobs.size
  claim every i in 0..jobs.size { result[i] == finish_of(jobs, i + 1) }

  var found = List<Work>(), free_at = 0
  for job in jobs {
    free_at = max(free_at, job.ready) + job.size
    found.push(free_at)
  }

  found
}

pub fn all_in_time(jobs: [Job]) -> Bool {
  claim result == is_in_time(jobs)

  for i, finish in finishes(jobs) {
    if finish > jobs[i].due { return false }
  }

  true
}

// The work that can't begin before `from`, and has to be done by `to`.
pub spec fn demand(jobs: [Job], from: Work, to: Work) -> Int {
  jobs.sum(job => if from <= job.ready and job.due <= to { job.size } else { 0 })
}

// This would fail if `finish_of` let two loads use the same minute.
pub proof fn capacity_is_never_promised_twice(jobs: [Job], from: Work, to: Work) {
  require from <= to
  claim if is_in_time(jobs) { demand(jobs, from, to) <= to - from }

  if is_in_time(jobs) { demand_so_far_fits(jobs, jobs.size, from, to) }
}

proof fn demand_so_far_fits(jobs: [Job], count: Int, from: Work, to: Work) {
  require 0 <= count <= jobs.size and from <= to and is_in_time(jobs)
  claim demand(jobs[..count], from, to) <= max(0, min(finish_of(jobs, count), to) - from)

  if count > 0 { demand_so_far_fits(jobs, count - 1, from, to) }
}
