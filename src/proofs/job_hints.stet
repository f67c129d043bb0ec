// The terms of the claims about a job's stretches of time.
part of job_hints

spec fn offers(stretches: [Stretch], minute: Int) -> Bool {
  any stretch in stretches { stretch.first <= minute <= stretch.last }
}

// Each stretch comes after those before it, with at least a minute between them.
spec fn are_apart(stretches: [Stretch]) -> Bool {
  every at, stretch in stretches {
    stretch.first <= stretch.last
      and every before in 0..at { stretches[before].last + 1 < stretch.first }
  }
}
