// Finds the runs that repeat a sequence number from earlier in their batch.
import ./runs { Run }

spec fn overlap(a: Run, b: Run) -> Bool {
  any one in a.segments {
    any other in b.segments { one.batch == other.batch and one.sequence == other.sequence }
  }
}

pub spec fn has_no_number_twice(runs: [Run]) -> Bool {
  every j in 0..runs.size {
    every i in 0..j { not overlap(runs[i], runs[j]) }
  }
}

proof fn run_is_between_its_ends(run: Run) {
  claim every i, segment in run.segments {
    segment.batch == run.first().batch and segment.sequence == run.first().sequence + i
  }
}

proof fn rising_numbers_differ(runs: [Run]) {
  require every i in 1..runs.size { runs[i - 1].last().number() < runs[i].first().number() }
  claim has_no_number_twice(runs)
  claim every i in 0..runs.size - 1 {
    runs[i].last().number() < runs[runs.size - 1].first().number()
  }

  if runs.size >= 2 {
    rising_numbers_differ(runs[..runs.size - 1])
    run_is_between_its_ends(runs[runs.size - 2])
    run_is_between_its_ends(runs[runs.size - 1])

    prove every i in 0..runs.size - 1 { not overlap(runs[i], runs[runs.size - 1]) } by {
      run_is_between_its_ends(runs[i])
    }
  }
}

// Lines that were pasted twice would otherwise count as a second payment.
pub fn separate_repeats(take found: List<Run>) -> (List<Run>, List<Run>) {
  claim is_permutation(result.0 + result.1, old found)
  claim has_no_number_twice(result.0)
  claim every j, run in old found {
    result.0.has(run) or any i in 0..j { overlap((old found)[i], run) }
  }

  // In an undamaged file the numbers only rise, which is much quicker to see.
  if every i in 1..found.size { found[i - 1].last().number() < found[i].first().number() } {
    proof rising_numbers_differ(found)
    return (found, [])
  }

  var runs = List<Run>(), repeats = List<Run>(), seen = Set<(Int, Int)>()
  spec all = found
  for at, run in take found {
    invariant is_permutation(runs + repeats, all[..at])
    invariant every kept in runs {
      every segment in kept.segments { seen.has((segment.batch, segment.sequence)) }
    }

    invariant every number in seen {
      any i in 0..at {
        any segment in all[i].segments { (segment.batch, segment.sequence) == number }
      }
    }

    invariant has_no_number_twice(runs)
    invariant every j in 0..at {
      runs.has(all[j]) or any i in 0..j { overlap(all[i], all[j]) }
    }

    is_repeat = run.segments.any(segment => seen.has(segment.number()))
    for segment in run.segments { seen.add(segment.number()) }
    if is_repeat { repeats.push(run) } else { runs.push(run) }
  }

  (runs, repeats)
}
