test default_breadth {
  0       => 4_000_000
  10      => 40_000
  100     => 400
  348     => 33
  100_000 => 32
}

test "narrowing keeps the runs with most merit, the flat one and the one that the hints favor" {
  merits = [0, 5, 0, 9, 5, 1, 5]
  var runs = List.filled_by(merits.size, at => Run { sum: at, merit: merits[at] })
  runs[5].backing.votes = 2
  narrow(edit runs, 3, KeptSums { flat: 2, marked: 2, guided: 2 })
  expect runs.map(run => run.sum) == [1, 2, 3, 4, 5]
}

test "narrowing puts marks ahead of merit, and keeps the run that has just the marked subtotals" {
  var runs = List.filled_by(7, at => Run { sum: 10 + at, merit: at })
  for at in 0..3 { runs[at].backing.marks = 1 }
  narrow(edit runs, 1, KeptSums { flat: 14, marked: 10, guided: 14 })
  expect runs.map(run => run.sum) == [10, 12, 14]
}

test "narrowing keeps the runs whose rows count each detail from one to six times" {
  var runs = List.filled_by(61, at => Run { sum: at })
  narrow(edit runs, 1, KeptSums { flat: 60, marked: 60, guided: 41 })
  expect runs.map(run => run.sum) == [0, 10, 12, 15, 20, 30, 41, 60]
}

test "runs with the same sum are merged into the best of each" {
  known = [Run { sum: 7, backing: Backing { votes: 2 }, subtotals: 0, merit: 1, sections: none }]
  first = Run { sum: 3, backing: Backing { votes: -1 }, subtotals: 1, merit: 8, sections: 1 }
  rests = [Run { sum: 4, subtotals: 1, merit: 6, sections: 1 }]
  best = [Run { sum: 7, backing: Backing { votes: 2 }, subtotals: 2, merit: 14, sections: 2 }]
  expect merged(known, first, rests) == best
  expect merged(merged([], first, rests), known[0], [Run {}]) == best
}

fn merged(runs: [Run], first: Run, rests: [Run]) -> List<Run> {
  var all = copy runs
  merge(edit all, first, rests, proof_only(3))
  all
}

fn runs_of(sums: [u8]) -> List<Run> { Set.of(sums).keys().sorted().map(sum => Run { sum }) }

test "merging keeps each sum once, in order" (known: List<u8>, more: List<u8>) {
  expect merged(runs_of(known), Run {}, runs_of(more)) == runs_of(known + more)
}
