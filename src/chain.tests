import random

fn runs_of(seconds: [Size], weights: [Size]) -> List<Run> {
  List.filled_by(seconds.size, i => Run {
    first: i,
    second: seconds[i],
    length: 1,
    weight: weights[i],
  })
}

fn firsts(runs: [Run]) -> List<Size> { runs.map(run => run.first) }

expect heaviest([]).is_empty()
expect firsts(heaviest(runs_of([2, 0, 1], [1, 1, 1]))) == [1, 2]
expect firsts(heaviest(runs_of([2, 0, 1], [3, 1, 1]))) == [0]
expect firsts(heaviest(runs_of([1, 0], [5, 5]))) == [0]

fn is_in_order(runs: [Run]) -> Bool {
  firsts(runs).is_sorted() and runs.map(run => run.second).is_sorted()
}

test "no other choice of runs that's in order weighs more" (seed: u32) {
  var rng = random.new(seed)
  var seconds = List<Size>.filled_by(rng.below(9), i => i)
  rng.shuffle(edit seconds)
  runs = runs_of(seconds, List<Size>.filled_by(seconds.size, _ => 1 + rng.below(5)))

  var most = 0
  for subset in 0..1 << runs.size {
    some_runs = runs.filter(run => ((subset >> run.first) & 1) == 1)
    if is_in_order(some_runs) { most = max(most, some_runs.sum(run => run.weight)) }
  }

  chosen = heaviest(runs)
  expect is_in_order(chosen) and chosen.sum(run => run.weight) == most
}
