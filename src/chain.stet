// Chooses which matches to keep, when some of them come in a different order in the two drafts.

// `length` tokens that are the same in both drafts, and have `weight` bytes.
pub data Run { first: Size, second: Size, length: Size, weight: Size }

// A chain of runs, by its total weight and the index of its last run.
data Chain { weight: Size = 0, last: Size? = none }

// Of two chains that weigh the same, the one that ends earlier is better.
fn Chain.or_better(self, other: Chain) -> Chain {
  is_earlier = other.last is some(theirs) and @last is some(ours) and theirs < ours
  if other.weight > @weight or (other.weight == @weight and is_earlier) { other } else { self }
}

// Returns the runs of the heaviest chain that's in order in both drafts. The runs have to come in
// the first draft's order, and can't overlap in either.
pub fn heaviest(runs: [Run]) -> List<Run> {
  starts = runs.map(run => run.second).sorted()

  // A Fenwick tree of the best chains so far, by the rank of their last run in the second draft.
  var tree = List.filled(runs.size + 1, Chain {})
  var previous = List<Size?>(), best = Chain {}
  for i, run in runs {
    rank = starts.partition_point(start => start < run.second)
    var prefix = Chain {}, node = rank
    while node > 0 {
      prefix = prefix.or_better(tree[node])
      node -= node & -node
    }

    previous.push(prefix.last)
    extended = Chain { weight: prefix.weight + run.weight, last: i }
    best = best.or_better(extended)
    node = rank + 1
    while node < tree.size {
      tree[node] = tree[node].or_better(extended)
      node += node & -node
    }
  }

  var chosen = List<Run>(), next = best.last
  while next is some(i) {
    chosen.push(runs[i])
    next = previous[i]
  }

  chosen.reverse()
  chosen
}
