// Chooses which matches to keep, when some of them come in a different order in the two drafts.

// `length` tokens that are the same in both drafts, and have `weight` bytes.
pub data Run { first: Size, second: Size, length: Size, weight: Size }

// Some runs in a row, and how many others come before them in the second draft.
data Group { start: Size, end: Size, rank: Size, weight: Size }

// A chain of groups, by its total weight and the index of its last group.
data Chain { weight: Size = 0, last: Size? = none }

// Of two chains that weigh the same, the one that ends earlier is better.
fn Chain.or_better(self, other: Chain) -> Chain {
  is_earlier = other.last is some(theirs) and @last is some(ours) and theirs < ours
  if other.weight > @weight or (other.weight == @weight and is_earlier) { other } else { self }
}

// Returns the runs of the heaviest chain that's in order in both drafts. The runs have to come in
// the first draft's order, and can't overlap in either.
pub fn heaviest(runs: [Run]) -> List<Run> {
  ranks = ranks_in_second(runs)

  // Runs that are neighbors in both drafts are chosen together or not at all.
  var groups = List<Group>()
  for i, run in runs {
    if edit groups.last() is some(group) and ranks[i] == ranks[i - 1] + 1 {
      group.end += 1
      group.weight += run.weight
    } else {
      groups.push(Group { start: i, end: i + 1, rank: ranks[i], weight: run.weight })
    }
  }

  var chosen = List<Run>()
  for group in heaviest_groups(groups) { chosen.extend(runs[group.start..group.end]) }
  chosen
}

fn ranks_in_second(runs: [Run]) -> List<u32> {
  var order = List.filled_by(runs.size, i => u32(i)), ranks = List.filled(runs.size, u32(0))
  order.sort_by_int(i => runs[i].second)
  for rank, i in order { ranks[i] = u32(rank) }
  ranks
}

fn heaviest_groups(groups: [Group]) -> List<Group> {
  starts = groups.map(group => group.rank).sorted()

  // A Fenwick tree of the best chains so far, by the rank of their last group in the second draft.
  var tree = List.filled(groups.size + 1, Chain {})
  var previous = List<Size?>(), best = Chain {}
  for i, group in groups {
    rank = starts.partition_point(start => start < group.rank)
    var prefix = Chain {}, node = rank
    while node > 0 {
      prefix = prefix.or_better(tree[node])
      node -= node & -node
    }

    previous.push(prefix.last)
    extended = Chain { weight: prefix.weight + group.weight, last: i }
    best = best.or_better(extended)
    node = rank + 1
    while node < tree.size {
      tree[node] = tree[node].or_better(extended)
      node += node & -node
    }
  }

  var chosen = List<Group>(), next = best.last
  while next is some(i) {
    chosen.push(groups[i])
    next = previous[i]
  }

  chosen.reverse()
  chosen
}
