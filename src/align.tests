import ./census { Census }
import ./drafts
import ./plain_align

test "the same tokens stay as in the plain version" (seed: u32, batch_size: u8) {
  (first, second) = drafts.pair(seed)
  counted = Census.of_middle(first, second)
  var cut = cutting.finer(counted.paragraphs, counted.is_balanced)
  gaps = find_gaps(edit cut, batch_size: 1 + batch_size % 4)
  kept = List.filled_by(cut.everything().second.end, i => i).filter(i => {
    gaps.all(
      gap => not (gap.first.start <= i < gap.first.end or gap.second.start <= i < gap.second.end)
    )
  })

  // The plain version cuts more of the sentences that don't stay, so its indexes may differ.
  plain = plain_align.match_drafts(first, second, cut.middle)
  expect kept.map(i => cut.span(i))
    == plain.pairs.map(pair => plain.first[pair.0].span)
      + plain.pairs.map(pair => plain.second[pair.1].span)
}
