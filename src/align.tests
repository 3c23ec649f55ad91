import ./drafts
import ./plain_align
import ./plain_tokens

test "the same tokens stay as in the plain version" (seed: u32, batch_size: u8) {
  (first, second) = drafts.pair(seed)
  middle = tokens.changed_middle(first, second)
  cut = tokens.cut(first, second, middle)
  gaps = find_gaps(cut, first, batch_size: 1 + batch_size % 4)
  kept = List.filled_by(cut.everything().second.end, i => i).filter(i => {
    gaps.all(
      gap => not (gap.first.start <= i < gap.first.end or gap.second.start <= i < gap.second.end)
    )
  })

  (of_first, of_second) = plain_tokens.cut(first, second, middle)
  pairs = plain_align.kept_pairs(first, of_first, of_second)
  expect kept == pairs.map(pair => pair.0) + pairs.map(pair => of_first.size + pair.1)
}
