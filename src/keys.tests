import ./census { Census }
import ./cutting { finer }
import ./drafts
import ./plain_tokens as plain

// The hashes of different phrases are seldom equal, so nothing else would notice a mistake here.
test "phrases are counted as equal just if they are" (seed: u32, limit: u8) {
  (first, second) = drafts.pair(seed)
  counted = Census.of_middle(first, second)
  tokens = finer(counted.paragraphs, counted.is_balanced)
  (of_first, of_second) = plain.cut(first, second, tokens.middle)
  keys = plain.phrase_keys(of_first) + plain.phrase_keys(of_second)
  for j in 0..keys.size {
    for i in 0..j {
      most = min(1 + Int(limit), min(tokens.draft_end(i) - i, tokens.draft_end(j) - j))
      count = count_equal_phrases(tokens, i, j, most)
      expect (count > 0) == (keys[i] == keys[j]) and keys[i..i + count] == keys[j..j + count]
    }
  }
}
