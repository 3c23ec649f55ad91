// The plain comparison, which has to give the same edit list as the program's. It works a byte at a
// time, with no vectors or hashing, and calls none of the program's code.
import ./edits { Edit }
import ./plain_align
import ./plain_prose { is_blank }
import ./plain_tokens

type Fate = kept | changed

pub fn compare(first: [u8], second: [u8]) -> List<Edit> {
  middle = plain_tokens.changed_middle(first, second)
  (of_first, of_second) = plain_tokens.cut(first, second, middle)
  pairs = plain_align.kept_pairs(first, of_first, of_second)

  // Everything stays, apart from what lies between the matched tokens and isn't the same.
  var first_fates = List.filled(first.size, Fate.kept)
  var second_fates = List.filled(second.size, Fate.kept)
  starts = [(middle.first.start, middle.second.start)].list()
    + pairs.map(pair => (of_first[pair.0].span.end, of_second[pair.1].span.end))
  ends = pairs.map(pair => (of_first[pair.0].span.start, of_second[pair.1].span.start))
    + [(middle.first.end, middle.second.end)]
  for i, start in starts {
    first_fates[start.0..ends[i].0].fill(:changed)
    second_fates[start.1..ends[i].1].fill(:changed)
  }

  for i, start in starts {
    (first_end, second_end) = ends[i]
    var prefix = 0, suffix = 0
    room = min(first_end - start.0, second_end - start.1)
    for size in 1..=room {
      (a, b) = (start.0 + size, start.1 + size)
      if first[a - 1] != second[b - 1] { break }
      if can_cut(first, a) and can_cut(second, b) { prefix = size }
    }

    for size in 1..=room - prefix {
      (a, b) = (first_end - size, second_end - size)
      if first[a] != second[b] { break }
      if can_cut(first, a) and can_cut(second, b) { suffix = size }
    }

    first_fates[start.0..start.0 + prefix].fill(:kept)
    first_fates[first_end - suffix..first_end].fill(:kept)
    second_fates[start.1..start.1 + prefix].fill(:kept)
    second_fates[second_end - suffix..second_end].fill(:kept)
  }

  list_edits(first, first_fates, second, second_fates)
}

fn can_cut(text: [u8], at: Int) -> Bool {
  at == 0 or at == text.size or is_blank(text[at - 1]) or is_blank(text[at])
}

fn list_edits(first: [u8], first_fates: [Fate], second: [u8], second_fates: [Fate]) -> List<Edit> {
  var list = List<Edit>(), a = 0, b = 0
  while a < first.size or b < second.size {
    (first_run, second_run) = (run_size(first_fates[a..]), run_size(second_fates[b..]))
    if first_fates.get(a) is some(:changed) {
      list.push(:delete(copy first[a..a + first_run]))
      a += first_run
    } else if second_fates.get(b) is some(:changed) {
      list.push(:insert(copy second[b..b + second_run]))
      b += second_run
    } else {
      size = min(first_run, second_run)
      list.push(:keep(size))
      (a, b) = (a + size, b + size)
    }
  }

  list
}

fn run_size(fates: [Fate]) -> Int { fates.find_where(fate => fate != fates[0]) else fates.size }
