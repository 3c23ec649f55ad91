import io
import system { FakeDisk }
import tasks
import ./compare
import ./drafts
import ./plain_fingerprint

fn saved_of(first: [u8], list: [Edit], second: [u8]) -> Saved {
  Saved { prints: plain_fingerprint.of(first, second), list }
}

fn rebuilt(first: Input, saved: Saved, block_size: Size) -> List<u8> {
  var second = List<u8>()
  _ = check(first, saved, block_size).write(first, block => second.extend(block))
  second
}

test "blocks of any size make up the second draft" (seed: u32, size: u8) {
  (first, second) = drafts.pair(seed)
  saved = saved_of(first, compare.compare(first, second), second)
  expect rebuilt(Input.of(first), saved, 1 + Int(size)) == second
}

test "a list is accepted just if it fits, and gives what the plain version does" {
  first = "ab\n\ncd"
  choices: List<Edit> = [
    :keep(0),
    :keep(2),
    :keep(4),
    :delete(copy "ab".bytes),
    :delete(copy "cd".bytes),
    :insert(copy "xyz".bytes),
  ]

  var lists: List<List<Edit>> = [[]]
  for i in 0..259 {
    for choice in choices { lists.push(lists[i] + [choice]) }
  }

  for list in lists {
    if (some(edits.apply(first, list)) catch _ { none }) is some(second) {
      expect rebuilt(Input.of(first), saved_of(first, list, second), 2) == second
    } else {
      // This is the draft that the list would give if what it deletes weren't checked.
      var second = List<u8>(), at = 0
      for step in list {
        if step is :keep(size) { second.extend(first.bytes.slice(at, at + size) else []) }
        if step is :insert(text) { second.extend(text) }
        at += step.read_size()
      }

      expect rebuilt(Input.of(first), saved_of(first, list, second), 2) fails :damaged
    }
  }
}

test "the fingerprints are right in whatever order the cores finish their blocks" {
  (first, second) = ("One two.\n\nThree four five six.", "Three four five six.\n\nOne two.")
  saved = saved_of(first, compare.compare(first, second), second)
  simulate(() => { expect rebuilt(Input.of(first), saved, 3) == second.bytes })
}

test "a draft that changes after the check gives no wrong block"
    with Fs, Disk, FileInfo, FileControl = FakeDisk.new() {
  first = "word ".repeat(300_000)
  io.save("first", first)
  draft = input.open("first")
  saved = saved_of(first, [:keep(first.size)], first)
  checked = check(draft, saved)

  _ = tasks.sleep(1s)  // A change that keeps the size only shows in the file's time.
  file = io.open_to_write("first")
  file.write_at(first.size - 5, "bird")
  expect checked.block(draft, 0) == first.bytes[..usual_block_size]
  expect checked.block(draft, 2) fails io.Error { reason: :changed, .. }
  expect check(draft, saved) fails io.Error { reason: :changed, .. }

  file.resize(10)
  expect checked.block(draft, 0) fails io.Error { reason: :changed, .. }
  expect check(draft, saved) fails io.Error { reason: :changed, .. }
}

test "cuts can be pasted in any order, even if they start at the same place" {
  (all, nothing) = (Edit.paste(Span { start: 0, end: 2 }), Edit.paste(Span { start: 0, end: 0 }))
  (one, other) = each((all, nothing), (nothing, all))
  expect rebuilt(Input.of("ab"), saved_of("ab", [:cut(0), :cut(2), one, other], "ab"), 1)
    == "ab".bytes
}
