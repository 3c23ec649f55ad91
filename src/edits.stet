// An edit list, what it means, and how to apply one.
import parallel
import ./boundaries { are_whole_paragraphs, splits_word }
import ./prose { Span }

// The edits of a list go through the first draft in order, and write the second.
pub type Edit =
  | keep(Size)
  | delete(List<u8>)
  | insert(List<u8>)
  | cut(Size)    // where moved paragraphs were
  | paste(Span)  // where they are now, with their place in the first draft

// The edits don't fit the draft that they're applied to.
pub data Misfit {}

// Returns how many bytes of the first draft this passes over.
pub fn Edit.read_size(self) -> Size {
  match self {
    :keep(size) | :cut(size) => size
    :delete(text) => text.size
    :insert(_) | :paste(_) => 0
  }
}

pub fn Edit.written_size(self) -> Size {
  match self {
    :keep(size) => size
    :insert(text) => text.size
    :paste(source) => source.size()
    :delete(_) | :cut(_) => 0
  }
}

// Returns what this writes at position `at` of the first draft, or none if it doesn't fit there.
fn Edit.output(self, first: [u8], at: Size) -> [u8]? {
  require at <= first.size
  claim (result is not none) == fits_at(first, at, self)
  claim if result is some(bytes) { bytes == written_by(first, at, self) }

  if @read_size() > first.size - at { return none }
  passed = first[at..at + @read_size()]
  match self {
    :keep(_) => passed
    :delete(text) => if passed == text { passed[..0] } else { none }
    :insert(text) => text[..]
    :cut(_) => passed[..0]
    :paste(source) => first.slice(source.start, source.end)
  }
}

// This is the plain way, which the tests compare rebuild.stet with.
pub fn apply(first: [u8], edits: [Edit]) -> List<u8> {
  claim never panics
  claim succeeds == fits(first, edits)
  claim if succeeds { result == written(first, edits) }

  var second = List<u8>(), at: Size = 0
  for i, step in edits {
    // So far, this has written just what the earlier edits say.
    invariant second == written(first, edits[..i])

    // All of those fit the draft.
    invariant every k in 0..i { fits_at(first, position(edits[..k]), edits[k]) }

    second.extend(step.output(first, at) else fail Misfit {})
    at += step.read_size()
  }

  if at != first.size { fail Misfit {} }
  second
}

// A place in a list: how many edits come before it, and how much they read and write.
pub data Checkpoint { count: Size, first_at: Size, second_at: Size }

// Tests rules 1 to 3 of NOTES.md. Cores share the work at the `checkpoints`, which it also
// tests.
pub fn is_sound(first: [u8], edits: [Edit], second: [u8], checkpoints: [Checkpoint] = []) -> Bool {
  claim if result { is_right(first, edits, second) }

  start = Checkpoint { count: 0, first_at: 0, second_at: 0 }
  end = Checkpoint { count: edits.size, first_at: first.size, second_at: second.size }
  verdicts = parallel.filled_by(checkpoints.size + 1, i => {
    leads_to(first, edits, second, checkpoints.get(i - 1) else start, checkpoints.get(i) else end)
      and (i > 0 or is_balanced(edits, first.size))
  })

  for i, verdict in verdicts {
    invariant is_sound_up_to(
      first,
      edits,
      second,
      if i > checkpoints.size { end } else { checkpoints.get(i - 1) else start },
    )

    invariant i == 0 or pastes_what_it_cuts(edits)

    if not verdict { return false }
  }

  true
}

// Tests that the edits pass over all of a draft of this size, and paste just what they cut.
pub fn is_balanced(edits: [Edit], first_size: Size) -> Bool {
  claim result == (position(edits) == first_size and pastes_what_it_cuts(edits))

  var cut = List<(Int, Int)>(), pasted = List<(Int, Int)>(), at: Size = 0
  for i, step in edits {
    invariant at == position(edits[..i])
    invariant cut == cuts(edits[..i]) and pasted == pastes(edits[..i])

    proof positions_grow(edits, i + 1, edits.size)
    if step.read_size() > first_size - at { return false }
    if step is :cut(size) { cut.push((at, size)) }
    if step is :paste(source) { pasted.push((source.start, source.size())) }
    at += step.read_size()
  }

  cut.sort()
  pasted.sort()
  at == first_size and pasted == cut
}

// Tests the edits between two checkpoints.
fn leads_to(first: [u8], edits: [Edit], second: [u8], from: Checkpoint, to: Checkpoint) -> Bool {
  claim if result and is_sound_up_to(first, edits, second, from) {
    is_sound_up_to(first, edits, second, to)
  }

  if not (from.count <= to.count <= edits.size
      and from.first_at <= first.size
      and from.second_at <= second.size) {
    return false
  }

  var first_at = from.first_at, second_at = from.second_at
  for i in from.count..to.count {
    invariant if is_sound_up_to(first, edits, second, from) {
      is_sound_up_to(first, edits, second, Checkpoint { count: i, first_at, second_at })
    }

    output = edits[i].output(first, first_at) else return false
    if not second[second_at..].starts_with(output) { return false }
    if edits[i] is :cut(size) and not prose.are_whole_paragraphs(first, first_at, first_at + size) {
      return false
    }

    if edits[i] is :paste(_)
        and not prose.are_whole_paragraphs(second, second_at, second_at + output.size) {
      return false
    }

    first_at += edits[i].read_size()
    second_at += output.size
    if prose.is_mid_word(first, first_at) or prose.is_mid_word(second, second_at) { return false }
  }

  first_at == to.first_at and second_at == to.second_at
}

spec fn is_sound_up_to(first: [u8], edits: [Edit], second: [u8], checkpoint: Checkpoint) -> Bool {
  checkpoint.count <= edits.size
    and checkpoint.first_at == position(edits[..checkpoint.count])
    and checkpoint.second_at == second_position(edits[..checkpoint.count])
    and are_right_up_to(first, edits, second, checkpoint.count)
}

// Rules 1, 2 and 3 of NOTES.md.
pub spec fn keeps_the_rules(first: [u8], edits: [Edit], second: [u8]) -> Bool {
  fits(first, edits)
    and written(first, edits) == second
    and keeps_words_whole(first, edits, second)
    and moves_whole_paragraphs(first, edits, second)
    and pastes_what_it_cuts(edits)
}

// The edits pass over all of the draft, and each one finds there what it names.
pub spec fn fits(first: [u8], edits: [Edit]) -> Bool {
  position(edits) == first.size
    and every i in 0..edits.size { fits_at(first, position(edits[..i]), edits[i]) }
}

// The draft that the edits make.
pub spec fn written(first: [u8], edits: [Edit]) -> [u8] {
  last = edits.last() else return []
  earlier = edits[..edits.size - 1]
  written(first, earlier) + written_by(first, position(earlier), last)
}

pub spec fn keeps_words_whole(first: [u8], edits: [Edit], second: [u8]) -> Bool {
  if edits.is_empty() { return true }
  keeps_words_whole(first, edits[..edits.size - 1], second)
    and not splits_word(first, position(edits))
    and not splits_word(second, written(first, edits).size)
}

// What's cut is whole paragraphs of the first draft. What's pasted is whole paragraphs of the
// second, and `written` says that they have their source's text.
pub spec fn moves_whole_paragraphs(first: [u8], edits: [Edit], second: [u8]) -> Bool {
  every i in 0..edits.size {
    moves_whole_at(first, position(edits[..i]), edits[i], second, second_position(edits[..i]))
  }
}

pub spec fn moves_whole_at(
  first: [u8],
  first_at: Int,
  step: Edit,
  second: [u8],
  second_at: Int,
) -> Bool {
  match step {
    :cut(size) => are_whole_paragraphs(first, first_at, first_at + size)
    :paste(source) => are_whole_paragraphs(second, second_at, second_at + source.end - source.start)
    :keep(_) | :delete(_) | :insert(_) => true
  }
}

// Each cut is pasted just once, and nothing else is.
pub spec fn pastes_what_it_cuts(edits: [Edit]) -> Bool {
  is_permutation(pastes(edits), cuts(edits))
}

// The start and the size of each cut.
pub spec fn cuts(edits: [Edit]) -> [(Int, Int)] {
  last = edits.last() else return []
  earlier = edits[..edits.size - 1]
  if last is :cut(size) { cuts(earlier) + [(position(earlier), size)] } else { cuts(earlier) }
}

// The start and the size of each paste's source.
pub spec fn pastes(edits: [Edit]) -> [(Int, Int)] {
  last = edits.last() else return []
  earlier = pastes(edits[..edits.size - 1])
  if last is :paste(source) {
    earlier + [(source.start, source.end - source.start)]
  } else {
    earlier
  }
}

// Where in the first draft the edits end.
pub spec fn position(edits: [Edit]) -> Int {
  claim result >= 0

  last = edits.last() else return 0
  position(edits[..edits.size - 1]) + size_read(last)
}

// Where in the second draft they end.
pub spec fn second_position(edits: [Edit]) -> Int {
  claim result >= 0

  last = edits.last() else return 0
  second_position(edits[..edits.size - 1]) + size_written(last)
}

pub spec fn size_read(step: Edit) -> Int {
  match step {
    :keep(size) | :cut(size) => size
    :delete(text) => text.size
    :insert(_) | :paste(_) => 0
  }
}

pub spec fn size_written(step: Edit) -> Int {
  match step {
    :keep(size) => size
    :insert(text) => text.size
    :paste(source) => source.end - source.start
    :delete(_) | :cut(_) => 0
  }
}

pub spec fn fits_at(first: [u8], at: Int, step: Edit) -> Bool {
  match step {
    :keep(size) | :cut(size) => at + size <= first.size
    :delete(text) => 0 <= at and at + text.size <= first.size and first[at..at + text.size] == text
    :insert(_) => true
    :paste(source) => source.end <= first.size
  }
}

pub spec fn written_by(first: [u8], at: Int, step: Edit) -> [u8] {
  match step {
    :keep(size) => if 0 <= at and at + size <= first.size { first[at..at + size] } else { [] }
    :insert(text) => text
    :paste(source) => if source.end <= first.size { first[source.start..source.end] } else { [] }
    :delete(_) | :cut(_) => []
  }
}

// The same rules an edit at a time, which is how they're tested.
pub spec fn is_right(first: [u8], edits: [Edit], second: [u8]) -> Bool {
  position(edits) == first.size
    and second_position(edits) == second.size
    and are_right_up_to(first, edits, second, edits.size)
    and pastes_what_it_cuts(edits)
}

pub spec fn are_right_up_to(first: [u8], edits: [Edit], second: [u8], count: Int) -> Bool {
  require count <= edits.size

  every i in 0..count {
    is_right_at(first, position(edits[..i]), edits[i], second, second_position(edits[..i]))
  }
}

pub spec fn is_right_at(
  first: [u8],
  first_at: Int,
  step: Edit,
  second: [u8],
  second_at: Int,
) -> Bool {
  second_end = second_at + size_written(step)
  fits_at(first, first_at, step)
    and 0 <= second_at <= second_end <= second.size
    and second[second_at..second_end] == written_by(first, first_at, step)
    and not splits_word(first, first_at + size_read(step))
    and not splits_word(second, second_end)
    and moves_whole_at(first, first_at, step, second, second_at)
}

pub proof fn right_edits_keep_the_rules(first: [u8], edits: [Edit], second: [u8]) {
  require is_right(first, edits, second)
  claim keeps_the_rules(first, edits, second)

  right_edits_write_the_start(first, edits, second, edits.size)
}

proof fn right_edits_write_the_start(first: [u8], edits: [Edit], second: [u8], count: Int) {
  require 0 <= count <= edits.size, are_right_up_to(first, edits, second, count)
  claim second_position(edits[..count]) <= second.size
  claim written(first, edits[..count]) == second[..second_position(edits[..count])]
  claim keeps_words_whole(first, edits[..count], second)

  if count > 0 { right_edits_write_the_start(first, edits, second, count - 1) }
}

pub proof fn positions_grow(edits: [Edit], from: Int, to: Int) {
  require 0 <= from <= to <= edits.size
  claim position(edits[..from]) <= position(edits[..to])
  claim second_position(edits[..from]) <= second_position(edits[..to])

  if from < to { positions_grow(edits, from, to - 1) }
}

pub proof fn pastes_are_inside(edits: [Edit]) {
  require pastes_what_it_cuts(edits)
  claim every step in edits {
    if step is :paste(source) { source.end <= position(edits) }
  }

  moves_are_listed(edits)
}

proof fn moves_are_listed(edits: [Edit]) {
  claim every cut in cuts(edits) { cut.0 + cut.1 <= position(edits) }
  claim every step in edits {
    if step is :paste(source) { pastes(edits).has((source.start, source.end - source.start)) }
  }

  if edits.size > 0 { moves_are_listed(edits[..edits.size - 1]) }
}

pub proof fn keeping_changes_nothing(first: [u8], edits: [Edit]) {
  require position(edits) <= first.size
  claim if every step in edits { step is :keep(_) } {
    written(first, edits) == first[..position(edits)]
  }

  if edits.size > 0 { keeping_changes_nothing(first, edits[..edits.size - 1]) }
}

pub proof fn positions_add_up(edits: [Edit], from: Int, to: Int) {
  require 0 <= from <= to <= edits.size
  claim position(edits[..from]) + position(edits[from..to]) == position(edits[..to])

  if from < to { positions_add_up(edits, from, to - 1) }
}
