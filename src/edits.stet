// An edit list, what it means, and how to apply one.
import parallel
import ./prose { Span }

// The edits of a list go through the first draft in order, and write the second.
pub type Edit =
  | keep(Size)
  | delete(List<u8>)
  | insert(List<u8>)
  | cut(Size)    // where moved paragraphs were
  | paste(Span)  // where they are now, with their place in the first draft

// The edits don't fit the draft that they're applied to.
pub data Misfit {}

// Returns how many bytes of the first draft this passes over.
pub fn Edit.read_size(self) -> Size {
  match self {
    :keep(size) | :cut(size) => size
    :delete(text) => text.size
    :insert(_) | :paste(_) => 0
  }
}

pub fn Edit.written_size(self) -> Size {
  match self {
    :keep(size) => size
    :insert(text) => text.size
    :paste(source) => source.size()
    :delete(_) | :cut(_) => 0
  }
}

// Returns what this writes at position `at` of the first draft, or none if it doesn't fit there.
fn Edit.output(self, first: [u8], at: Size) -> [u8]? {
  require at <= first.size
  claim (result is not none) == fits_at(first, at, self)
  claim if result is some(bytes) { bytes == written_by(first, at, self) }

  if @read_size() > first.size - at { return none }
  passed = first[at..at + @read_size()]
  match self {
    :keep(_) => passed
    :delete(text) => if passed == text { passed[..0] } else { none }
    :insert(text) => text[..]
    :cut(_) => passed[..0]
    :paste(source) => first.slice(source.start, source.end)
  }
}

// This is the plain way, which the tests compare rebuild.stet with.
pub fn apply(first: [u8], edits: [Edit]) -> List<u8> {
  claim never panics
  claim succeeds == fits(first, edits)
  claim if succeeds { result == written(first, edits) }

  var second = List<u8>(), at: Size = 0
  for i, step in edits {
    // So far, this has written just what the earlier edits say.
    invariant second == written(first, edits[..i])

    // All of those fit the draft.
    invariant every k in 0..i { fits_at(first, position(edits[..k]), edits[k]) }

    second.extend(step.output(first, at) else fail Misfit {})
    at += step.read_size()
  }

  if at != first.size { fail Misfit {} }
  second
}

// A place in a list: how many edits come before it, and how much they read and write.
pub data Mark { count: Size, first_at: Size, second_at: Size }

// Tests that the edits turn one draft into the other, and that none starts or ends inside a word.
// Cores share the work at the `marks`, which it also tests.
pub fn is_sound(first: [u8], edits: [Edit], second: [u8], marks: [Mark] = []) -> Bool {
  claim if result { fits(first, edits) and written(first, edits) == second }
  claim if result { keeps_words_whole(first, edits, second) }

  start = Mark { count: 0, first_at: 0, second_at: 0 }
  end = Mark { count: edits.size, first_at: first.size, second_at: second.size }
  verdicts = parallel.filled_by(marks.size + 1, i => {
    leads_to(first, edits, second, marks.get(i - 1) else start, marks.get(i) else end)
  })

  for i, verdict in verdicts {
    invariant is_sound_up_to(
      first,
      edits,
      second,
      if i > marks.size { end } else { marks.get(i - 1) else start },
    )

    if not verdict { return false }
  }

  true
}

// Tests the edits between two marks.
fn leads_to(first: [u8], edits: [Edit], second: [u8], from: Mark, to: Mark) -> Bool {
  claim if result and is_sound_up_to(first, edits, second, from) {
    is_sound_up_to(first, edits, second, to)
  }

  if not (from.count <= to.count <= edits.size
      and from.first_at <= first.size
      and from.second_at <= second.size) {
    return false
  }

  var first_at = from.first_at, second_at = from.second_at
  for i in from.count..to.count {
    invariant if is_sound_up_to(first, edits, second, from) {
      is_sound_up_to(first, edits, second, Mark { count: i, first_at, second_at })
    }

    output = edits[i].output(first, first_at) else return false
    if not second[second_at..].starts_with(output) { return false }
    first_at += edits[i].read_size()
    second_at += output.size
    if prose.is_mid_word(first, first_at) or prose.is_mid_word(second, second_at) { return false }
  }

  first_at == to.first_at and second_at == to.second_at
}

spec fn is_sound_up_to(first: [u8], edits: [Edit], second: [u8], mark: Mark) -> Bool {
  mark.count <= edits.size
    and mark.first_at == position(edits[..mark.count])
    and (every k in 0..mark.count { fits_at(first, position(edits[..k]), edits[k]) })
    and mark.second_at <= second.size
    and second[..mark.second_at] == written(first, edits[..mark.count])
    and keeps_words_whole(first, edits[..mark.count], second)
}

// The edits pass over all of the draft, and each one finds there what it names.
pub spec fn fits(first: [u8], edits: [Edit]) -> Bool {
  position(edits) == first.size
    and every i in 0..edits.size { fits_at(first, position(edits[..i]), edits[i]) }
}

// The draft that the edits make.
pub spec fn written(first: [u8], edits: [Edit]) -> [u8] {
  last = edits.last() else return []
  earlier = edits[..edits.size - 1]
  written(first, earlier) + written_by(first, position(earlier), last)
}

pub spec fn keeps_words_whole(first: [u8], edits: [Edit], second: [u8]) -> Bool {
  if edits.is_empty() { return true }
  keeps_words_whole(first, edits[..edits.size - 1], second)
    and not splits_word(first, position(edits))
    and not splits_word(second, written(first, edits).size)
}

spec fn splits_word(text: [u8], at: Int) -> Bool {
  0 < at < text.size and not (text[at - 1] is ' ' | 9..=13) and not (text[at] is ' ' | 9..=13)
}

// Where in the first draft the edits end.
spec fn position(edits: [Edit]) -> Int {
  claim result >= 0

  last = edits.last() else return 0
  position(edits[..edits.size - 1]) + match last {
    :keep(size) | :cut(size) => size
    :delete(text) => text.size
    :insert(_) | :paste(_) => 0
  }
}

spec fn fits_at(first: [u8], at: Int, step: Edit) -> Bool {
  match step {
    :keep(size) | :cut(size) => at + size <= first.size
    :delete(text) => 0 <= at and at + text.size <= first.size and first[at..at + text.size] == text
    :insert(_) => true
    :paste(source) => source.end <= first.size
  }
}

spec fn written_by(first: [u8], at: Int, step: Edit) -> [u8] {
  match step {
    :keep(size) => if 0 <= at and at + size <= first.size { first[at..at + size] } else { [] }
    :insert(text) => text
    :paste(source) => if source.end <= first.size { first[source.start..source.end] } else { [] }
    :delete(_) | :cut(_) => []
  }
}
