// Reads two drafts a chunk at a time, on all cores, and keeps only what a comparison needs of them.
// skim.stet says what's left out, and why that doesn't change the answer.
import cores
import ./chunks { Chunks }
import ./excerpts { Excerpts, Markers, Texts }
import ./fingerprint { Fingerprints, Hashes }
import ./gap { Gap }
import ./input { Input }
import ./numbering
import ./ordered { within }
import ./prose { Grain, Span }
import ./sketches { Sketches }
import ./skim { Rules, Skimmed }

// A draft is skimmed by sentences if a sample of this size has only a few paragraphs.
const sample_size = 1 << 16
const few_paragraphs = 8

// Only the first two have to be right. Tests change the others, to abridge short drafts.
pub data Settings {
  context_words: Size,
  ignores_case: Bool = false,
  chunk_size: Size = 1 << 18,  // A pair of chunks fits in a core's cache.
  min_size: Size = 512,
  grain: Grain? = none,
} where chunk_size > 0

// A pair of chunks, with its place in the full drafts and in the abridged ones.
data Chunk {
  place: Gap,
  kept: Gap,
  markers: Markers,
  has_false_marker: Bool,
  is_needed_whole: Bool = false,
}

// A chunk that's yet to be added to the others.
type PendingChunk { chunk: Chunk, left_out: Sketches, first: List<u8>, second: List<u8> }
  claim @chunk.markers.short == Texts { first: @first, second: @second }
  claim @chunk.markers.full.first.size == @chunk.place.first.size()

// The abridged text, and the chunks that it's made of.
pub type Chunked {
  pub readonly text: Excerpts,
  chunks: List<Chunk> = [],
  left_out: List<Sketches> = [],  // for each chunk
}
  claim every chunk in @chunks {
    chunk.is_kept_in(@text) and chunk.markers.full.first.size == chunk.place.first.size()
  }
  claim every full: (List<u8>, List<u8>) {
    if every chunk in @chunks { chunk.is_from(full.0, full.1) } {
      @text.full.first.is_prefix_of(full.0) and @text.full.second.is_prefix_of(full.1)
    }
  }

// The abridged drafts, and what it takes to put text back in them.
pub type Abridged { pub readonly drafts: Chunked, pub readonly prints: Fingerprints, rules: Rules }

pub fn read(first: Input, second: Input, settings: Settings) -> Abridged {
  claim if succeeds { result.drafts.were_read_from(first, second) }

  rules = Rules {
    grain: settings.grain else suitable_grain(first),
    margin_words: max(settings.context_words, 1),
    min_size: settings.min_size,
    seed: numbering.new_seed(),
    ignores_case: settings.ignores_case,
  }

  var hashers = fingerprint.new_hashers(keeps_spares: true)
  with Hashes = edit hashers {
    (drafts, _) = cores.fold_stream(
      Chunks.new(settings.chunk_size),
      (edit chunks) => chunks.next(first, second),
      :in_order,
      Chunked.with_room_for(first, second),
      (take job) => {
        (number, place) = job
        var (of_first, of_second) = fingerprint.spare_pieces()
        first.read_over(place.first, edit of_first)
        second.read_over(place.second, edit of_second)
        pending = PendingChunk.of(
          place,
          of_first,
          of_second,
          skim.skim(of_first, of_second, place.first.start, rules),
        )
        fingerprint.add_pieces(number, of_first, of_second)
        pending
      },
      (edit drafts, take pending) => drafts.add(pending),
    )

    drafts.panic_unless_complete(first, second)
    prove every full: (List<u8>, List<u8>) {
      if first.holds(full.0) and second.holds(full.1) {
        every i in 0..drafts.chunks.size { drafts.chunks[i].is_from(full.0, full.1) }
      }
    }

    var abridged = Abridged { drafts, prints: fingerprint.finish(), rules }
    abridged.settle(first, second)
    abridged
  }
}

fn suitable_grain(draft: Input) -> Grain {
  start = max(draft.size() - sample_size, 0) / 2
  sample = draft.read(Span { start, end: min(start + sample_size, draft.size()) })
  var paragraphs = List<Span>()
  prose.add_paragraphs(sample, Span { start: 0, end: sample.size }, edit paragraphs)
  if paragraphs.size <= few_paragraphs { :sentence } else { :paragraph }
}

// Puts back the chunks that have these markers of the first draft, which have to be in order.
pub fn Abridged.restore(edit self, first: Input, second: Input, markers: [Size]) {
  claim if succeeds { @drafts.stay_true_to(first, second, old @drafts) }

  for edit chunk in @drafts.chunks {
    if not within(chunk.kept.first, markers, marker => marker).is_empty() {
      chunk.is_needed_whole = true
    }
  }

  @read_again(first, second)
  @settle(first, second)
}

// Puts text back until no marker can be mistaken, and each draft has what's left out just once.
fn Abridged.settle(edit self, first: Input, second: Input) {
  claim if succeeds { @drafts.stay_true_to(first, second, old @drafts) }

  loop {
    first.fail_if_changed()
    second.fail_if_changed()
    if @drafts.text.omitted.first.markers.is_empty() { return }
    if @drafts.chunks.any(chunk => chunk.has_false_marker) {
      for edit chunk in @drafts.chunks { chunk.is_needed_whole = true }
    } else {
      repeated = @drafts.repeated_sketches(@rules)
      if repeated.is_empty() { return }
      @rules.repeated.extend(repeated)
    }

    @read_again(first, second)
  }
}

fn Abridged.read_again(edit self, first: Input, second: Input) {
  claim if succeeds { @drafts.stay_true_to(first, second, old @drafts) }

  (earlier, rules) = (@drafts, @rules)
  @drafts = cores.fold(
    List.filled_by(earlier.chunks.size, number => number),
    :in_order,
    Chunked.with_room_for(first, second),
    number => {
      (chunk, left_out) = (earlier.chunks[number], earlier.left_out[number])
      has_repeat = left_out.all.any(sketch => rules.repeated.has(sketch))
      if chunk.markers.list.is_empty() or not (chunk.is_needed_whole or has_repeat) {
        return PendingChunk {
          chunk,
          left_out,
          first: chunk.kept.first.of(earlier.text.first),
          second: chunk.kept.second.of(earlier.text.second),
        }
      }

      (of_first, of_second) = (first.read(chunk.place.first), second.read(chunk.place.second))
      PendingChunk.of(
        chunk.place,
        of_first,
        of_second,
        if chunk.is_needed_whole {
          Skimmed { first: of_first, second: of_second }
        } else {
          skim.skim(of_first, of_second, chunk.place.first.start, rules)
        },
      )
    },
    (edit drafts, take pending) => drafts.add(pending),
  )

  @drafts.panic_unless_complete(first, second)
  prove every full: (List<u8>, List<u8>) {
    if first.holds(full.0) and second.holds(full.1) and (old @drafts).are_from(full.0, full.1) {
      every i in 0..@drafts.chunks.size { @drafts.chunks[i].is_from(full.0, full.1) }
    }
  }
}

// Skimming isn't proved, so its answer goes through a check that is, while the full text is at
// hand.
fn PendingChunk.of(place: Gap, first: [u8], second: [u8], take skimmed: Skimmed) -> PendingChunk {
  require first.size == place.first.size()
  claim result.chunk.place == place and result.chunk.markers.full == Texts { first, second }

  has_false_marker = skimmed.has_false_marker()
  markers = Markers.check(take skimmed.markers, skimmed.first, skimmed.second, first, second)
    else panic("abridging would hide or change some text")
  chunk = Chunk { place, kept: place, has_false_marker, markers }

  PendingChunk {
    chunk,
    left_out: Sketches.of(skimmed.sketches),
    first: take skimmed.first,
    second: take skimmed.second,
  }
}

fn Chunked.with_room_for(first: Input, second: Input) -> Chunked {
  Chunked { text: Excerpts.with_room_for(first.size(), second.size()) }
}

fn Chunked.add(edit self, take pending: PendingChunk) {
  claim @chunks.size == old @chunks.size + 1
    and @chunks == old @chunks + [Chunk { ..pending.chunk, kept: @chunks[@chunks.size - 1].kept }]

  if @text.full_sizes() != (pending.chunk.place.first.start, pending.chunk.place.second.start) {
    panic("a chunk doesn't start where the last one ended")
  }

  (first_at, second_at) = (@text.first.size, @text.second.size)
  @text.add(pending.first, pending.second, pending.chunk.markers)

  var chunk = take pending.chunk
  chunk.kept = Gap {
    first: Span { start: first_at, end: @text.first.size },
    second: Span { start: second_at, end: @text.second.size },
  }

  @chunks.push(chunk)
  @left_out.push(take pending.left_out)
}

fn Chunked.panic_unless_complete(self, first: Input, second: Input) {
  if @text.full_sizes() != (first.size(), second.size()) {
    panic("the chunks don't reach the drafts' ends")
  }
}

// Returns the sketches of the units that were left out, and that come again anywhere.
fn Chunked.repeated_sketches(self, rules: Rules) -> List<u64> {
  var kept = sketches.of_draft(@text.first, rules.grain, rules.seed, rules.ignores_case)
  kept.append(sketches.of_draft(@text.second, rules.grain, rules.seed, rules.ignores_case))
  sketches.repeated(@left_out, kept)
}

// Whatever the inputs hold, that's the full text which these drafts abridge.
pub spec fn Chunked.were_read_from(self, first: Input, second: Input) -> Bool {
  every full: (List<u8>, List<u8>) {
    if first.holds(full.0) and second.holds(full.1) { @are_from(full.0, full.1) }
  }
}

// The same, if it was so of the earlier ones.
pub spec fn Chunked.stay_true_to(self, first: Input, second: Input, earlier: Chunked) -> Bool {
  every full: (List<u8>, List<u8>) {
    if first.holds(full.0) and second.holds(full.1) and earlier.are_from(full.0, full.1) {
      @are_from(full.0, full.1)
    }
  }
}

pub spec fn Chunked.are_from(self, first: [u8], second: [u8]) -> Bool {
  @text.full == Texts { first, second } and every chunk in @chunks { chunk.is_from(first, second) }
}

spec fn Chunk.is_from(self, first: [u8], second: [u8]) -> Bool {
  are_at(@place, Texts { first, second }, @markers.full)
}

spec fn Chunk.is_kept_in(self, text: Excerpts) -> Bool {
  are_at(@kept, Texts { first: text.first, second: text.second }, @markers.short)
}

spec fn are_at(place: Gap, all: Texts, parts: Texts) -> Bool {
  place.first.end <= all.first.size
    and place.second.end <= all.second.size
    and all.first[place.first.start..place.first.end] == parts.first
    and all.second[place.second.start..place.second.end] == parts.second
}
