// Reads two drafts a chunk at a time, on all cores, and keeps only what a comparison needs of them.
// skim.stet says what's left out, and why that doesn't change the answer.
import cores
import ./chunks { Chunks }
import ./fingerprint { Fingerprints, Hashes }
import ./gap { Gap }
import ./input { Input }
import ./omissions { Omitted }
import ./prose { Grain, Span }
import ./sketches { Sketches }
import ./skim { Marker, Rules, Skimmed }

// A draft is skimmed by sentences if a sample of this size has only a few paragraphs.
const sample_size = 1 << 16
const few_paragraphs = 8

// Only `context_words` has to be right. Tests change the others, to abridge short drafts.
pub data Settings {
  context_words: Size,
  chunk_size: Size = 1 << 18,  // A pair of chunks fits in a core's cache.
  min_size: Size = 512,
  grain: Grain? = none,
} where chunk_size > 0

// A pair of chunks, with its place in the full drafts and in the abridged ones.
data Chunk {
  place: Gap,
  kept: Gap,
  markers: List<Marker>,
  has_false_marker: Bool,
  is_needed_whole: Bool = false,
}

// A chunk that's yet to be added to the others.
data Piece { chunk: Chunk, left_out: Sketches, first: List<u8>, second: List<u8> }

pub type Drafts {
  pub readonly first: List<u8> = [],
  pub readonly second: List<u8> = [],
  pub readonly omitted: Omitted = Omitted {},
  chunks: List<Chunk> = [],
  left_out: List<Sketches> = [],  // for each chunk
}

// The abridged drafts, and what it takes to put text back in them.
pub type Abridged { pub readonly drafts: Drafts, pub readonly prints: Fingerprints, rules: Rules }

pub fn read(first: Input, second: Input, settings: Settings) -> Abridged {
  rules = Rules {
    grain: settings.grain else suitable_grain(first),
    margin_words: max(settings.context_words, 1),
    min_size: settings.min_size,
    seed: u64(Random.below(Int.max_value())),
  }

  var hashers = fingerprint.new_hashers(keeps_spares: true)
  with Hashes = edit hashers {
    (drafts, _) = cores.fold_stream(
      Chunks.new(settings.chunk_size),
      (edit chunks) => chunks.next(first, second),
      :in_order,
      Drafts.with_room_for(first, second),
      (take job) => {
        (number, place) = job
        var (of_first, of_second) = fingerprint.spare_pieces()
        first.read_over(place.first, edit of_first)
        second.read_over(place.second, edit of_second)
        piece = Piece.of(place, skim.skim(of_first, of_second, place.first.start, rules))
        fingerprint.add_pieces(number, of_first, of_second)
        piece
      },
      (edit drafts, take piece) => drafts.add(piece),
    )

    var abridged = Abridged { drafts, prints: fingerprint.finish(), rules }
    abridged.settle(first, second)
    abridged
  }
}

fn suitable_grain(draft: Input) -> Grain {
  start = max(draft.size() - sample_size, 0) / 2
  sample = draft.read(Span { start, end: min(start + sample_size, draft.size()) })
  var paragraphs = List<Span>()
  prose.add_paragraphs(sample, Span { start: 0, end: sample.size }, edit paragraphs)
  if paragraphs.size <= few_paragraphs { :sentence } else { :paragraph }
}

// Puts back the chunks that have these markers of the first draft, which have to be in order.
pub fn Abridged.restore(edit self, first: Input, second: Input, markers: [Size]) {
  for edit chunk in @drafts.chunks {
    later = markers[markers.partition_point(marker => marker < chunk.kept.first.start)..]
    if later.first() is some(marker) and marker < chunk.kept.first.end {
      chunk.is_needed_whole = true
    }
  }

  @read_again(first, second)
  @settle(first, second)
}

// Puts text back until no marker can be mistaken, and each draft has what's left out just once.
fn Abridged.settle(edit self, first: Input, second: Input) {
  loop {
    first.fail_if_changed()
    second.fail_if_changed()
    if @drafts.omitted.first.markers.is_empty() { return }
    if @drafts.chunks.any(chunk => chunk.has_false_marker) {
      for edit chunk in @drafts.chunks { chunk.is_needed_whole = true }
    } else {
      repeated = @drafts.repeated_sketches(@rules)
      if repeated.is_empty() { return }
      @rules.repeated.extend(repeated)
    }

    @read_again(first, second)
  }
}

fn Abridged.read_again(edit self, first: Input, second: Input) {
  (earlier, rules) = (@drafts, @rules)
  @drafts = cores.fold(
    List.filled_by(earlier.chunks.size, number => number),
    :in_order,
    Drafts.with_room_for(first, second),
    number => {
      (chunk, left_out) = (earlier.chunks[number], earlier.left_out[number])
      has_repeat = left_out.all.any(sketch => rules.repeated.has(sketch))
      if chunk.markers.is_empty() or not (chunk.is_needed_whole or has_repeat) {
        return Piece {
          chunk,
          left_out,
          first: chunk.kept.first.of(earlier.first),
          second: chunk.kept.second.of(earlier.second),
        }
      }

      (of_first, of_second) = (first.read(chunk.place.first), second.read(chunk.place.second))
      Piece.of(
        chunk.place,
        if chunk.is_needed_whole {
          Skimmed { first: of_first, second: of_second }
        } else {
          skim.skim(of_first, of_second, chunk.place.first.start, rules)
        },
      )
    },
    (edit drafts, take piece) => drafts.add(piece),
  )
}

fn Piece.of(place: Gap, take skimmed: Skimmed) -> Piece {
  chunk = Chunk {
    place,
    kept: place,
    has_false_marker: skimmed.has_false_marker(),
    markers: take skimmed.markers,
  }

  Piece {
    chunk,
    left_out: Sketches.of(skimmed.sketches),
    first: take skimmed.first,
    second: take skimmed.second,
  }
}

// Room that isn't used takes no memory, and the text never has to move.
fn Drafts.with_room_for(first: Input, second: Input) -> Drafts {
  var drafts = Drafts {}
  drafts.first.reserve(first.size())
  drafts.second.reserve(second.size())
  drafts
}

fn Drafts.add(edit self, take piece: Piece) {
  (first_at, second_at) = (@first.size, @second.size)
  @first.extend(piece.first)
  @second.extend(piece.second)
  for marker in piece.chunk.markers {
    @omitted.first.add(first_at + marker.first, marker.extra)
    @omitted.second.add(second_at + marker.second, marker.extra)
  }

  var chunk = take piece.chunk
  chunk.kept = Gap {
    first: Span { start: first_at, end: @first.size },
    second: Span { start: second_at, end: @second.size },
  }

  @chunks.push(chunk)
  @left_out.push(take piece.left_out)
}

// Returns the sketches of the units that were left out, and that come again anywhere.
fn Drafts.repeated_sketches(self, rules: Rules) -> List<u64> {
  var kept = sketches.of_text(@first, rules.grain, rules.seed)
  kept.append(sketches.of_text(@second, rules.grain, rules.seed))
  sketches.repeated(@left_out, kept)
}
