// Races through a chunk of each draft, and puts a marker in place of each long identical stretch.
//
// A stretch is a run of whole units, which are either paragraphs or sentences. Its first and last
// few words are kept, so with the marker they make one unit that each draft has once, and that has
// the context for the marked-up copy. The comparison then matches everything else just as it would
// have in the full drafts, on these conditions:
// - Every phrase that starts in the stretch reaches a long unit of it. That's ensured here.
// - Each draft has those long units just once. abridge.stet checks that, by their sketches. If
//   case is ignored, a unit in another case is a copy too, but a stretch still has to be identical.
// - The stretch turns out to stay where it is. align.stet checks that.
// - Its words don't decide whether a gap is only a change of spacing. respacing.stet checks that.
// - Nor do they decide whether a paragraph passed enough to move. kept.stet checks that.
import ./excerpts { Marker }
import ./omissions { Extra }
import ./prose { Grain, Span }
import ./sketches { sketch }
import ./stretches
import ./tokens { phrase_size }

// UTF-8 never has this byte, so a marker can't be mistaken for text.
const marker_byte: u8 = 0xff

// A marker has its place in the first draft plus this, so that it's as long as a phrase.
const marker_base = 1_000_000_000_000_000_000

// How many units of the first draft are searched for one of the second.
const lookahead = 1024

// A line that's shorter than this is likely to be a heading, and those repeat.
const heading_size = 48

pub data Rules {
  grain: Grain,
  margin_words: Size,  // how many words are kept at each end of a stretch
  min_size: Size,      // the fewest bytes that are worth leaving out
  seed: u64,
  ignores_case: Bool = false,
  repeated: Set<u64> = Set(),  // the sketches of units that mustn't be left out
} where margin_words > 0

pub data Skimmed {
  first: List<u8> = [],
  second: List<u8> = [],
  markers: List<Marker> = [],
  sketches: List<u64> = [],  // of the long units in the stretches
}

type Race {
  first: [u8],
  second: [u8],
  rules: read Rules,
  position: Size,  // where the chunk starts in the first draft
  units: List<Span>,
  sketches: List<u64>,
  first_copied: Size = 0,
  second_copied: Size = 0,
  skimmed: Skimmed = Skimmed {},
}

pub fn skim(first: [u8], second: [u8], position: Size, rules: Rules) -> Skimmed {
  var units = List<Span>()
  rules.grain.add_units(first, Span { start: 0, end: first.size }, edit units)
  of_units = units.map(unit => sketch(first, unit, rules.seed, rules.ignores_case))
  var race = Race { first, second, rules, position, units, sketches: of_units }
  race.run()
  race.copy_up_to(first.size, second.size)
  race.skimmed
}

pub fn Skimmed.has_false_marker(self) -> Bool {
  prose.count_byte(@first, marker_byte) + prose.count_byte(@second, marker_byte)
    != 2 * @markers.size
}

fn Race.run(edit self) {
  // A chunk may start or end anywhere, so its first and last units may be only parts. The
  // first may also have a byte-order mark.
  var next: Size = 1, offset = 0
  var at = @rules.grain.unit_from(@second, 0)?.end else return
  while next < @units.size and @rules.grain.unit_from(@second, at) is some(unit) {
    at = unit.end
    wanted = sketch(@second, unit, @rules.seed, @rules.ignores_case)
    if wanted == 0 { continue }
    found = next + (@sketches[next..].first_items(lookahead).find(wanted) else continue)

    // A unit is whole in the second draft if the spaces after it are the same too.
    start = @units[found].start
    size = stretches.common_prefix(@first[start..], @second[unit.start..])
    var end = found
    while end + 1 < @units.size and @units[end + 1].start <= start + size { end += 1 }
    if end == found { continue }
    at = unit.start + @units[end].start - start

    // A short stretch that's far from where it was expected has probably moved.
    if size < (unit.start - start - offset).abs() { continue }
    (next, offset) = (end, unit.start - start)
    @omit_runs(found, end, offset)
  }
}

// Takes units that the second chunk has too, `offset` bytes later, and divides them where they
// can't be left out together.
fn Race.omit_runs(edit self, from: Size, to: Size, offset: Int) {
  var start = from, short_size = 0
  for i in from..to {
    unit = @units[i]
    short_size = if unit.size() < phrase_size { short_size + unit.size() } else { 0 }
    if short_size >= phrase_size or @may_repeat(i) {
      @omit(start, i, offset)
      start = i + 1
    } else if @rules.grain is :sentence
        and @units[i + 1].start - unit.end > 1
        and prose.ends_paragraph(@first, unit.end) {
      @omit(start, i + 1, offset)
      start = i + 1
    }
  }

  @omit(start, to, offset)
}

inline fn Race.may_repeat(self, i: Size) -> Bool {
  unit = @units[i]
  is_heading = (@first[unit.start - 1] == '\n')
    & (@first[unit.end] is '\n' | '\r')
    & (phrase_size <= unit.size())
    & (unit.size() < heading_size)
  is_heading or (not @rules.repeated.is_empty() and @rules.repeated.has(@sketches[i]))
}

// Leaves out as much of these units as it can.
fn Race.omit(edit self, from: Size, to: Size, offset: Int) {
  low = from + (@units[from..to].find_where(unit => @has_margin(unit)) else return)
  high = from + (@units[from..to].find_last_where(unit => @has_margin(unit)) else return)
  (head, tail) = (@units[low], @units[high])
  start = head.start + prose.first_words(head.of(@first), @rules.margin_words).size
  end = tail.end - prose.last_words(tail.of(@first), @rules.margin_words).size
  if end - start < @rules.min_size or not prose.has_words(@first[start..end]) { return }

  var weight = 0
  for i in low..=high {
    if @sketches[i] == 0 { continue }
    weight += @units[i].size()
    @skimmed.sketches.push(@sketches[i])
  }

  @copy_up_to(start, start + offset)
  (@first_copied, @second_copied) = (end, end + offset)
  (first_at, second_at) = (@skimmed.first.size, @skimmed.second.size)
  @skimmed.first.extend([' ', marker_byte])
  @skimmed.first.extend_number(marker_base + @position + start, 10)
  @skimmed.first.push(' ')
  @skimmed.second.extend(@skimmed.first[first_at..])

  size = end - start - (@skimmed.first.size - first_at)
  extra = Extra {
    size,
    weight: weight - (tail.end - head.start - size),
    newlines: prose.count_newlines(@first[start..end]),
  }

  @skimmed.markers.push(Marker { first: first_at, second: second_at, extra })
}

// Returns true if a stretch can start or end with this unit.
fn Race.has_margin(self, unit: Span) -> Bool {
  unit.size() >= phrase_size
    and prose.first_words(unit.of(@first), @rules.margin_words).size < unit.size()
}

fn Race.copy_up_to(edit self, first_end: Size, second_end: Size) {
  @skimmed.first.extend(@first[@first_copied..first_end])
  @skimmed.second.extend(@second[@second_copied..second_end])
}
