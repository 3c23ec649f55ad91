// The tokens that stay, found by trying every pair. This calls none of the program's code.
import ./gap { Gap }
import ./plain_prose
import ./plain_tokens { Token, Whole }

// A token of the first draft and one of the second, by their indexes.
pub type Pair = (Int, Int)

data Keys { first: List<List<u8>>, second: List<List<u8>> }

fn Keys.match_at(self, pair: Pair) -> Bool { @first[pair.0] == @second[pair.1] }

// `pairs` is in order. It starts with one before both drafts, and ends with one after them.
data Alignment { first: [Token], second: [Token], words: read Keys, pairs: List<Pair> }

// Each draft's tokens, and those that stay.
pub data Matched { first: List<Token>, second: List<Token>, pairs: List<Pair> }

pub fn match_drafts(
  first_text: [u8],
  second_text: [u8],
  middle: Gap,
  whole: Whole = :balanced,
) -> Matched {
  coarse = plain_tokens.cut(first_text, second_text, middle, whole)
  found = phrase_pairs(coarse.0, coarse.1)
  first = plain_tokens.cut_other_sentences(first_text, coarse.0, found.map(pair => pair.0))
  second = plain_tokens.cut_other_sentences(second_text, coarse.1, found.map(pair => pair.1))

  var pairs: List<Pair> = [(-1, -1)]
  for (i, j) in found {
    pairs.push((index_of(coarse.0[i], first), index_of(coarse.1[j], second)))
  }

  pairs.push((first.size, second.size))

  words = Keys { first: plain_tokens.token_keys(first), second: plain_tokens.token_keys(second) }
  var all = Alignment { first, second, words, pairs }
  all.extend()
  all.add_unique(words)
  all.add_nearest(words)
  paragraph_starts =
    plain_prose.paragraphs(first_text, plain_prose.whole(first_text)).map(span => span.start)
  kept = all.inner_pairs().filter(pair => not all.is_coincidence(pair, paragraph_starts))
  Matched { first, second, pairs: kept }
}

fn index_of(token: Token, among: [Token]) -> Int {
  among.find_where(other => other.span == token.span) else panic("a matched token stays whole")
}

fn phrase_pairs(first: [Token], second: [Token]) -> List<Pair> {
  words = Keys { first: plain_tokens.token_keys(first), second: plain_tokens.token_keys(second) }
  phrases = Keys {
    first: plain_tokens.phrase_keys(first),
    second: plain_tokens.phrase_keys(second),
  }

  var ends = Alignment { first, second, words, pairs: [(-1, -1), (first.size, second.size)] }
  ends.extend()

  var best = copy ends, unanchored = copy ends
  unanchored.add_nearest(phrases)
  best.add_unique(phrases)
  best.add_nearest(phrases)
  if unanchored.kept_size() > best.kept_size() { best = unanchored }

  (open, all_levels) = (ends.unmatched(), List.filled_by(32, n => n + 1))
  var tried = List<Int>(), poor_tries = 0
  while poor_tries < 2 {
    (ours, theirs) = best.unmatched()
    stranded = theirs.filter(j => ours.any(i => phrases.match_at((i, j))))
    levels = stranded.map(j => (phrases.level_of(phrases.second[j], open), second[j].text.size))
    level = all_levels
        .filter(n => not tried.has(n) and levels.any(it => it.0 == n))
        .min_by(n => (-levels.filter(it => it.0 == n).sum(it => it.1), n))
      else break
    tried.push(level)

    var other = copy ends
    rare = phrases.up_to_level(level, open)
    other.add_copies_in_order(rare)
    other.add_nearest(rare)
    other.add_nearest(phrases)
    if 8 * other.lost_size() > 7 * best.lost_size() { poor_tries += 1 }
    if other.kept_size() > best.kept_size() { best = other }
  }

  copy best.inner_pairs()
}

// Some of each draft's tokens.
type Indexes = (List<Int>, List<Int>)

fn Alignment.unmatched(self) -> Indexes {
  (
    List.filled_by(@first.size, i => Int(i)).filter(i => @pairs.all(pair => pair.0 != i)),
    List.filled_by(@second.size, j => Int(j)).filter(j => @pairs.all(pair => pair.1 != j)),
  )
}

fn Keys.copies_of(self, key: [u8], among: Indexes) -> Indexes {
  (among.0.filter(i => @first[i] == key), among.1.filter(j => @second[j] == key))
}

// Neither draft has the key more than 2^level times.
fn Keys.level_of(self, key: [u8], among: Indexes) -> Int {
  (ours, theirs) = @copies_of(key, among)
  var level = 0
  while max(ours.size, theirs.size) > 1 << level { level += 1 }
  level
}

// Makes the other keys match nothing.
fn Keys.up_to_level(self, level: Int, among: Indexes) -> Keys {
  Keys {
    first: @first.map(key => if @level_of(key, among) <= level { key } else { concat(["-"]) }),
    second: @second,
  }
}

fn Alignment.add_copies_in_order(edit self, keys: Keys) {
  open = @unmatched()
  candidates = open.0.filter_map(i => {
    (ours, theirs) = keys.copies_of(keys.first[i], open)
    if ours.size == theirs.size { some((i, theirs[try ours.find(i)])) } else { none }
  })

  @pairs = (@pairs + @heaviest_chain(candidates)).sorted()
  @extend()
}

fn Alignment.inner_pairs(self) -> [Pair] { @pairs[1..@pairs.size - 1] }

fn Alignment.kept_size(self) -> Int { @inner_pairs().sum(pair => @first[pair.0].text.size) }

fn Alignment.lost_size(self) -> Int { size_of(@first) + size_of(@second) - 2 * @kept_size() }

// Matches the equal tokens that follow a match, and then those that come before one.
fn Alignment.extend(edit self) {
  for step in [1, -1] {
    var at = 0
    while at + 1 < @pairs.size {
      (low, high) = (@pairs[at], @pairs[at + 1])
      next = if step == 1 { (low.0 + 1, low.1 + 1) } else { (high.0 - 1, high.1 - 1) }
      if low.0 < next.0 < high.0 and low.1 < next.1 < high.1 and @words.match_at(next) {
        @pairs.insert(at + 1, next)
      } else {
        at += 1
      }
    }
  }
}

fn matches_between(keys: Keys, low: Pair, high: Pair) -> List<Pair> {
  var found = List<Pair>()
  for i in low.0 + 1..high.0 {
    for j in low.1 + 1..high.1 {
      if keys.match_at((i, j)) { found.push((i, j)) }
    }
  }

  found
}

fn Alignment.add_unique(edit self, keys: Keys) {
  var anchors = List<Pair>()
  for at in 1..@pairs.size {
    matches = matches_between(keys, @pairs[at - 1], @pairs[at])
    unique =
      matches.filter(pair => matches.count(other => other.0 == pair.0 or other.1 == pair.1) == 1)
    anchors.append(@heaviest_chain(unique))
  }

  @pairs = (@pairs + anchors).sorted()
  @extend()
}

fn Alignment.heaviest_chain(self, candidates: [Pair]) -> List<Pair> {
  var chains: List<(Int, List<Pair>)> = [(0, [])]
  for pair in candidates {
    var best = 0
    for at, (weight, pairs) in chains {
      if pairs.all(earlier => earlier.1 < pair.1) and weight > chains[best].0 { best = at }
    }

    chains.push((chains[best].0 + @first[pair.0].text.size, chains[best].1 + [pair]))
  }

  var heaviest = 0
  for at, (weight, _) in chains {
    if weight > chains[heaviest].0 { heaviest = at }
  }

  chains[heaviest].1
}

fn Alignment.add_nearest(edit self, keys: Keys) {
  var at = 0
  while at + 1 < @pairs.size {
    low = @pairs[at]
    matches = matches_between(keys, low, @pairs[at + 1])
    if matches.min_by(pair => @remoteness(low, pair)) is some(nearest) {
      @pairs.insert(at + 1, nearest)
      @extend()
    }

    at += 1
  }
}

// The side that skips more bytes counts. A tie goes to a deletion, and then to the smaller change.
fn Alignment.remoteness(self, low: Pair, pair: Pair) -> (Int, Bool, Int) {
  first_skip = @first[pair.0].span.start - @first[low.0 + 1].span.start
  second_skip = @second[pair.1].span.start - @second[low.1 + 1].span.start
  (max(first_skip, second_skip), first_skip <= second_skip, first_skip + second_skip)
}

fn Alignment.is_coincidence(self, pair: Pair, paragraph_starts: [Int]) -> Bool {
  var low = @pairs.find(pair) else panic("only matched pairs are asked about")
  var high = low
  while low > 0 and are_adjacent(@pairs[low - 1], @pairs[low]) { low -= 1 }
  while high + 1 < @pairs.size and are_adjacent(@pairs[high], @pairs[high + 1]) { high += 1 }
  if low == 0 or high + 1 == @pairs.size { return false }

  run = @first[@pairs[low].0..@pairs[high].0 + 1]
  size_of(run) <= 8
    and not run.any(token => paragraph_starts.has(token.span.start))
    and @is_rewrite(@pairs[low - 1], @pairs[low])
    and @is_rewrite(@pairs[high], @pairs[high + 1])
}

fn are_adjacent(low: Pair, high: Pair) -> Bool { high == (low.0 + 1, low.1 + 1) }

fn Alignment.is_rewrite(self, low: Pair, high: Pair) -> Bool {
  deleted = size_of(@first[low.0 + 1..high.0])
  inserted = size_of(@second[low.1 + 1..high.1])
  deleted > 0 and inserted > 0 and (deleted >= 24 or inserted >= 24)
}

fn size_of(tokens: [Token]) -> Int { tokens.sum(token => token.text.size) }
