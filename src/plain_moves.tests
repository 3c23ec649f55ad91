// Which paragraphs moved, found a word at a time. This calls none of the program's code.
import ./gap { Gap }
import ./plain_prose
import ./prose { Span }

// `kept` has each word that stays, and `moves` each paragraph that doesn't, in the second draft's
// order.
pub data Settled { kept: List<Gap>, moves: List<Gap> }

// Two drafts, and the place in them that's still in question.
data Middle { first: [u8], second: [u8], place: Gap }

pub fn settle(first: [u8], second: [u8], middle: Gap, found: [Gap]) -> Settled {
  part = Middle { first, second, place: middle }
  kept = part.with_copies_in_order(found)
  settled = part.with_some_staying(kept, part.paired(kept, is_strict: false))
  if part.paired(settled.kept, is_strict: false).size == settled.moves.size { return settled }
  part.with_some_staying(settled.kept, part.paired(settled.kept, is_strict: true))
}

// Takes the same words in each draft.
pub fn word_by_word(first: [u8], second: [u8], place: Gap) -> List<Gap> {
  (ours, theirs) = (plain_prose.words(first, place.first), plain_prose.words(second, place.second))
  List.filled_by(ours.size, i => Gap { first: ours[i], second: theirs[i] })
}

pub fn is_inside(part: Span, whole: Span) -> Bool {
  whole.start <= part.start and part.end <= whole.end
}

// The paragraphs of one draft that lost at least half of their words, and those that lost fewer.
data Loose { gone: List<Span> = [], edited: List<Span> = [] }

fn Middle.loose(self, kept: [Gap], is_strict: Bool) -> (Loose, Loose) {
  mirror = Middle { first: @second, second: @first, place: turned(@place) }
  (@loose_in_first(kept, is_strict), mirror.loose_in_first(kept.map(turned), is_strict))
}

fn turned(gap: Gap) -> Gap { Gap { first: gap.second, second: gap.first } }

fn Middle.loose_in_first(self, kept: [Gap], is_strict: Bool) -> Loose {
  var found = Loose {}
  for span in plain_prose.paragraphs(@first, @place.first) {
    (words, staying) =
      (plain_prose.words(@first, span), kept.filter(word => is_inside(word.first, span)))
    if 2 * staying.size <= words.size {
      found.gone.push(span)
    } else if staying.size < words.size or (is_strict and not @stays_whole(span, staying)) {
      found.edited.push(span)
    }
  }

  found
}

// Takes a paragraph of the first draft, all of whose words stay.
fn Middle.stays_whole(self, span: Span, words: [Gap]) -> Bool {
  place = Span { start: words[0].second.start, end: words[words.size - 1].second.end }
  plain_prose.paragraphs(@second, @place.second).has(place)
    and plain_prose.lower(text_at(span, @first)) == plain_prose.lower(text_at(place, @second))
}

fn text_at(span: Span, text: [u8]) -> List<u8> { copy text[span.start..span.end] }

// Leaves out the words in some paragraphs of each draft.
fn without(kept: [Gap], ours: [Span], theirs: [Span]) -> List<Gap> {
  kept.filter(word => {
    not ours.any(span => is_inside(word.first, span))
      and not theirs.any(span => is_inside(word.second, span))
  })
}

fn Middle.with_copies_in_order(self, kept: [Gap]) -> List<Gap> {
  (of_first, of_second) = @loose(kept, is_strict: false)
  (sources, targets) = (of_first.gone + of_first.edited, of_second.gone + of_second.edited)
  all = plain_prose.paragraphs(@first, @place.first)
  mixed = all
    .filter(span => not sources.has(span))
    .map(span => text_at(span, @first))
    .filter(text => {
      sources.any(span => text_at(span, @first) == text)
        and targets.any(span => text_at(span, @second) == text)
    })

  ours = all.filter(span => mixed.has(text_at(span, @first)))
  theirs =
    plain_prose.paragraphs(@second, @place.second).filter(span => mixed.has(text_at(span, @second)))
  firm = @firm_ends(without(kept, ours, theirs))
  var staying = List<Gap>()
  for region in 0..=firm.size {
    here = ours.filter(span => firm.count(end => end.first.end <= span.start) == region)
    there = theirs.filter(span => firm.count(end => end.second.end <= span.start) == region)
    if here.any(span => sources.has(span))
        and here.map(span => text_at(span, @first)) == there.map(span => text_at(span, @second)) {
      for i, span in here { staying.push(Gap { first: span, second: there[i] }) }
    }
  }

  @with_paragraphs(kept, staying)
}

fn Middle.with_paragraphs(self, kept: [Gap], staying: [Gap]) -> List<Gap> {
  others = without(kept, staying.map(pair => pair.first), staying.map(pair => pair.second))
  words = others.filter(word => passes_none(word, staying))
    + staying.flat_map(pair => word_by_word(@first, @second, pair))
  words.sorted_by(word => word.first.start)
}

fn Middle.paired(self, kept: [Gap], is_strict: Bool) -> List<Gap> {
  (ours, theirs) = @loose(kept, is_strict)
  var sources = ours.gone, targets = theirs.gone, pairs = List<Gap>()
  firm = @firm_ends(kept)
  for is_near in [true, false] {
    if not is_near {
      (sources, targets) = (sources + ours.edited, targets + theirs.edited)
    }

    for target in targets {
      if pairs.any(pair => pair.second == target) { continue }
      index = sources.find_where(source => {
        text_at(source, @first) == text_at(target, @second)
          and (not is_near or passes_none(Gap { first: source, second: target }, firm))
      }) else continue

      pairs.push(Gap { first: sources.remove(index), second: target })
    }
  }

  pairs.sorted_by(pair => pair.second.start)
}

fn passes(one: Gap, other: Gap) -> Bool {
  (other.first.end <= one.first.end) != (other.second.end <= one.second.end)
}

fn passes_none(one: Gap, others: [Gap]) -> Bool { not others.any(other => passes(one, other)) }

// Returns the last word of each run that has four words or a whole paragraph.
fn Middle.firm_ends(self, kept: [Gap]) -> List<Gap> {
  var runs = List<List<Gap>>()
  for i, word in kept {
    if i == 0
        or not @first[kept[i - 1].first.end..word.first.start].all(plain_prose.is_blank)
        or not @second[kept[i - 1].second.end..word.second.start].all(plain_prose.is_blank) {
      runs.push([])
    }

    runs[runs.size - 1].push(word)
  }

  ours = plain_prose.paragraphs(@first, @place.first)
  theirs = plain_prose.paragraphs(@second, @place.second)
  runs
    .filter(run => {
      run.size >= 4 or run.any(low => run.any(high => {
        low.first.start <= high.first.start
          and ours.has(Span { start: low.first.start, end: high.first.end })
          and theirs.has(Span { start: low.second.start, end: high.second.end })
      }))
    })
    .map(run => run[run.size - 1])
}

fn Middle.with_some_staying(self, found: [Gap], pairs: [Gap]) -> Settled {
  kept = without(found, pairs.map(pair => pair.first), pairs.map(pair => pair.second))
  firm = @firm_ends(kept)
  var chains: List<(Int, List<Gap>)> = [(0, [])]
  for pair in pairs.filter(pair => passes_none(pair, firm)).sorted_by(pair => pair.first.start) {
    (weight, chain) = heaviest(chains.filter(it => passes_none(pair, it.1)))
    chains.push((weight + pair.first.end - pair.first.start, chain + [pair]))
  }

  staying = heaviest(chains).1
  Settled {
    kept: @with_paragraphs(kept, staying),
    moves: pairs.filter(pair => not staying.has(pair)),
  }
}

fn heaviest(chains: [(Int, List<Gap>)]) -> (Int, List<Gap>) {
  chains.min_by(it => -it.0) else panic("the empty chain is always there")
}
