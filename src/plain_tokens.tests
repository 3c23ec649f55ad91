// Tokens and phrases, found by searching lists. This calls none of the program's code.
import ./gap { Gap }
import ./plain_prose as plain
import ./prose { Span }

pub data Token { span: Span, text: List<u8>, grain: Int }

pub fn changed_middle(first: [u8], second: [u8]) -> Gap {
  start = blank_lines(first.common_prefix(second)).last()?.end else 0
  suffix = first[start..].common_suffix(second[start..])
  tail_size = suffix.size - (blank_lines(suffix).first()?.start else suffix.size)
  Gap {
    first: Span { start, end: first.size - tail_size },
    second: Span { start, end: second.size - tail_size },
  }
}

// Each span has a blank line, and the newlines on both sides of it.
fn blank_lines(text: [u8]) -> List<Span> {
  var found = List<Span>(), newline: Int? = none
  for at, byte in text {
    if byte == '\n' {
      if newline is some(start) { found.push(Span { start, end: at + 1 }) }
      newline = at
    } else if not plain.is_blank(byte) {
      newline = none
    }
  }

  found
}

// Which paragraphs are tokens. If the drafts are given in another case too, they have those
// letters.
pub type Whole = balanced | balanced_in([u8], [u8]) | nothing

pub fn cut(
  first: [u8],
  second: [u8],
  middle: Gap,
  whole: Whole = :balanced,
) -> (List<Token>, List<Token>) {
  (ours, theirs) = if whole is :balanced_in(one, other) { (one, other) } else { (first, second) }
  var of_first = tokens_at(ours, plain.paragraphs(first, middle.first), 0)
  var of_second = tokens_at(theirs, plain.paragraphs(second, middle.second), 0)
  if whole is :nothing {
    of_first = tokens_at(first, plain.sentences(first, middle.first), 1)
    of_second = tokens_at(second, plain.sentences(second, middle.second), 1)
  }

  for grain in 0..2 {
    finer = cut_finer(first, of_first, of_second, grain)
    of_second = cut_finer(second, of_second, of_first, grain)
    of_first = finer
  }

  (of_first, of_second)
}

fn cut_finer(text: [u8], own: [Token], other: [Token], grain: Int) -> List<Token> {
  own.flat_map(token => {
    if token.grain != grain { return [token] }
    is_balanced = occurrences(own, token) == occurrences(other, token)
    if is_balanced and (grain == 0 or token.text.size >= 24) { return [token] }

    spans = if grain == 0 {
      plain.sentences(text, token.span)
    } else {
      plain.words(text, token.span)
    }

    tokens_at(text, spans, grain + 1)
  })
}

pub fn cut_other_sentences(text: [u8], tokens: [Token], matched: [Int]) -> List<Token> {
  var finer = List<Token>()
  for i, token in tokens {
    if token.grain == 1 and not matched.has(i) {
      finer.append(tokens_at(text, plain.words(text, token.span), 2))
    } else {
      finer.push(token)
    }
  }

  finer
}

fn occurrences(among: [Token], token: Token) -> Int {
  among.count(other => other.grain == token.grain and other.text == token.text)
}

pub fn tokens_at(text: [u8], spans: [Span], grain: Int) -> List<Token> {
  spans.map(span => Token { span, text: copy text[span.start..span.end], grain })
}

// A key is text that's equal for equal tokens, or for equal phrases.
pub fn token_keys(draft: [Token]) -> List<List<u8>> { draft.map(token => key_of([token])) }

pub fn phrase_keys(draft: [Token]) -> List<List<u8>> {
  List.filled_by(draft.size, start => {
    var end = start
    while end < draft.size and draft[start..end].sum(token => token.text.size) < 24 { end += 1 }
    key_of(draft[start..end])
  })
}

fn key_of(phrase: [Token]) -> List<u8> {
  phrase.flat_map(token => concat(["{token.grain} {token.text.size} ", token.text]))
}
