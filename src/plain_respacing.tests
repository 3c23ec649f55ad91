// The words that stay, once spacing is set aside. This calls none of the program's code.
import ./plain_align { Pair }
import ./plain_prose
import ./plain_tokens { Token }

// Cuts all the tokens into words, apart from the paragraphs.
pub fn items(text: [u8], tokens: [Token]) -> List<Token> {
  tokens.flat_map(token => {
    if token.grain == 0 { return [token] }
    plain_tokens.tokens_at(text, plain_prose.words(text, token.span), 2)
  })
}

// Takes the tokens that stay, and returns the items that do.
pub fn kept_pairs(
  first_tokens: [Token],
  second_tokens: [Token],
  kept_tokens: [Pair],
  first: [Token],
  second: [Token],
) -> List<Pair> {
  var pairs: List<Pair> = [(-1, -1)]
  for (i, j) in kept_tokens {
    (ours, theirs) = (inside(first_tokens[i], first), inside(second_tokens[j], second))
    for k, item in ours { pairs.push((item, theirs[k])) }
  }

  pairs.push((first.size, second.size))

  // Equal items after a pair replace other pairs, if they lead to a later one.
  var at = 0
  while at + 1 < pairs.size {
    var run = List<Pair>(), next = (pairs[at].0 + 1, pairs[at].1 + 1)
    while not pairs.has(next) and are_equal(first.get(next.0), second.get(next.1)) {
      run.push(next)
      next = (next.0 + 1, next.1 + 1)
    }

    if pairs.find(next) is some(later) {
      pairs = pairs[..at + 1] + run + pairs[later..]
      at += run.size + 1
    } else {
      reached = pairs.find_where(pair => pair.0 > next.0 and pair.1 > next.1) else pairs.size
      at = max(at + 1, reached - 1)
    }
  }

  copy pairs[1..pairs.size - 1]
}

fn inside(token: Token, among: [Token]) -> List<Int> {
  List
    .filled_by(among.size, i => Int(i))
    .filter(i => token.span.start <= among[i].span.start < token.span.end)
}

fn are_equal(one: Token?, other: Token?) -> Bool {
  one is some(ours)
    and other is some(theirs)
    and (ours.grain, ours.text) == (theirs.grain, theirs.text)
}
