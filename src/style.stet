// How the marked-up copy looks.
import ./prose

pub data Style {
  context_words: Size,
  shows_spaces: Bool = false,
  shows_reuse: Bool = false,
  ignores_case: Bool = false,
  has_color: Bool = false,
}

// Returns true if the context at a text's start and the context at its end leave out no word.
pub fn Style.fits_whole(self, text: [u8]) -> Bool {
  rest = text[prose.first_words(text, @context_words).size..]
  not prose.has_words(rest[prose.first_words(rest, @context_words).size..])
}

pub table Mark | open: Str | close: Str | color: Str {
  deleted      | "[-"      | "-]"       | "\u{1b}[31m"
  inserted     | "\{+"     | "+}"       | "\u{1b}[32m"
  moved_away   | "[~"      | "~]"       | "\u{1b}[36m"
  moved_here   | "\{~"     | "~}"       | "\u{1b}[36m"
}

pub const no_color = "\u{1b}[0m"
