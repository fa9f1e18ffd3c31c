// Separates prose into words, contractions and punctuation, and joins edited tokens back into
// naturally spaced text.

pub module

must only panic explicitly

import ./splitting/split as splitting
import ./text/spaced { Spaced, is_token }

// A text that has been split into tokens.
pub type Prose { source: Spaced }

// Splits a text into tokens. Any text will do.
pub fn split(text: Str) -> Prose { Prose { source: splitting.split(text) } }

// Returns a copy of the tokens.
pub fn Prose.tokens(self) -> List<Text> {
  claim every token in result { is_token(token) }

  @source.pieces.map(piece => piece.token)
}

// Joins the tokens into a text.
pub fn Prose.join(self) -> Text { @source.text() }
