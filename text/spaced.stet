// A text, held as tokens and the whitespace around them.

pub spec fn is_token(text: Str) -> Bool {
  text.size > 0 and every c in text.chars { not c.is_space() }
}

pub spec fn is_whitespace(text: Str) -> Bool {
  every c in text.chars { c.is_space() }
}

// A token, with the whitespace before it.
pub data Piece { space: Text, token: Text }

// `tail` is the whitespace after the last token, or the whole text if it has no tokens.
pub type Spaced { pub readonly pieces: List<Piece>, pub readonly tail: Text }
  claim every piece in @pieces { is_whitespace(piece.space) and is_token(piece.token) }
  claim is_whitespace(@tail)

pub fn Spaced.new(take pieces: List<Piece>, take tail: Text) -> Spaced {
  proved require every piece in pieces { is_whitespace(piece.space) and is_token(piece.token) }
  proved require is_whitespace(tail)

  Spaced { pieces, tail }
}

// The whitespace before the first token.
pub fn Spaced.head(self) -> Str {
  if @pieces.is_empty() { "" } else { @pieces[0].space }
}

// The whitespace before each token, and then the tail.
pub fn Spaced.spaces(self) -> List<Text> { @pieces.map(piece => piece.space) + [@tail] }

pub spec fn spelled(pieces: [Piece]) -> [u8] {
  pieces.flat_map(piece => piece.space.bytes + piece.token.bytes)
}

pub fn Spaced.text(self) -> Text {
  claim result == spelled(@pieces) + @tail.bytes

  var text = ""
  for piece in @pieces {
    text.add(piece.space)
    text.add(piece.token)
  }

  text + @tail
}
