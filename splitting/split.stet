// Cuts a text into tokens and whitespace, without losing a byte.

import ../text/encoding { encoded, encodes_back, text_of }
import ../text/spaced { Piece, Spaced, spelled }
import ./boundaries { Start, token_starts }
import ./own_abbreviations { kept_whole }

pub fn split(text: Str, abbreviations: [Text]) -> Spaced {
  claim spelled(result.pieces) + result.tail.bytes == text

  chars = text.char_list()
  proof encodes_back(text, chars)
  var starts = token_starts(text)
  if starts.size != chars.size { panic("a text's graphemes hold all of its characters") }
  if not abbreviations.is_empty() { starts = kept_whole(chars, starts, abbreviations) }
  cut(chars, starts)
}

fn cut(chars: [Char], starts: [Start]) -> Spaced {
  require starts.size == chars.size
  claim spelled(result.pieces) + result.tail.bytes == encoded(chars)

  var pieces = List<Piece>(), at: Size = 0
  loop {
    invariant at <= chars.size and spelled(pieces) == encoded(chars[..at])
    decreases chars.size - at

    start = space_end(chars, at)
    space = text_of(chars[at..start])
    if start == chars.size { return Spaced.new(pieces, space) }
    end = token_end(chars, starts, start)
    pieces.push(Piece { space, token: text_of(chars[start..end]) })
    at = end
  }
}

fn space_end(chars: [Char], start: Size) -> Size {
  require start <= chars.size
  claim start <= result <= chars.size
  claim every c in chars[start..result] { c.is_space() }
  claim result == chars.size or not chars[result].is_space()

  var end = start
  while end < chars.size and chars[end].is_space() { end += 1 }
  end
}

fn token_end(chars: [Char], starts: [Start], start: Size) -> Size {
  require starts.size == chars.size
  require start < chars.size and not chars[start].is_space()
  claim start < result <= chars.size
  claim every c in chars[start..result] { not c.is_space() }

  var end = start + 1
  while end < chars.size and not chars[end].is_space() and starts[end] != :token { end += 1 }
  end
}
