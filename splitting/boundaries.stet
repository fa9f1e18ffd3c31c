// Decides where tokens start. These rules only propose cuts, so a mistake in one can't lose text or
// put whitespace in a token.

import unicode
import ./abbreviations { takes_period }
import ./addresses { address_end }
import ./contractions { apostrophe_word_end, ending_starts }
import ./glyphs { Glyphs }
import ./words { word_end }

// Returns, for each character of `text`, whether a token starts there.
pub fn token_starts(text: Str) -> List<Bool> {
  glyph_starts = starts_by_glyph(Glyphs(text))
  var starts = List<Bool>(), glyph = 0
  for grapheme in unicode.graphemes(text) {
    starts.push(glyph_starts.get(glyph) else panic("each grapheme has a glyph"))
    for _ in 1..grapheme.char_count() { starts.push(false) }
    glyph += 1
  }

  starts
}

fn starts_by_glyph(glyphs: Glyphs) -> List<Bool> {
  var starts = List.filled(glyphs.chars.size, false), end = 0
  for at, glyph in glyphs.chars {
    if at < end or glyph.is_space() { continue }
    starts[at] = true
    if address_end(glyphs, at) is some(after_address) {
      end = after_address
    } else if (word_end(glyphs, at) else apostrophe_word_end(glyphs, at)) is some(after_word) {
      for ending in ending_starts(glyphs, at, after_word) { starts[ending] = true }
      end = if takes_period(glyphs, at, after_word) { after_word + 1 } else { after_word }
    } else {
      end = mark_end(glyphs, at)
    }
  }

  starts
}

// A mark is one glyph, unless it's written by repeating one, as "..." and "--" are.
fn mark_end(glyphs: Glyphs, start: Size) -> Int {
  mark = glyphs.at(start)
  if mark is '.' | '-' | '*' | '_' | '=' | '+' | '#' | '~' | '`' {
    glyphs.skip(start, c => c == mark)
  } else {
    start + 1
  }
}
