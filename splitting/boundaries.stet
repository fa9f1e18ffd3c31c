// Decides where tokens start. These rules only propose cuts, so a mistake in one can't lose text or
// put whitespace in a token.

import unicode
import ./abbreviations { each_prefix_end, takes_period }
import ./addresses { address_end }
import ./contractions { apostrophe_word_end, ending_starts }
import ./glyphs { Glyphs }
import ./words { word_end }

// A stem is the rest of a word after a number or a hyphenated prefix, and may be an abbreviation.
pub type Start = nothing | token | stem

// Returns, for each character of `text`, what starts there.
pub fn token_starts(text: Str) -> List<Start> {
  glyph_starts = starts_by_glyph(Glyphs(text))
  var starts = List<Start>(), glyph = 0
  for grapheme in unicode.graphemes(text) {
    starts.push(glyph_starts.get(glyph) else panic("each grapheme has a glyph"))
    for _ in 1..grapheme.char_count() { starts.push(:nothing) }
    glyph += 1
  }

  starts
}

fn starts_by_glyph(glyphs: Glyphs) -> List<Start> {
  var starts = List.filled(glyphs.chars.size, Start.nothing), end = 0
  for at, glyph in glyphs.chars {
    if at < end or glyph.is_space() { continue }
    starts[at] = :token
    if address_end(glyphs, at) is some(after_address) {
      end = after_address
    } else if (word_end(glyphs, at) else apostrophe_word_end(glyphs, at)) is some(after_word) {
      each_prefix_end(glyphs, at, after_word, stem => { starts[stem] = :stem })
      for ending in ending_starts(glyphs, at, after_word) { starts[ending] = :token }
      end = if takes_period(glyphs, at, after_word) { after_word + 1 } else { after_word }
    } else {
      end = mark_end(glyphs, at)
    }
  }

  starts
}

// A mark is one glyph, unless it's written by repeating one, as "..." and "--" are.
fn mark_end(glyphs: Glyphs, start: Size) -> Int {
  mark = glyphs.at(start)
  if mark is '.' | '-' | '*' | '_' | '=' | '+' | '#' | '~' | '`' {
    glyphs.skip(start, c => c == mark)
  } else {
    start + 1
  }
}
