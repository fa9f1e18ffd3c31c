// Finds contractions, which are cut as in the Penn Treebank: "do" "n't", "ca" "n't", "it" "'s".

import unicode
import ../text/chars { is_apostrophe }
import ../text/endings { endings }
import ./addresses { address_end }
import ./glyphs { Glyphs }
import ./words { is_fresh_start, word_end }

const longest_ending = endings.map(ending => ending.size).max() else 0
const clipped_words: List<Text> = ["'em", "'til", "'tis", "'twas"]

// Returns where each of a word's endings starts, last first. "shouldn't've" has two.
pub fn ending_starts(glyphs: Glyphs, start: Size, end: Size) -> List<Size> {
  claim every at in result { at < glyphs.chars.size }

  var starts = List<Size>(), stem_end = end
  while last_ending(glyphs, start, stem_end) is some(at) {
    starts.push(at)
    stem_end = at
  }

  starts
}

fn last_ending(glyphs: Glyphs, start: Size, end: Size) -> Size? {
  claim if result is some(at) { at < end and at < glyphs.chars.size }

  for at in max(start, end - longest_ending)..end {
    if glyphs.is_one_of(at, end, endings) { return at }
  }

  none
}

// Returns the end of a word that starts with an apostrophe, and not with a quotation mark. That's
// either a clipped word, such as 'tis or '90s, or an ending with no word before it, as in U.S.'s.
pub fn apostrophe_word_end(glyphs: Glyphs, start: Size) -> Size? {
  if not is_apostrophe(glyphs.at(start)) { return none }
  end = try word_end(glyphs, start + 1)
  if is_apostrophe(glyphs.at(end)) { return none }  // It's quoted, as in "the letter 's'".

  opens_quotation = is_fresh_start(glyphs, start) and unicode.is_upper(glyphs.at(start + 1))
  is_ending = not opens_quotation and ending_starts(glyphs, start, end).last() == start
  is_clipped = glyphs.is_one_of(start, end, clipped_words) or is_decade(glyphs, start, end)
  if not (is_ending or is_clipped) { return none }
  if address_end(glyphs, start + 1) is none { end } else { none }  // It may be 'em@example.com'.
}

fn is_decade(glyphs: Glyphs, start: Size, end: Size) -> Bool {
  end - start == 4 and glyphs.at(start + 1).is_digit() and glyphs.spells(end - 2, "0s")
}
