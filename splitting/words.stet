// Finds where a word or a number ends.

import unicode
import ../text/chars { is_apostrophe, is_hyphen, is_word_char }
import ./glyphs { Glyphs }

// Returns the end of the word or the number at `start`, if there is one.
pub fn word_end(glyphs: Glyphs, start: Size) -> Size? {
  var end = try skip_leading_marks(glyphs, start)
  while end < glyphs.chars.size and (is_word_char(glyphs.at(end)) or is_inner_mark(glyphs, end)) {
    end += 1
  }

  end
}

// Finds a word's first letter or digit, past the marks that belong to it in -5, .5, -.5 and .NET.
fn skip_leading_marks(glyphs: Glyphs, start: Size) -> Size? {
  if is_word_char(glyphs.at(start)) { return start }
  is_dot_name = glyphs.at(start) == '.'
    and is_word_char(glyphs.at(start + 1))
    and follows_a_space(glyphs, start)
  if is_dot_name { return start + 1 }

  var at = start
  if glyphs.at(at) is '-' | '+' | '−' { at += 1 }
  if glyphs.at(at) == '.' { at += 1 }
  if unicode.is_digit(glyphs.at(at)) and is_fresh_start(glyphs, start) { at } else { none }
}

// Whether there's whitespace before this position, with at most some opening marks between.
fn follows_a_space(glyphs: Glyphs, at: Size) -> Bool {
  var start = at
  while start > 0 and may_open(glyphs.at(start - 1)) { start -= 1 }
  glyphs.at(start - 1).is_space()
}

fn may_open(c: Char) -> Bool {
  c is '"' | '\'' | '*' | '_' | '`' | '<' | '¿' | '¡'
    or unicode.category(c) is :open_punctuation | :initial_punctuation
}

// Whether a mark at this position can't belong to what comes before it.
pub fn is_fresh_start(glyphs: Glyphs, at: Size) -> Bool {
  // These marks may open or close, so it's what comes before them that tells.
  var start = at
  while start > 0 and glyphs.at(start - 1) is '\'' | '*' | '_' | '`' { start -= 1 }

  before = glyphs.at(start - 1)
  before.is_space()
    or before is '"' | '¿' | '¡' | '…' | '/' | ',' | ';' | ':'
    or unicode.category(before) is :open_punctuation | :initial_punctuation | :dash_punctuation
      | :currency_symbol | :math_symbol
}

// Whether a mark holds one word together, as in well-known, o'clock, 3.14, 1e+9, 10:30 and AT&T.
pub fn is_inner_mark(glyphs: Glyphs, at: Size) -> Bool {
  before = glyphs.at(at - 1)
  after = glyphs.at(at + 1)
  if not is_word_char(before) or not is_word_char(after) { return false }

  mark = glyphs.at(at)
  match mark {
    _ if is_hyphen(mark) or mark == '_' => true
    // In "stop.Then", a space has been left out between two sentences.
    '.' => unicode.is_upper(before)
      or not unicode.is_upper(after)
      or not unicode.is_lower(glyphs.at(at + 2))
    ',' | ':' | '/' | '–' | '·' | '٫' | '．' => unicode.is_digit(before) and unicode.is_digit(after)
    '+' | '−' =>
      before is 'e' | 'E' and unicode.is_digit(glyphs.at(at - 2)) and unicode.is_digit(after)
    '&' => unicode.is_upper(before) and unicode.is_upper(after)
    // Format characters are invisible ones, such as the soft hyphen.
    else => is_apostrophe(mark) or unicode.category(mark) == :format
  }
}
