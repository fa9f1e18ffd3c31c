import unicode
import ../text/chars { plain_char }

// A text as the rules for splitting see it. A glyph is the first character of a grapheme, and
// stands for all of it, so no rule can part a letter from its accent or cut an emoji in two.
pub type Glyphs { pub readonly chars: List<Char> }

pub fn Glyphs.new(text: Str) -> Glyphs {
  Glyphs { chars: unicode.graphemes(text).filter_map(grapheme => grapheme.chars.first()) }
}

// To the rules, what lies beyond either end of the text is whitespace.
pub fn Glyphs.at(self, position: Int) -> Char { @chars.get(position) else ' ' }

// Returns the first position from `start` on whose glyph doesn't pass the test.
pub fn Glyphs.skip(self, start: Size, passes: fn(Char) -> Bool) -> Size {
  claim result >= start

  var end = start
  while end < @chars.size and passes(@chars[end]) { end += 1 }
  end
}

// Whether `word`, which is in lowercase ASCII, is written at `start` in any case.
pub fn Glyphs.spells(self, start: Size, word: Str) -> Bool {
  for offset, letter in word.bytes {
    if plain_char(@at(start + offset)) != Char(letter) { return false }
  }

  true
}

// Whether the glyphs from `start` to `end` are one of `words`.
pub fn Glyphs.is_one_of(self, start: Size, end: Size, words: [Text]) -> Bool {
  words.any(word => word.size == end - start and @spells(start, word))
}

pub fn word_list(words: Str) -> List<Text> { words.words().map(word => copy word) }
