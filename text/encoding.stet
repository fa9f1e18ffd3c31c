// Connects a text's bytes with its characters, for the proof that splitting loses nothing.

pub spec fn encoded(chars: [Char]) -> [u8] { chars.flat_map(c => utf8_of(Int(c))) }

pub fn text_of(chars: [Char]) -> Text {
  claim result == encoded(chars) and result.size >= chars.size
  claim result.chars.remaining() == chars

  text = Text.from_chars(chars)
  proof encodes_back(text, chars)
  text
}

// A text is the encoding of the characters that it decodes to.
pub proof fn encodes_back(text: Str, chars: [Char]) {
  require utf8_chars(text) == chars.map(c => Int(u32(c)))
  claim text == encoded(chars)
  claim text.chars.remaining() == chars

  decodes_back(chars)
  utf8_back(text, encoded(chars))
  prove text.char_list().map(c => Int(u32(c))) == utf8_chars(text)
}

proof fn decodes_back(chars: [Char]) {
  claim is_utf8(encoded(chars)) and utf8_chars(encoded(chars)) == chars.map(c => Int(u32(c)))

  if chars.last() is some(last) {
    decodes_back(chars[..chars.size - 1])
    utf8_push(encoded(chars[..chars.size - 1]), Int(last))
  }
}
