// Says what kind of token a text is, from that text alone.

import unicode
import ../text/chars { is_word_char, plain_char }
import ../text/endings { endings }

// The sides on which a token has no space.
pub table Cling | to_left: Bool | to_right: Bool {
  neither       | false         | false
  left          | true          | false
  right         | false         | true
}

pub table Kind | usual_cling: Cling {
  word         | :neither
  opening      | :right
  closing      | :left  // This includes the endings of contractions.
  symbol       | :neither
}

pub fn kind_of(token: Str) -> Kind {
  if is_ending(token) { return :closing }
  if token.chars.any(is_word_char) { return :word }

  mark = token.chars.first() else panic("no token is empty")
  match mark {
    '.' | ',' | ';' | ':' | '!' | '?' | '‽' => :closing
    '。' | '、' | '，' | '；' | '：' | '！' | '？' | '،' | '؛' | '؟' | '।' => :closing
    '¿' | '¡' => :opening
    else => match unicode.category(mark) {
      :open_punctuation => :opening
      :close_punctuation => :closing
      else => :symbol
    }
  }
}

fn is_ending(token: Str) -> Bool {
  (token.has('\'') or token.contains("’"))
    and endings.has(Text.from_chars(token.chars.map(plain_char)))
}
