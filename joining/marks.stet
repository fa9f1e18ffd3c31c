// Says what kind of token a text is, from that text alone.

import unicode
import ../text/chars { is_word_char, plain_char }
import ../text/endings { endings }

// The sides on which a token has no space. One that clings pulls its neighbor onto its line, while
// one that only touches leaves a line break where it is.
pub table Cling       | to_left: Bool | to_right: Bool | pulls_left: Bool | pulls_right: Bool {
  neither             | false         | false          | false            | false
  left                | true          | false          | true             | false
  right               | false         | true           | false            | true
  right_touching_left | true          | true           | false            | true
  touches_left        | true          | false          | false            | false
  touches_right       | false         | true           | false            | false
  touches_both        | true          | true           | false            | false
}

// The endings of contractions count as closing marks, and slashes as dashes.
pub type Kind = word | opening | closing | quote | dash | symbol

pub fn kind_of(token: Str) -> Kind {
  claim if token is "(" | "[" | "\{" { result == :opening }
  claim if token is ")" | "]" | "}" | "." | "," | ";" | ":" | "!" | "?" { result == :closing }

  if is_ending(token) { return :closing }
  if token.chars.any(is_word_char) { return :word }

  mark = first_char(token)
  match mark {
    '.' if token.starts_with("..") => :symbol  // An ellipsis may stand on either side of a word.
    '.' | ',' | ';' | ':' | '!' | '?' | '‽' => :closing
    '。' | '、' | '，' | '；' | '：' | '！' | '？' | '،' | '؛' | '؟' | '।' => :closing
    '¿' | '¡' => :opening
    '`' if token.size > 1 => :symbol  // A fence around code has a line to itself.
    '"' | '\'' | '`' => :quote
    '/' | '\\' => :dash
    else => match unicode.category(mark) {
      :open_punctuation => :opening
      :close_punctuation => :closing
      :initial_punctuation | :final_punctuation => :quote
      :dash_punctuation => :dash
      else => :symbol
    }
  }
}

pub fn first_char(token: Str) -> Char { token.chars.first() else panic("no token is empty") }

fn is_ending(token: Str) -> Bool {
  (token.has('\'') or token.contains("’"))
    and endings.has(Text.from_chars(token.chars.map(plain_char)))
}
