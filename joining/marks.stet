// Says what kind of token a text is, from that text alone.

import unicode
import ../text/chars { is_apostrophe, is_word_char, plain_char }
import ../text/encoding { encoded, text_of }
import ../text/endings { endings }

// The sides on which a token has no space. One that clings pulls its neighbor onto its line, while
// one that only touches leaves a line break where it is.
pub table Cling       | to_left: Bool | to_right: Bool | pulls_left: Bool | pulls_right: Bool {
  neither             | false         | false          | false            | false
  left                | true          | false          | true             | false
  right               | false         | true           | false            | true
  right_touching_left | true          | true           | false            | true
  touches_left        | true          | false          | false            | false
  touches_right       | false         | true           | false            | false
  touches_both        | true          | true           | false            | false
}

// The side that a quotation mark faces, which is the right if it opens and the left if it closes.
pub table Side | cling: Cling {
  left         | :left
  right        | :right
}

pub fn Cling.side(self) -> Side? {
  match self {
    :left => :left
    :right => :right
    else => none
  }
}

// The endings of contractions count as closing marks, and slashes as dashes. A trailing mark is a
// symbol that usually follows its word, such as % or an ellipsis. A bracketed one, such as [...],
// closes what it opens.
pub type Kind = word | opening | closing | bracketed | quote | dash | currency | trailing | symbol

pub fn kind_of(token: Str) -> Kind {
  claim (result == :word) == (has_letter_or_digit(token) and not spells_an_ending(token))
  claim (result == :bracketed) == is_in_brackets(token)
  claim if spells_an_ending(token) { result == :closing }
  claim if token is "(" | "[" | "\{" { result == :opening }
  claim if token is ")" | "]" | "}" | "." | "," | ";" | ":" | "!" | "?" { result == :closing }
  claim if is_opening_quote(token) or is_closing_quote(token) { result == :quote }

  if is_ending(token) { return :closing }
  if token.chars.any(is_word_char) { return :word }
  if has_brackets_around(token) { return :bracketed }

  mark = first_char(token)
  match mark {
    '.' if token.starts_with("..") => :trailing  // An ellipsis may stand on either side of a word.
    '…' | '%' | '‰' | '°' | '′' | '\u{2033}' | '™' | '®' | '†' | '‡' => :trailing
    '.' | ',' | ';' | ':' | '!' | '?' | '‽' | '‼' | '⁇' | '⁈' | '⁉' => :closing
    // These are look-alikes of the ASCII marks, and their wide, vertical and small forms.
    '\u{37e}' | '\u{2024}' | '\u{ff0e}' | '\u{fe10}' | '\u{fe13}'..='\u{fe16}' => :closing
    '\u{fe50}' | '\u{fe52}' | '\u{fe54}'..='\u{fe57}' => :closing
    '。' | '、' | '，' | '；' | '：' | '！' | '？' | '،' | '؛' | '؟' | '।' => :closing
    '¿' | '¡' => :opening
    '`' if token.size > 1 => :symbol  // A fence around code has a line to itself.
    '"' | '\'' | '`' => :quote
    '/' | '\\' => :dash
    else => match unicode.category(mark) {
      :open_punctuation => :opening
      :close_punctuation => :closing
      :initial_punctuation | :final_punctuation => :quote
      :dash_punctuation => :dash
      :currency_symbol => :currency
      else => :symbol
    }
  }
}

pub fn is_straight_quote(token: Str) -> Bool { token is "\"" | "'" | "`" }

pub fn first_char(token: Str) -> Char { token.chars.first() else panic("no token is empty") }

fn has_brackets_around(token: Str) -> Bool {
  unicode.category(first_char(token)) == :open_punctuation
    and token.char_list().last() is some(last)
    and unicode.category(last) == :close_punctuation
}

fn is_ending(token: Str) -> Bool {
  claim result == spells_an_ending(token)

  if not token.chars.any(is_apostrophe) { return false }
  plain = token.char_list().map(plain_char)
  text = text_of(plain)
  proof endings_by_char(text, plain)
  endings.has(text)
}

proof fn endings_by_char(text: Str, chars: [Char]) {
  require text == encoded(chars) and text.chars.remaining() == chars
  claim (text == "n't") == (chars == ['n', '\'', 't'])
  claim (text == "'s") == (chars == ['\'', 's'])
  claim (text == "'m") == (chars == ['\'', 'm'])
  claim (text == "'d") == (chars == ['\'', 'd'])
  claim (text == "'ll") == (chars == ['\'', 'l', 'l'])
  claim (text == "'re") == (chars == ['\'', 'r', 'e'])
  claim (text == "'ve") == (chars == ['\'', 'v', 'e'])
}

// The rest says what the claims mean by each kind of token. It uses none of the code's lists or
// helpers, so that a slip in one of those can't change the claims too.

pub spec fn is_opening_quote(token: Str) -> Bool { token is "“" | "‘" | "«" | "‹" }
pub spec fn is_closing_quote(token: Str) -> Bool { token is "”" | "’" | "»" | "›" }

// Whether a token is marks, from an opening bracket to a closing one.
pub spec fn is_in_brackets(token: Str) -> Bool {
  chars = token.chars.remaining()
  not has_letter_or_digit(token)
    and (chars.first() is some(first) and unicode.category(first) == :open_punctuation)
    and (chars.last() is some(last) and unicode.category(last) == :close_punctuation)
}

spec fn has_letter_or_digit(token: Str) -> Bool {
  any c in token.chars {
    unicode.is_letter(c) or unicode.category(c) is :decimal_number | :letter_number | :other_number
  }
}

spec fn spells_an_ending(token: Str) -> Bool {
  match token.chars.remaining() {
    ['n' | 'N', '\'' | '’', 't' | 'T'] => true
    ['\'' | '’', 's' | 'S' | 'm' | 'M' | 'd' | 'D'] => true
    ['\'' | '’', 'l' | 'L', 'l' | 'L'] => true
    ['\'' | '’', 'r' | 'R' | 'v' | 'V', 'e' | 'E'] => true
    else => false
  }
}
