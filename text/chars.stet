// The classes of character that splitting and joining both ask about.

import unicode

// A letter or a number, in any script.
pub fn is_word_char(c: Char) -> Bool {
  unicode.is_letter(c) or unicode.category(c) is :decimal_number | :letter_number | :other_number
}

pub fn is_apostrophe(c: Char) -> Bool { c is '\'' | '’' }

pub fn is_hyphen(c: Char) -> Bool { c is '-' | '\u{2010}' | '\u{2011}' }

// The form of a character in our lists of words, which ignore case and the apostrophe's style.
pub fn plain_char(c: Char) -> Char {
  if is_apostrophe(c) { '\'' } else { c.lower_ascii() }
}
