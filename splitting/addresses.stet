// Finds e-mail addresses, web addresses, @names and #tags.

import unicode
import ../text/chars { is_apostrophe, is_word_char }
import ./glyphs { Glyphs }

// These limits are e-mail's and the DNS's own. They also keep splitting linear, since every word
// looks ahead to see whether it starts an address.
const longest_mailbox = 64
const longest_host = 253

// Returns the end of the address at `start`, if there is one.
pub fn address_end(glyphs: Glyphs, start: Size) -> Size? {
  if glyphs.at(start) is '@' | '#' { return tag_end(glyphs, start) }
  if not is_word_char(glyphs.at(start)) { return none }

  name = name_end(glyphs, start)
  if glyphs.at(name) == '@' and is_word_char(glyphs.at(name + 1)) {
    return host_end(glyphs, name + 1)
  }

  has_scheme = glyphs.spells(name, "://")
    or (glyphs.spells(start, "mailto:") and is_word_char(glyphs.at(start + 7)))
  if has_scheme or is_bare_link(glyphs, start) { link_end(glyphs, start) } else { none }
}

fn tag_end(glyphs: Glyphs, start: Size) -> Size? {
  if is_word_char(glyphs.at(start - 1)) or not unicode.is_letter(glyphs.at(start + 1)) {
    return none
  }

  glyphs.skip(start + 1, c => is_word_char(c) or c == '_')
}

// Returns the end of what may be a mailbox's name or a link's scheme.
fn name_end(glyphs: Glyphs, start: Size) -> Size {
  var end = start
  while end < glyphs.chars.size and end - start < longest_mailbox {
    c = glyphs.at(end)
    is_single = c is '.' | '-' and glyphs.at(end + 1) != c
    if not (is_word_char(c) or is_apostrophe(c) or c is '_' | '%' | '+' or is_single) { break }
    end += 1
  }

  end
}

fn host_end(glyphs: Glyphs, start: Size) -> Size {
  var end = start
  while end < glyphs.chars.size and end - start < longest_host {
    c = glyphs.at(end)
    is_inner = c is '.' | '-' and is_word_char(glyphs.at(end + 1))
    is_punycode = end >= 2 and glyphs.spells(end - 2, "xn--")
    if not (is_word_char(c) or is_inner or is_punycode) { break }
    end += 1
  }

  end
}

// Whether there's a link with no scheme, such as www.example.com or example.com/about.
fn is_bare_link(glyphs: Glyphs, start: Size) -> Bool {
  if glyphs.spells(start, "www.") { return is_word_char(glyphs.at(start + 4)) }

  end = host_end(glyphs, start)
  goes_on = match glyphs.at(end) {
    '/' => true
    ':' => glyphs.at(end + 1).is_digit()
    '?' | '#' => is_word_char(glyphs.at(end + 1))
    else => false
  }

  if not goes_on { return false }
  host = glyphs.chars.slice(start, end) else panic("a host is inside the text")
  last_dot = host.find_last_where(c => c == '.') else return false
  domain = host[last_dot + 1..]
  is_name = domain.size >= 2 and domain.all(c => unicode.is_lower(c))
  is_name or (host.count(c => c == '.') == 3 and host.all(c => c == '.' or c.is_digit()))
}

// A link runs to the first thing that can't be in one, or to a bracket that it didn't open. Marks
// at its very end belong to the sentence.
fn link_end(glyphs: Glyphs, start: Size) -> Size {
  var end = start, open_brackets = 0
  for at in start..glyphs.chars.size {
    c = glyphs.chars[at]
    if not can_be_in_link(c) { break }
    if c is '(' | '[' | '{' { open_brackets += 1 }
    if c is ')' | ']' | '}' {
      if open_brackets == 0 { break }
      open_brackets -= 1
    }

    if c is not '.' | ',' | ';' | ':' | '!' | '?' | '\'' | '*' | '(' | '[' | '{' { end = at + 1 }
  }

  end
}

fn can_be_in_link(c: Char) -> Bool {
  is_word_char(c) or (c is '!'..='~' and c is not '<' | '>' | '"' | '`')
}
