// Finds e-mail addresses, web addresses, @names and #tags.

import unicode
import ../text/chars { is_apostrophe, is_word_char }
import ./glyphs { Glyphs, word_list }
import ./words { is_inner_mark, word_end }

// These limits are e-mail's and the DNS's own. They also keep splitting linear, since every word
// looks ahead to see whether it starts an address.
const longest_mailbox = 64
const longest_host = 253

// These end a host in any case. Others might not, as in ASP.NET/Java and Lt.Gov.
const unmistakable_domains: List<Text> = ["com", "org", "edu"]

// In lowercase, these tell a host such as bbc.co.uk from an abbreviation such as op.cit. or sq.in.
const common_domains = word_list("""
  net gov mil int info biz app dev example ai au br ca ch cn co de es eu fr ie io it jp me nl nz ru
  se tv uk us za
  """)

// Returns the end of the address at `start`, if there is one.
pub fn address_end(glyphs: Glyphs, start: Size) -> Size? {
  if glyphs.at(start) is '@' | '#' { return tag_end(glyphs, start) }
  is_phone_number = glyphs.at(start) == '+' and glyphs.at(start + 1).is_digit()
  if not (is_word_char(glyphs.at(start)) or is_phone_number) { return none }

  name = name_end(glyphs, start)
  if glyphs.at(name) == '@' and is_word_char(glyphs.at(name + 1)) {
    return mail_host_end(glyphs, name + 1)
  }

  has_scheme = glyphs.spells(name, "://")
    or (glyphs.spells(start, "mailto:") and is_word_char(glyphs.at(start + 7)))
  has_www = glyphs.spells(start, "www.") and is_word_char(glyphs.at(start + 4))
  if has_scheme or has_www { link_end(glyphs, start) } else { bare_link_end(glyphs, start) }
}

fn tag_end(glyphs: Glyphs, start: Size) -> Size? {
  if is_word_char(glyphs.at(start - 1)) or not unicode.is_letter(glyphs.at(start + 1)) {
    return none
  }

  for at in start + 1..glyphs.chars.size {
    c = glyphs.at(at)
    is_inner = (c is '.' | '-' and is_inner_mark(glyphs, at))
      or (c == '@' and is_word_char(glyphs.at(at + 1)))
    if not (is_name_char(c) or is_inner) { return at }
  }

  glyphs.chars.size
}

fn is_name_char(c: Char) -> Bool { is_word_char(c) or c == '_' }

// Returns the end of what may be a mailbox's name or a link's scheme.
fn name_end(glyphs: Glyphs, start: Size) -> Size {
  var end = start
  while end < glyphs.chars.size and end - start < longest_mailbox {
    c = glyphs.at(end)
    is_single = c is '.' | '-' and glyphs.at(end + 1) != c
    if not (is_name_char(c) or is_apostrophe(c) or c is '%' | '+' | '&' or is_single) { break }
    end += 1
  }

  end
}

// Before the first period of an e-mail address's host, -- can't be a dash.
fn mail_host_end(glyphs: Glyphs, start: Size) -> Size {
  label_end = glyphs.skip(start, c => is_name_char(c) or c == '-')
  has_more_labels = glyphs.at(label_end) == '.' and is_word_char(glyphs.at(label_end + 1))
  host_end(glyphs, if has_more_labels { label_end } else { start })
}

fn host_end(glyphs: Glyphs, start: Size) -> Size {
  var end = start
  while end < glyphs.chars.size and end - start < longest_host {
    c = glyphs.at(end)
    is_inner = c is '.' | '-' | '_' and is_word_char(glyphs.at(end + 1))
    is_punycode = end >= 2 and glyphs.spells(end - 2, "xn--")
    if not (is_word_char(c) or is_inner or is_punycode) { break }
    end += 1
  }

  end
}

// Returns the end of a link with no scheme and no www., such as example.com/about. With no path, a
// host is left to the rules for words, unless it's unmistakable and they would cut it.
fn bare_link_end(glyphs: Glyphs, start: Size) -> Size? {
  end = host_end(glyphs, start)
  host = glyphs.chars.slice(start, end) else panic("a host is inside the text")
  last_dot = try host.find_last('.')
  has_path = match glyphs.at(end) {
    '/' => true
    ':' => glyphs.at(end + 1).is_digit()
    '?' | '#' => is_word_char(glyphs.at(end + 1)) or glyphs.spells(end, "#/")
    else => false
  }

  // Only punycode puts -- in a host.
  if glyphs.is_one_of(start + last_dot + 1, end, unmistakable_domains) or has_double_hyphen(host) {
    if has_path { return link_end(glyphs, start) }
    return if word_end(glyphs, start) is some(after_word) and after_word < end { end } else { none }
  }

  domain = host[last_dot + 1..]
  is_name = domain.size >= 2 and domain.all(c => unicode.is_lower(c))
  is_number = host.count(c => c == '.') == 3 and host.all(c => c == '.' or c.is_digit())
  if has_path and (is_name or is_number) { link_end(glyphs, start) } else { none }
}

// Whether a word is taken for a host, though it has no path.
pub fn ends_in_a_domain(glyphs: Glyphs, start: Size, end: Size) -> Bool {
  word = glyphs.chars.slice(start, end) else panic("a word is inside the text")
  last_dot = word.find_last('.') else return false
  domain = start + last_dot + 1
  glyphs.is_one_of(domain, end, unmistakable_domains)
    or (unicode.is_lower(glyphs.at(domain)) and glyphs.is_one_of(domain, end, common_domains))
}

fn has_double_hyphen(chars: [Char]) -> Bool {
  any at in 1..chars.size { chars[at - 1] == '-' and chars[at] == '-' }
}

// A link runs to the first thing that can't be in one, or to a bracket that it didn't open. Marks
// at its very end belong to the sentence.
fn link_end(glyphs: Glyphs, start: Size) -> Size {
  var end = start, open_brackets = 0
  for at in start..glyphs.chars.size {
    c = glyphs.chars[at]
    if not can_be_in_link(glyphs, at) { break }
    if c is '(' | '[' | '{' { open_brackets += 1 }
    if c is ')' | ']' | '}' {
      if open_brackets == 0 { break }
      open_brackets -= 1
    }

    if c is not '.' | ',' | ';' | ':' | '!' | '?' | '\'' | '*' | '(' | '[' | '{' { end = at + 1 }
  }

  end
}

fn can_be_in_link(glyphs: Glyphs, at: Size) -> Bool {
  c = glyphs.at(at)
  is_possessive = glyphs.spells(at, "'s") and not is_name_char(glyphs.at(at + 2))
  match c {
    '<' | '>' | '"' | '`' => false
    '’' if is_possessive => false
    // A browser shows these as they are, in a page's title.
    '’' | '–' | '·' | '・' => is_word_char(glyphs.at(at - 1)) and is_word_char(glyphs.at(at + 1))
    else => is_word_char(c) or c is '!'..='~'
  }
}
