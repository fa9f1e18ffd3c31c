// Finds e-mail addresses, web addresses, @names and #tags.

import unicode
import ../text/chars { is_apostrophe, is_word_char }
import ./glyphs { Glyphs, word_list }
import ./words { is_inner_mark, word_end }

// These limits are e-mail's and the DNS's own. They also keep splitting linear, since every word
// looks ahead to see whether it starts an address.
const longest_mailbox = 64
const longest_host = 253

// These end a host in any case. Others might not, as in ASP.NET/Java and Lt.Gov.
const unmistakable_domains: List<Text> = ["com", "org", "edu"]

// In lowercase, these tell a host such as bbc.co.uk from an abbreviation such as op.cit. or sq.in.
const common_domains = word_list("""
  net gov mil int info biz app dev example ai au br ca ch cn co de es eu fr ie io it jp me nl nz ru
  se tv uk us za
  """)

// Returns the end of the address at `start`, if there is one.
pub fn address_end(glyphs: Glyphs, start: Size) -> Size? {
  if glyphs.at(start) is '@' | '#' { return tag_end(glyphs, start) }
  is_phone_number = glyphs.at(start) == '+' and glyphs.at(start + 1).is_digit()
  if not (is_word_char(glyphs.at(start)) or is_phone_number) { return none }

  name = name_end(glyphs, start)
  if glyphs.at(name) == '@' and is_word_char(glyphs.at(name + 1)) {
    return mail_host_end(glyphs, name + 1)
  }

  has_scheme = glyphs.spells(name, "://")
    or (glyphs.spells(start, "mailto:") and is_word_char(glyphs.at(start + 7)))
  has_www = glyphs.spells(start, "www.") and is_word_char(glyphs.at(start + 4))
  if has_scheme or has_www { link_end(glyphs, start) } else { bare_link_end(glyphs, start) }
}

fn tag_end(glyphs: Glyphs, start: Size) -> Size? {
  if is_word_char(glyphs.at(start - 1)) or not unicode.is_letter(glyphs.at(start + 1)) {
    return none
  }

  for at in start + 1..glyphs.chars.size {
    c = glyphs.at(at)
    is_inner = (c is '.' | '-' and is_inner_mark(glyphs, at))
      or (c == '@' and is_word_char(glyphs.at(at + 1)))
    if not (is_name_char(c) or is_inner) { return at }
  }

  glyphs.chars.size
}

fn is_name_char(c: Char) -> Bool { is_word_char(c) or c == '_' }

// Returns the end of what may be a mailbox's name or a link's scheme.
fn name_end(glyphs: Glyphs, start: Size) -> Size {
  var end = start
  while end < glyphs.chars.size and end - start < longest_mailbox {
    c = glyphs.at(end)
    is_single = c is '.' | '-' and glyphs.at(end + 1) != c
    if not (is_name_char(c) or is_apostrophe(c) or c is '%' | '+' | '&' or is_single) { break }
    end += 1
  }

  end
}

// Before the first period of an e-mail address's host, -- can't be a dash.
fn mail_host_end(glyphs: Glyphs, start: Size) -> Size {
  label_end = glyphs.skip(start, c => is_name_char(c) or c == '-')
  has_more_labels = glyphs.at(label_end) == '.' and is_word_char(glyphs.at(label_end + 1))
  host_end(glyphs, if has_more_labels { label_end } else { start })
}

fn host_end(glyphs: Glyphs, start: Size) -> Size {
  var end = start
  while end < glyphs.chars.size and end - start < longest_host {
    c = glyphs.at(end)
    is_inner = c is '.' | '-' | '_' and is_word_char(glyphs.at(end + 1))
    is_punycode = end >= 2 and glyphs.spells(end - 2, "xn--")
    if not (is_word_char(c) or is_inner or is_punycode) { break }
    end += 1
  }

  end
}

// With no scheme and no www., it's mostly the last label that tells a host from a word with a
// period in it. How much is asked of that label depends on what else points to an address:
// - With a path, any label in lowercase will do, since hardly anything else has that form.
// - Before a period and a comma, it has to be a common domain, since op.cit., has that form too.
// - Elsewhere the rules for words keep most hosts whole. Only an unmistakable one overrules them.

// Returns the end of a link with no scheme and no www., such as example.com/about.
fn bare_link_end(glyphs: Glyphs, start: Size) -> Size? {
  end = host_end(glyphs, start)
  label = try last_label_start(glyphs, start, end)
  host = glyphs.chars[start..end]
  is_unmistakable = is_unmistakable_domain(glyphs, label, end) or has_punycode(host)
  if starts_a_path(glyphs, end) {
    is_host = is_unmistakable or is_possible_domain(glyphs, label, end) or is_ip_address(host)
    return if is_host { link_end(glyphs, start) } else { none }
  }

  would_be_cut =
    is_unmistakable and word_end(glyphs, start) is some(after_word) and after_word < end
  if would_be_cut { end } else { none }
}

// Whether a word before a period and a comma is taken for a host, though it has no path.
pub fn ends_in_a_domain(glyphs: Glyphs, start: Size, end: Size) -> Bool {
  label = last_label_start(glyphs, start, end) else return false
  is_unmistakable_domain(glyphs, label, end) or is_common_domain(glyphs, label, end)
}

// Returns the position after the last period from `start` to `end`, if there is one.
fn last_label_start(glyphs: Glyphs, start: Size, end: Size) -> Size? {
  claim if result is some(label) { start < label <= end <= glyphs.chars.size }

  host = glyphs.chars.slice(start, end) else panic("a host is inside the text")
  start + 1 + try host.find_last('.')
}

fn is_unmistakable_domain(glyphs: Glyphs, start: Size, end: Size) -> Bool {
  glyphs.is_one_of(start, end, unmistakable_domains)
}

fn is_common_domain(glyphs: Glyphs, start: Size, end: Size) -> Bool {
  unicode.is_lower(glyphs.at(start)) and glyphs.is_one_of(start, end, common_domains)
}

fn is_possible_domain(glyphs: Glyphs, start: Size, end: Size) -> Bool {
  end - start >= 2 and every at in start..end { unicode.is_lower(glyphs.at(at)) }
}

fn is_ip_address(host: [Char]) -> Bool {
  host.count(c => c == '.') == 3 and host.all(c => c == '.' or c.is_digit())
}

// A port, a query and a fragment count as a path too.
fn starts_a_path(glyphs: Glyphs, at: Size) -> Bool {
  match glyphs.at(at) {
    '/' => true
    ':' => glyphs.at(at + 1).is_digit()
    '?' | '#' => is_word_char(glyphs.at(at + 1)) or glyphs.spells(at, "#/")
    else => false
  }
}

// Only punycode puts -- in a host.
fn has_punycode(host: [Char]) -> Bool {
  any at in 1..host.size { host[at - 1] == '-' and host[at] == '-' }
}

// A link runs to the first thing that can't be in one, or to a bracket that it didn't open. Marks
// at its very end belong to the sentence.
fn link_end(glyphs: Glyphs, start: Size) -> Size {
  var end = start, open_brackets = 0
  for at in start..glyphs.chars.size {
    c = glyphs.chars[at]
    if not can_be_in_link(glyphs, at) { break }
    if c is '(' | '[' | '{' { open_brackets += 1 }
    if c is ')' | ']' | '}' {
      if open_brackets == 0 { break }
      open_brackets -= 1
    }

    if c is not '.' | ',' | ';' | ':' | '!' | '?' | '\'' | '*' | '(' | '[' | '{' { end = at + 1 }
  }

  end
}

fn can_be_in_link(glyphs: Glyphs, at: Size) -> Bool {
  c = glyphs.at(at)
  is_possessive = glyphs.spells(at, "'s") and not is_name_char(glyphs.at(at + 2))
  match c {
    '<' | '>' | '"' | '`' => false
    '’' if is_possessive => false
    // A browser shows these as they are, in a page's title.
    '’' | '–' | '·' | '・' => is_word_char(glyphs.at(at - 1)) and is_word_char(glyphs.at(at + 1))
    else => is_word_char(c) or c is '!'..='~'
  }
}
