// Decides whether a period belongs to the word before it.

import unicode
import ../text/chars { is_apostrophe, is_hyphen, is_word_char }
import ./addresses { ends_in_a_domain }
import ./contractions { ending_starts }
import ./glyphs { Glyphs, word_list }

const in_any_case = word_list("""
  approx assn ave blvd bros cf corp dept esp etc ft govt ibid inc lb lbs ltd misc oz tbsp tsp
  univ viz vs b.sc m.sc ph.d b.ed m.ed ed.d ll.b ll.m ll.d m.phil d.phil
  """)

// Without a capital, many of these are ordinary words or units.
const with_a_capital = word_list("""
  adm capt cmdr co col cpl dr esq fr gen gov hon jr lt maj messrs mme mr mrs ms mt mx pres prof
  rd rep rev sen sgt sr st feb apr aug sep sept oct nov dec mon tue tues thu thur thurs fri
  """)

// These often end a sentence as ordinary words or names, as in "She said no."
const before_a_number = word_list(
  "art ca ch chap ed eq ext fig figs no nos op p para pp sec tel vol vols jan mar jun jul"
)

// The part of a word after its last hyphen, which is all that counts in "non-U.S." Its `letters`
// start after any leading number, as in 5ft. Its period is at `end`.
data LastPart { start: Size, letters: Size, end: Size }

// Whether the word from `start` to `end` is an abbreviation, and its period follows.
pub fn takes_period(glyphs: Glyphs, start: Size, end: Size) -> Bool {
  periods = glyphs.skip(end, c => c == '.') - end
  if periods == 0 or periods == 3 { return false }  // Three are an ellipsis.

  part = last_part(glyphs, start, end)
  is_mid_sentence(glyphs, part)
    or is_known_as_a_whole(glyphs, part)
    or is_known_by_its_letters(glyphs, part)
}

// These rules take in the whole part, so no number may come first.
fn is_known_as_a_whole(glyphs: Glyphs, part: LastPart) -> Bool {
  require part.end < glyphs.chars.size

  is_initial(glyphs, part) or is_listed_before_a_number(glyphs, part) or ends_et_al(glyphs, part)
}

// These rules look only at the part's letters, so a number may come first.
fn is_known_by_its_letters(glyphs: Glyphs, part: LastPart) -> Bool {
  is_dotted_letters(glyphs, part)
    or glyphs.is_one_of(part.letters, part.end, in_any_case)
    or is_listed_with_a_capital(glyphs, part)
}

fn last_part(glyphs: Glyphs, word_start: Size, end: Size) -> LastPart {
  var start = end
  while start > word_start and not is_hyphen(glyphs.at(start - 1)) { start -= 1 }
  LastPart { start, letters: number_end(glyphs, start, end), end }
}

// No sentence ends before a comma or a semicolon, so a period there belongs to any word that could
// have one.
fn is_mid_sentence(glyphs: Glyphs, part: LastPart) -> Bool {
  glyphs.at(part.end + 1) is ',' | ';' and may_be_abbreviation(glyphs, part.start, part.end)
}

// Whether a word is letters, perhaps with apostrophes, inner periods and a leading number, and is
// neither a contraction nor a web address. Its number may follow an apostrophe, as in '90s.
fn may_be_abbreviation(glyphs: Glyphs, start: Size, end: Size) -> Bool {
  letters = number_end(glyphs, if is_apostrophe(glyphs.at(start)) { start + 1 } else { start }, end)
  letters < end
    and glyphs.at(letters) != '.'
    and (every at in letters..end {
      unicode.is_letter(glyphs.at(at)) or is_apostrophe(glyphs.at(at)) or glyphs.at(at) == '.'
    })
    and ending_starts(glyphs, start, end).is_empty()
    and not ends_in_a_domain(glyphs, start, end)
}

// Whether a word is single letters with periods between them, as in U.S.A and e.g.
fn is_dotted_letters(glyphs: Glyphs, part: LastPart) -> Bool {
  for at in part.letters..part.end {
    c = glyphs.at(at)
    fits = if (at - part.letters) % 2 == 0 { unicode.is_letter(c) } else { c == '.' }
    if not fits { return false }
  }

  part.end - part.letters >= 3
}

fn is_listed_with_a_capital(glyphs: Glyphs, part: LastPart) -> Bool {
  unicode.is_upper(glyphs.at(part.letters))
    and glyphs.is_one_of(part.letters, part.end, with_a_capital)
    and not is_ordinal_in_capitals(glyphs, part)
}

// 21ST and 3RD only look like a number before St. and Rd. An ordinal's number is digits alone.
fn is_ordinal_in_capitals(glyphs: Glyphs, part: LastPart) -> Bool {
  LastPart { start, letters, .. } = part
  ending = (glyphs.at(letters - 1), glyphs.at(letters), glyphs.at(letters + 1))
  ending is ('1', 'S', 'T') | ('3', 'R', 'D')
    and every at in start..letters { glyphs.at(at).is_digit() }
}

fn is_listed_before_a_number(glyphs: Glyphs, part: LastPart) -> Bool {
  require part.end < glyphs.chars.size

  next = glyphs.skip(part.end + 1, c => c.is_space())
  unicode.is_digit(glyphs.at(next)) and glyphs.is_one_of(part.start, part.end, before_a_number)
}

// Whether a lone letter is an initial, or the v. of "Roe v. Wade".
fn is_initial(glyphs: Glyphs, part: LastPart) -> Bool {
  require part.end < glyphs.chars.size

  if part.end - part.start != 1 { return false }
  letter = glyphs.at(part.start)
  is_hyphenated = is_hyphen(glyphs.at(part.end + 1))
  next = if is_hyphenated { part.end + 2 } else { glyphs.skip(part.end + 1, c => c.is_space()) }
  if not (unicode.is_upper(letter) or letter == 'v') or not unicode.is_upper(glyphs.at(next)) {
    return false
  }

  // "I" often ends a sentence, so it counts only before another initial.
  letter != 'I' or (glyphs.at(next + 1) == '.' and glyphs.at(next + 2).is_space())
}

// Any whitespace may part "et al.", since a line can break there.
fn ends_et_al(glyphs: Glyphs, part: LastPart) -> Bool {
  if part.end - part.start != 2 or not glyphs.spells(part.start, "al") { return false }

  var et_end = part.start
  while et_end > 0 and glyphs.at(et_end - 1).is_space() { et_end -= 1 }
  et_end >= 2 and glyphs.spells(et_end - 2, "et") and not is_word_char(glyphs.at(et_end - 3))
}

// Visits each position inside a word that follows a hyphen or a leading number, as both the 5 and
// the m of sub-5min do.
pub fn each_prefix_end(glyphs: Glyphs, start: Size, end: Size, visit: fn(Size)) {
  if end > glyphs.chars.size { panic("a word is inside the text") }
  for part in start..end {
    if part > start {
      if not is_hyphen(glyphs.at(part - 1)) { continue }
      visit(part)
    }

    letters = number_end(glyphs, part, end)
    if part < letters < end { visit(letters) }
  }
}

// Returns the end of the number that a word starts with, as 5:30p.m. does, or `start` if there's
// none.
fn number_end(glyphs: Glyphs, start: Size, end: Size) -> Size {
  if not glyphs.at(start).is_digit() { return start }

  var at = start
  while at < end and glyphs.at(at) is '0'..='9' | ':' | '.' | ',' | '/' | '–' { at += 1 }
  at
}
