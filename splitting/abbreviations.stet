// Decides whether a period belongs to the word before it.

import unicode
import ../text/chars { is_apostrophe, is_hyphen, is_word_char }
import ./addresses { ends_in_a_domain }
import ./contractions { ending_starts }
import ./glyphs { Glyphs, word_list }

const in_any_case = word_list("""
  approx assn ave blvd bros cf corp dept esp etc ft govt ibid inc lb lbs ltd misc oz tbsp tsp
  univ viz vs b.sc m.sc ph.d b.ed m.ed ed.d ll.b ll.m ll.d m.phil d.phil
  """)

// Without a capital, many of these are ordinary words or units.
const with_a_capital = word_list("""
  adm capt cmdr co col cpl dr esq fr gen gov hon jr lt maj messrs mme mr mrs ms mt mx pres prof
  rd rep rev sen sgt sr st feb apr aug sep sept oct nov dec mon tue tues thu thur thurs fri
  """)

// These often end a sentence as ordinary words or names, as in "She said no."
const before_a_number = word_list(
  "art ca ch chap ed eq ext fig figs no nos op p para pp sec tel vol vols jan mar jun jul"
)

// Whether the word from `start` to `end` is an abbreviation, and its period follows.
pub fn takes_period(glyphs: Glyphs, start: Size, end: Size) -> Bool {
  periods = glyphs.skip(end, c => c == '.') - end
  if periods == 0 or periods == 3 { return false }  // Three are an ellipsis.

  // Only the last part of a word such as "non-U.S." counts.
  var part = end
  while part > start and not is_hyphen(glyphs.at(part - 1)) { part -= 1 }

  next = glyphs.at(glyphs.skip(end + 1, c => c.is_space()))
  letters = number_end(glyphs, part, end)
  is_mid_sentence = glyphs.at(end + 1) is ',' | ';' and may_be_abbreviation(glyphs, part, end)
  is_mid_sentence
    or (end - part == 1 and is_initial(glyphs, part))
    or is_dotted_letters(glyphs, letters, end)
    or glyphs.is_one_of(letters, end, in_any_case)
    or (unicode.is_upper(glyphs.at(letters))
      and glyphs.is_one_of(letters, end, with_a_capital)
      and not is_ordinal_in_capitals(glyphs, part))
    or (unicode.is_digit(next) and glyphs.is_one_of(part, end, before_a_number))
    or (end - part == 2 and glyphs.spells(part, "al") and follows_et(glyphs, part))
}

// Visits each position inside a word that follows a hyphen or a leading number, as both the 5 and
// the m of sub-5min do.
pub fn each_prefix_end(glyphs: Glyphs, start: Size, end: Size, visit: fn(Size)) {
  if end > glyphs.chars.size { panic("a word is inside the text") }
  for part in start..end {
    if part > start {
      if not is_hyphen(glyphs.at(part - 1)) { continue }
      visit(part)
    }

    letters = number_end(glyphs, part, end)
    if part < letters < end { visit(letters) }
  }
}

// Whether a word is letters, perhaps with apostrophes, inner periods and a leading number, and is
// neither a contraction nor a web address.
fn may_be_abbreviation(glyphs: Glyphs, start: Size, end: Size) -> Bool {
  letters = number_end(glyphs, if is_apostrophe(glyphs.at(start)) { start + 1 } else { start }, end)
  letters < end
    and glyphs.at(letters) != '.'
    and (every at in letters..end {
      unicode.is_letter(glyphs.at(at)) or is_apostrophe(glyphs.at(at)) or glyphs.at(at) == '.'
    })
    and ending_starts(glyphs, start, end).is_empty()
    and not ends_in_a_domain(glyphs, start, end)
}

// 21ST and 3RD only look like a number before St. and Rd.
fn is_ordinal_in_capitals(glyphs: Glyphs, start: Size) -> Bool {
  letters = glyphs.skip(start, c => c.is_digit())
  ending = (glyphs.at(letters - 1), glyphs.at(letters), glyphs.at(letters + 1))
  ending is ('1', 'S', 'T') | ('3', 'R', 'D')
}

// Whether a lone letter before a period is an initial, or the v. of "Roe v. Wade".
fn is_initial(glyphs: Glyphs, at: Size) -> Bool {
  require at < glyphs.chars.size

  letter = glyphs.at(at)
  is_hyphenated = is_hyphen(glyphs.at(at + 2))
  next = if is_hyphenated { at + 3 } else { glyphs.skip(at + 2, c => c.is_space()) }
  if not (unicode.is_upper(letter) or letter == 'v') or not unicode.is_upper(glyphs.at(next)) {
    return false
  }

  // "I" often ends a sentence, so it counts only before another initial.
  letter != 'I' or (glyphs.at(next + 1) == '.' and glyphs.at(next + 2).is_space())
}

// Any whitespace may part "et al.", since a line can break there.
fn follows_et(glyphs: Glyphs, start: Size) -> Bool {
  var end = start
  while end > 0 and glyphs.at(end - 1).is_space() { end -= 1 }
  end >= 2 and glyphs.spells(end - 2, "et") and not is_word_char(glyphs.at(end - 3))
}

// Whether a word is single letters with periods between them, as in U.S.A and e.g.
fn is_dotted_letters(glyphs: Glyphs, start: Size, end: Size) -> Bool {
  for at in start..end {
    fits = if (at - start) % 2 == 0 {
      unicode.is_letter(glyphs.at(at))
    } else {
      glyphs.at(at) == '.'
    }

    if not fits { return false }
  }

  end - start >= 3
}

// Returns the end of the number that a word starts with, as 5:30p.m. does, or `start` if there's
// none.
fn number_end(glyphs: Glyphs, start: Size, end: Size) -> Size {
  if not glyphs.at(start).is_digit() { return start }

  var at = start
  while at < end and glyphs.at(at) is '0'..='9' | ':' | '.' | ',' | '/' | '–' { at += 1 }
  at
}
