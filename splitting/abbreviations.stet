// Decides whether a period belongs to the word before it.

import unicode
import ../text/chars { is_hyphen }
import ./glyphs { Glyphs }

const in_any_case = word_list("""
  approx assn ave blvd bros cf corp dept esp etc ft govt ibid inc lb lbs ltd misc oz tbsp tsp
  univ viz vs b.sc m.sc ph.d
  """)

// Without a capital, many of these are ordinary words or units.
const with_a_capital = word_list("""
  adm capt cmdr co col cpl dr esq fr gen gov hon jr lt maj messrs mme mr mrs ms mt mx pres prof
  rd rep rev sen sgt sr st feb apr aug sep sept oct nov dec mon tue tues thu thur thurs fri
  """)

// These often end a sentence as ordinary words or names, as in "She said no."
const before_a_number = word_list(
  "art ca ch chap ed eq ext fig figs no nos op p para pp sec tel vol vols jan mar jun jul"
)

fn word_list(words: Str) -> List<Text> { words.words().map(word => copy word) }

// Whether the word from `start` to `end` is an abbreviation, and its period follows.
pub fn takes_period(glyphs: Glyphs, start: Size, end: Size) -> Bool {
  periods = glyphs.skip(end, c => c == '.') - end
  if periods == 0 or periods == 3 { return false }  // Three are an ellipsis.

  // Only the last part of a word such as "non-U.S." counts.
  var part = end
  while part > start and not is_hyphen(glyphs.at(part - 1)) { part -= 1 }

  first = glyphs.at(part)
  next = glyphs.at(glyphs.skip(end + 1, c => c.is_space()))
  is_initial =
    end - part == 1 and unicode.is_upper(first) and first != 'I' and unicode.is_upper(next)
  is_initial
    or is_dotted_letters(glyphs, part, end)
    or glyphs.is_one_of(part, end, in_any_case)
    or (unicode.is_upper(first) and glyphs.is_one_of(part, end, with_a_capital))
    or (unicode.is_digit(next) and glyphs.is_one_of(part, end, before_a_number))
    or (end - part == 2 and glyphs.spells(part, "al") and follows_et(glyphs, part))
}

// Any whitespace may part "et al.", since a line can break there.
fn follows_et(glyphs: Glyphs, start: Size) -> Bool {
  var end = start
  while end > 0 and glyphs.at(end - 1).is_space() { end -= 1 }
  end >= 2 and glyphs.spells(end - 2, "et")
}

// Whether a word is single letters with periods between them, as in U.S.A, e.g and 5:30p.m.
fn is_dotted_letters(glyphs: Glyphs, start: Size, end: Size) -> Bool {
  first = number_end(glyphs, start, end)
  for at in first..end {
    fits = if (at - first) % 2 == 0 {
      unicode.is_letter(glyphs.at(at))
    } else {
      glyphs.at(at) == '.'
    }

    if not fits { return false }
  }

  end - first >= 3
}

// Returns the end of the number that a word starts with, or `start` if there's none.
fn number_end(glyphs: Glyphs, start: Size, end: Size) -> Size {
  if not glyphs.at(start).is_digit() { return start }

  var at = start
  while at < end and glyphs.at(at) is '0'..='9' | ':' | '.' | '–' { at += 1 }
  at
}
