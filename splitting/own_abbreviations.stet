// Keeps the caller's own abbreviations whole, by taking back the cuts that the rules made in them.

import ./boundaries { Start }
import ./lexicon { Lexicon }

// Returns `starts` without those inside an abbreviation.
pub fn kept_whole(chars: [Char], starts: [Start], abbreviations: [Text]) -> List<Start> {
  require starts.size == chars.size
  claim result.size == starts.size
  claim every at in 0..starts.size {
    result[at] == starts[at] or (result[at] == :nothing and is_covered(chars, at, abbreviations))
  }

  claim if has_none(chars, abbreviations) { result == starts }

  listed = Set.of(abbreviations.map(abbreviation => abbreviation.char_list()))
  sizes = Lexicon(abbreviations).longest_words(chars, end => may_end(chars, starts, end))

  // Of two that overlap, the one that starts first wins.
  var kept = copy starts, end = 0
  for at, size in sizes {
    invariant every later in at..end { is_covered(chars, later, abbreviations) }

    if at < end {
      kept[at] = :nothing
    } else if size > 0 and may_start(chars, starts, at) {
      end = at + size
      if end > chars.size or not listed.has(chars[at..end]) { panic("what was found is listed") }
    }
  }

  kept
}

// Whether none of the abbreviations is written anywhere in `chars`.
pub spec fn has_none(chars: [Char], abbreviations: [Text]) -> Bool {
  every at in 0..chars.size { not is_covered(chars, at, abbreviations) }
}

// Whether the character at `at` is part of one of the abbreviations.
spec fn is_covered(chars: [Char], at: Int, abbreviations: [Text]) -> Bool {
  any start in 0..=at {
    any end in at + 1..=chars.size { is_listed(chars[start..end], abbreviations) }
  }
}

spec fn is_listed(chars: [Char], abbreviations: [Text]) -> Bool {
  any abbreviation in abbreviations { abbreviation.chars.remaining() == chars }
}

// Whitespace parts tokens whatever `starts` says.
fn may_start(chars: [Char], starts: [Start], at: Size) -> Bool {
  is_in_token(chars, at) and (not is_in_token(chars, at - 1) or starts.get(at) != :nothing)
}

fn may_end(chars: [Char], starts: [Start], at: Size) -> Bool {
  is_in_token(chars, at - 1) and (not is_in_token(chars, at) or starts.get(at) == :token)
}

fn is_in_token(chars: [Char], at: Int) -> Bool { chars.get(at) is some(c) and not c.is_space() }
