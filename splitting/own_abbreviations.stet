// Keeps the caller's own abbreviations whole, by taking back the cuts that the rules made in them.

import ./boundaries { Start }
import ./lexicon { Lexicon }

// Returns `starts` without those inside an abbreviation. Of two that overlap, the one that starts
// first wins, and then the longer.
pub fn kept_whole(chars: [Char], starts: [Start], abbreviations: [Text]) -> List<Start> {
  require starts.size == chars.size

  sizes = Lexicon(abbreviations).longest_words(chars, end => may_end(chars, starts, end))
  var kept = copy starts, end = 0
  for at, size in sizes {
    if at < end { kept[at] = :nothing } else if may_start(chars, starts, at) { end = at + size }
  }

  kept
}

// Whitespace parts tokens whatever `starts` says.
fn may_start(chars: [Char], starts: [Start], at: Size) -> Bool {
  is_in_token(chars, at) and (not is_in_token(chars, at - 1) or starts.get(at) != :nothing)
}

fn may_end(chars: [Char], starts: [Start], at: Size) -> Bool {
  is_in_token(chars, at - 1) and (not is_in_token(chars, at) or starts.get(at) == :token)
}

fn is_in_token(chars: [Char], at: Int) -> Bool { chars.get(at) is some(c) and not c.is_space() }
