// Laws about several calls. The package's users can't import this file.
import ./batches/edits { Edit }
import ./batches/order { Part }
import ./batches/rules {
  bare, brought, gap_of, is_good, is_outcome, planned, planned_at, start_of, takes,
}
import ./joining/entries { Entry }
import ./splitting/own_abbreviations { has_none }
import ./text/spaced { Piece, is_token, spelled }
import ./wordsplit

pub fn unedited_text_comes_back(text: Str, abbreviations: [Text]) -> Text {
  claim result == text

  wordsplit.split(text, abbreviations).join()
}

pub fn absent_abbreviations_change_nothing(text: Str, abbreviations: [Text]) -> Bool {
  claim if has_none(text.chars.remaining(), abbreviations) { result }

  wordsplit.split(text, abbreviations).tokens() == wordsplit.split(text).tokens()
}

pub fn spaces_are_those_of_the_text(prose: wordsplit.Prose) -> ProofOnly<Bool> {
  claim result

  (text, tokens, spaces) = (prose.join(), prose.tokens(), prose.spaces())
  proof_only(
    any pieces: List<Piece> {
      text == spelled(pieces) + spaces[tokens.size].bytes
        and pieces.map(piece => piece.token) == tokens
        and pieces.map(piece => piece.space) == spaces[..tokens.size]
    }
  )
}

// Inserting, removing or replacing one token has the same effect by position as in a whole list.
// That's so if the lists differ at that position, which they do unless the edit adds or drops one
// of equal neighbors other than the last.
pub fn one_edit_is_the_same_either_way(
  prose: wordsplit.Prose,
  start: Size,
  end: Size,
  tokens: [Text],
) -> ProofOnly<Bool> {
  require start <= end <= prose.size() and end - start <= 1 and tokens.size <= 1
  claim succeeds == every token in tokens { is_token(token) }
  claim if succeeds { result }

  var by_position = copy prose, by_list = copy prose
  by_position.splice(start, end, tokens)
  by_list.set_tokens(by_position.tokens())
  proof_only(if by_position.get(start) != prose.get(start) { identical(by_list, by_position) })
}

// Whatever a batch moves, and wherever to, no token is lost unless a splice names it.
pub proof fn only_a_splice_loses_a_token(after: [Entry], before: [Entry], edits: [Edit], at: Size) {
  require is_outcome(after, before, edits)
    and every change in edits { is_good(change, before.size) }
  require at < before.size and every change in edits {
    if change is :splice(start, end, _) { not (start <= at < end) }
  }

  claim any entry in after {
    entry.token == before[at].token and entry.slot == before[at].slot
  }

  if edits.first_where(change => takes(change, at)) is some(move) {
    is_planned(edits, before.size, gap_of(move), :edited(move))
    prove brought(bare(before), :edited(move))[at - start_of(move)] == bare(before)[at]
    prove bare(after).has(bare(before)[at])
  } else {
    is_planned(edits, before.size, at, :untouched(at))
    prove brought(bare(before), :untouched(at))[0] == bare(before)[at]
    prove bare(after).has(bare(before)[at])
  }
}

proof fn is_planned(edits: [Edit], size: Size, gap: Int, part: Part) {
  require 0 <= gap <= size and planned_at(edits, size, gap).has(part)
  claim planned(edits, size).has(part)

  prove range_list(0, size + 1)[gap] == gap
}
