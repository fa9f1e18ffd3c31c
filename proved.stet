// Laws about several calls. The package's users can't import this file.
import ./text/spaced { Piece, is_token, spelled }
import ./wordsplit

pub fn unedited_text_comes_back(text: Str) -> Text {
  claim result == text

  wordsplit.split(text).join()
}

pub fn spaces_are_those_of_the_text(prose: wordsplit.Prose) -> ProofOnly<Bool> {
  claim result

  (text, tokens, spaces) = (prose.join(), prose.tokens(), prose.spaces())
  proof_only(
    any pieces: List<Piece> {
      text == spelled(pieces) + spaces[tokens.size].bytes
        and pieces.map(piece => piece.token) == tokens
        and pieces.map(piece => piece.space) == spaces[..tokens.size]
    }
  )
}

// Inserting, removing or replacing one token has the same effect by position as in a whole list.
// That's so if the lists differ at that position, which they do unless the edit adds or drops one
// of equal neighbors other than the last.
pub fn one_edit_is_the_same_either_way(
  prose: wordsplit.Prose,
  start: Size,
  end: Size,
  tokens: [Text],
) -> ProofOnly<Bool> {
  require start <= end <= prose.size() and end - start <= 1 and tokens.size <= 1
  claim succeeds == every token in tokens { is_token(token) }
  claim if succeeds { result }

  var by_position = copy prose, by_list = copy prose
  by_position.splice(start, end, tokens)
  by_list.set_tokens(by_position.tokens())
  proof_only(if by_position.get(start) != prose.get(start) { identical(by_list, by_position) })
}
