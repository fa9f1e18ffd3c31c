// Helpers that follow tokens and their whitespace through edits.
import unicode

// `origin` is the token's position in the original text, until it's edited.
pub data Traced { token: Text, origin: Int? }

// Returns the whitespace before each token and after the last, and expects nothing else in `text`.
pub fn gaps_of(text: Str, tokens: [Text]) -> List<Text> {
  var gaps = List<Text>(), rest = text
  for token in tokens {
    expect not token.is_empty() and not token.chars.any(c => c.is_space())
    (gap, after) = unicode.split_prefix_where(rest, c => c.is_space())
    expect after.starts_with(token)
    gaps.push(gap)
    rest = after[token.size..]
  }

  expect unicode.trim(rest).is_empty()
  gaps.push(rest)
  gaps
}
