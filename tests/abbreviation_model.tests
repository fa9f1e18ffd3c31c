// Compares splitting with a list against a plain model, which joins up the tokens that splitting
// without one gives. Its positions count bytes.
import random { Rng }
import unicode
import wordsplit

// The only addresses that these can make have an @.
const parts = "a|a|B|é|5|etc|'s|.|.|.|-|-|\u{2010}|,|!|(|a@B| | |\n|\u{301}"

data Span { start: Int, end: Int }

fn spans_of(prose: wordsplit.Prose) -> List<Span> {
  spaces = prose.spaces()
  var spans = List<Span>()
  for at, token in prose.tokens() {
    start = (spans.last()?.end else 0) + spaces[at].size
    spans.push(Span { start, end: start + token.size })
  }

  spans
}

// Whether a token's first `size` bytes may come before an abbreviation. An accent goes with the
// character before it.
fn is_prefix(token: Str, size: Int) -> Bool {
  if size == 0 { return true }
  if token.contains("@") or not token.chars.any(c => unicode.is_letter(c) or c.is_digit()) {
    return false  // Only a word has a prefix.
  }

  if token[size..].starts_with("\u{301}") { return false }

  prefix = token[..size].replace("\u{2010}", "-").replace("\u{301}", "")
  number = prefix.split('-').last() else panic("a split is never empty")
  number == ""
    or (number[0].is_digit() and number.bytes.all(is_in_number) and not is_in_number(token[size]))
}

fn is_in_number(byte: u8) -> Bool { byte is '0'..='9' | '.' | ',' }

fn modeled_spans(text: Str, abbreviations: [Text]) -> List<Span> {
  var spans = spans_of(wordsplit.split(text)), found = List<Span>()
  for token in spans {
    for start in token.start..token.end {
      for abbreviation in abbreviations {
        end = start + abbreviation.size
        if abbreviation != ""
            and text.bytes[start..].starts_with(abbreviation)
            and is_prefix(text[token.start..token.end], start - token.start)
            and spans.any(span => span.end == end) {
          found.push(Span { start, end })
        }
      }
    }
  }

  var taken = 0
  for place in found.sorted_by(span => (span.start, -span.end)) {
    if place.start < taken { continue }
    first = spans.count(span => span.end <= place.start)
    last = spans.count(span => span.end < place.end)
    spans.replace_range(first, last + 1, [Span { start: spans[first].start, end: place.end }])
    taken = place.end
  }

  spans
}

fn drawn_parts(edit rng: Rng, count: Size) -> List<Text> {
  choices = parts.split('|').map(part => copy part)
  List.filled_by(count, _ => choices[rng.below(choices.size)])
}

test "a list of abbreviations joins up just the tokens that the model does" (seed: u64) {
  var rng = random.new(seed)
  for _ in 0..20 {
    pieces = drawn_parts(edit rng, 1 + rng.below(30))
    var list = drawn_parts(edit rng, rng.below(3)).map(part => part + ".")
    for _ in 0..rng.below(12) {
      list.push(pieces[rng.below(pieces.size)..].first_items(rng.below(7)).join(""))
    }

    text = pieces.join("")
    joined_up = modeled_spans(text, list).map(span => copy text[span.start..span.end]).join(" ")
    expect wordsplit.split(text, list).tokens() == joined_up.words().map(word => copy word)
  }
}

test "any text that has none of my abbreviations is cut as usual" (text: Text, list: List<Text>) {
  absent = list.filter(entry => not text.contains(entry))
  expect wordsplit.split(text, absent).tokens() == wordsplit.split(text).tokens()
}
