// A program that uses the package. It makes the prose on its standard input more formal, by
// spelling out contractions and dropping filler words, and never has to think about spaces.
import io
import wordsplit

const spelled_out = Map<Text, Text>.of_pairs([
  ("n't", "not"),
  ("'m", "am"),
  ("'re", "are"),
  ("'ll", "will"),
  ("'ve", "have"),
])

// "can't" is split as "ca" and "n't", so a few words need mending when their "n't" goes.
const before_not = Map<Text, Text>.of_pairs([
  ("ca", "can"),
  ("Ca", "Can"),
  ("wo", "will"),
  ("Wo", "Will"),
  ("sha", "shall"),
])

const fillers: List<Text> = ["really", "basically"]

data NotUtf8 {}

fn formal(text: Str) -> Text {
  var prose = wordsplit.split(text), edits = List<wordsplit.Edit>()
  for at, token in prose.tokens() {
    words = if prose.get(at + 1) == "n't" { before_not } else { spelled_out }
    if fillers.has(token) {
      edits.push(:splice(at, at + 1, []))
    } else if words.get(token) is some(word) {
      edits.push(:splice(at, at + 1, [word]))
    }
  }

  prose.apply(edits)
  prose.join()
}

fn main() {
  text = io.read_stdin().into_text() else fail NotUtf8 {}
  io.write_stdout(formal(text))
}
