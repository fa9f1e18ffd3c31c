// Checks which way new straight quotation marks face, when there are odd marks around them.
import wordsplit
import ./model { pick }

fn afresh(text: Str) -> Text { wordsplit.join(wordsplit.split(text).tokens()) }

test "a mark that starts the text takes its turn, though an odd one comes later" {
  text = each("'No,' she said. 'Go,' he said. The boys' dog left.", `"Hi," he said. "Go on.`)
  expect afresh(text) == text
}

// The README gives this as a limit.
test "it does so even where it's the odd one itself" {
  expect afresh("'Cause he said 'hi' to me") == "'Cause he said' hi 'to me"
}

const sentences: List<Text> = [
  "'No,' she said.", "He said 'go on'.", "('Why?' he said.)", "It rained.",
]

test "any dialogue comes out as written, whatever odd mark follows it" (numbers: List<u8>) {
  (mark, odd_one) = each(
    ("'", "The boys' dog left."),
    ("'", "It was the boys'."),
    ("'", "'Go on."),
    ("\"", "\"Go on."),
    ("`", "`Go on."),
  )
  text = numbers.map(number => pick(sentences, number).replace("'", mark) + " ").join("") + odd_one
  expect afresh(text) == text
}

const pieces: List<Text> = ["'", "'", "\"", "go", "boys", ",", "(", ")", "—"]

test "a word in front of the first mark changes nothing after it" (numbers: List<u8>) {
  tokens: List<Text> = [each("'", "\""), "No"] + numbers.map(number => pick(pieces, number))
  expect wordsplit.join(["So"] + tokens) == "So " + wordsplit.join(tokens)
}
