// Checks which way new straight quotation marks face, when there are odd marks around them.
import wordsplit

fn afresh(text: Str) -> Text { wordsplit.join(wordsplit.split(text).tokens()) }

test "a mark that starts the text takes its turn, though an odd one comes later" {
  text = each("'No,' she said. 'Go,' he said. The boys' dog left.", `"Hi," he said. "Go on.`)
  expect afresh(text) == text
}
