import wordsplit

// The tokens of `text`, with a space between each two.
fn cut(text: Str) -> Text { wordsplit.split(text).tokens().join(" ") }

test "every kind of whitespace separates tokens" {
  expect cut(" one\ttwo\r\nthree\u{a0}four\u{2003}five\u{2028}six\n")
    == "one two three four five six"
}

test "a blank text has no tokens, and still comes back" {
  text = each("", " ", "\n\t\u{a0}")
  expect wordsplit.split(text).tokens().is_empty()
  expect wordsplit.split(text).join() == text
}

test "any text comes back exactly" (text: Text) { expect wordsplit.split(text).join() == text }
