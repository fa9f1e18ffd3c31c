// Runs large texts through the package, both ordinary prose and the shapes that would make a
// careless look-ahead take quadratic time.
import unicode
import wordsplit
import ./helpers/checks { Failed, check_time }

const size = 2_000_000
const time_limit = 60s

const shapes: List<Text> = [
  "\"I can't,\" said Dr. Lee (who'd paid $3.50). Write to ann@example.com—or don't!\n\n",
  "a",
  "a+",
  "a.Bc",
  "a.",
  "1..",
  "a@",
  "a.com'",
  "5a.b'c.,",
  "…“ ",
  "a's",
  "'a",
  "'*",
  "'s+",
  "\"",
  "(",
  ". ",
  "-",
  "\n",
  "\u{301}",
  "🇫",
  "www.a)",
  "http://(",
]

fn check(shape: Str) {
  started = Clock.monotonic()
  text = shape.repeat(size / shape.size)
  var prose = wordsplit.split(text)
  if prose.join() != text { fail Failed { name: shape, check: "unedited" } }

  tokens = prose.tokens().map(token => unicode.upper(token))
  prose.set_tokens(tokens)
  if prose.tokens() != tokens { fail Failed { name: shape, check: "set_tokens" } }
  if without_spaces(prose.join()) != tokens.join("") {
    fail Failed { name: shape, check: "edited" }
  }

  if without_spaces(wordsplit.join(tokens)) != tokens.join("") {
    fail Failed { name: shape, check: "afresh" }
  }

  check_time("{tokens.size} tokens of {shape.trim()}", started, time_limit)
}

// Mends each inch mark and the last word of a text, with a long dialogue between them.
fn check_dialogue(inch_marks: Size) {
  name = "a dialogue after {inch_marks} inch marks"
  started = Clock.monotonic()
  dialogue = "\"Yes.\"\n\n\"No.\"\n\n".repeat(20_000)
  var prose = wordsplit.split("It is 12\" wide.\n".repeat(inch_marks) + dialogue + "The end.")
  var tokens = prose.tokens()
  for line in 0..inch_marks { tokens[6 * line + 3] = "inches" }
  tokens[tokens.size - 2] = "close"
  prose.set_tokens(tokens)
  if prose.join() != "It is 12 inches wide.\n".repeat(inch_marks) + dialogue + "The close." {
    fail Failed { name, check: "edited" }
  }

  check_time(name, started, 10s)
}

// Puts new marks around every paragraph but the first, which has an apostrophe.
fn check_new_pairs(count: Size) {
  name = "{count} paragraphs with new pairs"
  started = Clock.monotonic()
  var prose = wordsplit.split("It was '99." + "\n\nHe said hello.".repeat(count))
  var edits = List<wordsplit.Edit>()
  for start in 5..prose.size() by 4 {
    for at in [start, start + 4] { edits.push(:splice(at, at, ["'"])) }
  }

  prose.apply(edits)
  if prose.join() != "It was '99." + "\n\n'He said hello.'".repeat(count) {
    fail Failed { name, check: "edited" }
  }

  check_time(name, started, time_limit)
}

fn without_spaces(text: Str) -> Text { unicode.words(text).join("") }

fn main() {
  for shape in shapes { check(shape) }
  for inch_marks in [1, 5_001] { check_dialogue(inch_marks) }
  check_new_pairs(125_000)
}
