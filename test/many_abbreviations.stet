// Splits large texts with large lists of abbreviations, in shapes that would take a careless search
// the text's size times the list's.
import wordsplit
import ./helpers/checks { Failed, check_time }

const time_limit = 10s

// `expected` has a | after each token.
fn check(name: Str, text: Str, abbreviations: [Text], expected: Str) {
  started = Clock.monotonic()
  prose = wordsplit.split(text, abbreviations)
  check_time(name, started, time_limit)
  if prose.tokens().join("|") + "|" != expected { fail Failed { name, check: "tokens" } }
}

fn main() {
  check(
    "a style guide",
    "Go to Apt. 4 now.\n".repeat(100_000),
    List.filled_by(10_000, number => "Apt{number}.") + ["Apt."],
    "Go|to|Apt.|4|now|.|".repeat(100_000),
  )

  text = "ab/".repeat(600_000)
  as_usual = "ab|/|".repeat(600_000)
  long = "ab/".repeat(100_000)
  check("long entries that nearly match", text, [long + "x", "x" + long], as_usual)

  nested = List.filled_by(2_000, index => "ab/".repeat(index + 1))
  check("nested entries", text, nested, ("ab/".repeat(2_000) + "|").repeat(300))
  check("entries that start inside a token", text, nested.map(entry => "b/" + entry), as_usual)
  check("entries that end inside a token", text, nested.map(entry => entry + "a"), as_usual)
}
