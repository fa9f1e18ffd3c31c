// Repeats every three characters that the rules for splitting look at, to find a look-ahead that
// takes quadratic time.
import wordsplit

const alphabet = "1aA.:'-@/(* "

data TooSlow { shape: Text }

fn time_to_split(shape: Str, repeats: Size) -> Duration {
  text = shape.repeat(repeats)
  started = Clock.monotonic()
  if wordsplit.split(text).size() > text.size { panic("no token is empty") }
  Clock.monotonic() - started
}

fn main() {
  usual = time_to_split("(a)", 15_000)
  for first in alphabet.chars {
    for second in alphabet.chars {
      for third in alphabet.chars {
        // A short run can be slow by chance, so it only picks the shapes to try at length.
        shape = "{first}{second}{third}"
        if time_to_split(shape, 15_000) > usual * 3 and time_to_split(shape, 200_000) > 10s {
          fail TooSlow { shape }
        }
      }
    }
  }
}
