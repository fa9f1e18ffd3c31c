// Repeats every three characters that the rules for splitting look at, and each with an address, to
// find a look-ahead that takes quadratic time.
import wordsplit

const alphabet = "1aA.:'-@/(* "
const addresses: List<Text> = ["a.com", "a.Com", "a@b.c", "www.a", "a://b", "xn--a.b"]

data TooSlow { shape: Text }

fn time_to_split(shape: Str, size: Size) -> Duration {
  text = shape.repeat(size / shape.size)
  started = Clock.monotonic()
  if wordsplit.split(text).size() > text.size { panic("no token is empty") }
  Clock.monotonic() - started
}

fn main() {
  var shapes = List<Text>()
  for first in alphabet.chars {
    for address in addresses { shapes.push("{first}{address}") }
    for second in alphabet.chars {
      for third in alphabet.chars { shapes.push("{first}{second}{third}") }
    }
  }

  // A short run can be slow by chance, so it only picks the shapes to try at length.
  usual = time_to_split("(a)", 45_000)
  for shape in shapes {
    if time_to_split(shape, 45_000) > usual * 3 and time_to_split(shape, 600_000) > 10s {
      fail TooSlow { shape }
    }
  }
}
