// Edits long, varied documents all over, as a tool would. Past 500 changed tokens the diff library
// takes shortcuts, and a whole list still has to give the same text as its edits by position.
import random
import wordsplit

const common_words: List<Text> = [
  "the", "the", "the", "The", "a", "of", "and/or", "it", "don't", "it's", "Dr.", "$3.50", "10%",
]

const syllables: List<Text> = ["ba", "ke", "li", "mo", "nu", "ré", "sa", "ti", "vo", "wen"]
const phrase_endings: List<Text> = ["", ".", ".", ",", "?", "!", ";", " ,", "—", " —", "..."]

const brackets: List<(Text, Text)> = [
  ("\"", "\""),
  ("\"", "\""),
  ("'", "'"),
  ("“", "”"),
  ("(", ")"),
  ("( ", " )"),
  ("*", "*"),
]

// Most of these differ from a fresh space, so a token that's wrongly counted as edited shows.
const spaces: List<Text> = [" ", "  ", "   ", "\t", "\u{a0}", "\n"]

// Each tool leaves a list that can be read in only one way, so its edits have one right result.
// That's why none makes two sorts of edit side by side.
type Tool = drop_the | drop_commas | replace_the | add_after_a | mixed

fn Tool.edited(self, token: Str) -> List<Text> {
  match token {
    "the" | "The" if self is :drop_the => []
    "," if self is :drop_commas => []
    "/" if self is :mixed => []
    "the" if self is :replace_the | :mixed => ["that"]
    "a" if self is :add_after_a => ["a", "very"]
    "10" if self is :mixed => ["10", "odd"]
    else => [token]
  }
}

fn one_of(edit rng: random.Rng, choices: [Text]) -> Text { choices[rng.below(choices.size)] }

// With five syllables, many words occur only once, as in real prose. With two, none does.
fn word(edit rng: random.Rng, most_syllables: Size) -> Text {
  if rng.chance(0.5) { return one_of(edit rng, common_words) }
  List.filled_by(1 + rng.below(most_syllables), _ => one_of(edit rng, syllables)).join("")
}

fn phrase(edit rng: random.Rng, most_syllables: Size) -> Text {
  var text = word(edit rng, most_syllables)
  for _ in 0..rng.below(8) {
    text += one_of(edit rng, spaces) + word(edit rng, most_syllables)
  }

  text += one_of(edit rng, phrase_endings)
  (opening, closing) = brackets.get(rng.below(3 * brackets.size)) else return text
  opening + text + closing
}

// Each has about 100 tokens. No tool edits its first or last ones.
fn paragraphs(seed: u64, count: Size, most_syllables: Size) -> List<Text> {
  var rng = random.new(seed)
  List.filled_by(count, _ => {
    var text = "So "
    for _ in 0..15 {
      text += phrase(edit rng, most_syllables) + one_of(edit rng, spaces)
    }

    text + "again.\n\n"
  })
}

fn by_position(text: Str, tool: Tool) -> Text {
  var prose = wordsplit.split(text)
  for at, token in reverse prose.tokens() {
    match tool.edited(token) {
      [first, added] if first == token => prose.insert(at + 1, added)
      [first] if first == token => {}
      tokens => prose.splice(at, at + 1, tokens)
    }
  }

  prose.join()
}

data Failed { problem: Text }

// Hands back one list for all of `document`, which has just the paragraphs that are `kept`.
fn check(name: Str, document: [Text], kept: [Text], tool: Tool) {
  tokens = wordsplit.split(kept.join("")).tokens()
  if tokens.count(token => tool.edited(token) != [token]) <= 500 {
    fail Failed { problem: "{name}: there are too few edits to test the shortcuts" }
  }

  var prose = wordsplit.split(document.join(""))
  prose.set_tokens(tokens.flat_map(token => tool.edited(token)))
  joined = prose.join()
  var rest = joined[..]
  for paragraph in kept {
    expected = by_position(paragraph, tool)
    rest = rest.strip_prefix(expected) else fail Failed {
      problem: "{name}: expected\n{expected}but got\n{rest.first_bytes(expected.size)}",
    }
  }

  if rest != "" {
    fail Failed { problem: "{name}: it ends with too much whitespace" }
  }
}

fn check_documents(seed: u64, size: Size, tool: Tool) {
  name = "{tool} on {size} paragraphs from seed {seed}"
  plain = paragraphs(seed, size, most_syllables: 2)
  check("{name}, with no rare words", plain, plain, tool)

  varied = paragraphs(seed, size, most_syllables: 5)
  check(name, varied, varied, tool)

  // The headings show where the cut starts and ends, which the lists might not settle otherwise.
  (start, end) = (size / 3, size / 2)
  (first, last) = (varied[..start] + ["Interlude\n\n"], ["Finale\n\n"] + varied[end..])
  check("{name}, with a cut", first + varied[start..end] + last, first + last, tool)
}

// In two copies of a document, no word occurs just once. The first copy loses a passage.
fn check_copies(seed: u64, size: Size, start: Size, end: Size, tool: Tool) {
  document = paragraphs(seed, size, most_syllables: 2)
  (first, last) = (document[..start] + ["Interlude\n\n"], ["Finale\n\n"] + document[end..])
  whole = first + document[start..end] + last
  name = "{tool} on two copies from seed {seed}, without paragraphs {start} to {end}"
  check(name, whole + whole, first + last + whole, tool)
}

fn main() {
  check_copies(0, 100, 10, 30, :drop_the)
  var rng = random.new(0)
  for tool in Tool.all {
    for seed in 0..3 { check_documents(u64(seed), 600, tool) }
    check_documents(10, 5_000, tool)  // This is about 2 MB.
    for _ in 0..4 {
      start = rng.below(150)
      check_copies(u64(rng.below(1_000)), 300, start, start + 1 + rng.below(150), tool)
    }
  }
}
