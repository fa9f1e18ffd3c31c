// Checks which way new straight quotation marks face, when there are odd marks around them.
import wordsplit { Edit }
import ./helpers/drawing { pick, prose_of }
import ./helpers/one_edit { applied, spliced }

fn afresh(text: Str) -> Text { wordsplit.join(wordsplit.split(text).tokens()) }

test "a mark that starts the text takes its turn, though an odd one comes later" {
  text = each("'No,' she said. 'Go,' he said. The boys' dog left.", `"Hi," he said. "Go on.`)
  expect afresh(text) == text
}

// The README gives this as a limit.
test "a straight mark that starts the text opens, even where it's the odd one" {
  expect afresh("'Cause he said 'hi' to me") == "'Cause he said' hi 'to me"
}

const sentences: List<Text> = [
  "'No,' she said.", "He said 'go on'.", "('Why?' he said.)", "It rained.",
]

test "any dialogue comes out as written, whatever odd mark follows it" (numbers: List<u8>) {
  (mark, odd_one) = each(
    ("'", "The boys' dog left."),
    ("'", "It was the boys'."),
    ("'", "'Go on."),
    ("\"", "\"Go on."),
    ("`", "`Go on."),
  )
  text = numbers.map(number => pick(sentences, number).replace("'", mark) + " ").join("") + odd_one
  expect afresh(text) == text
}

const pieces: List<Text> = ["'", "'", "\"", "go", "boys", ",", "(", ")", "—"]

test "a word in front of the first mark changes nothing after it" (numbers: List<u8>) {
  tokens: List<Text> = [each("'", "\""), "No"] + numbers.map(number => pick(pieces, number))
  expect wordsplit.join(["So"] + tokens) == "So " + wordsplit.join(tokens)
}

// In `marked`, each token to be inserted stands between < and >. Expects a batch, single edits and
// a whole list each to give that text.
fn expect_as_marked(marked: Str) {
  var text = "", edits = List<Edit>()
  for index, part in marked.split_in(ascii_set("<>")).list() {
    if index % 2 == 0 {
      text.add(part)
    } else {
      at = wordsplit.split(text).size()
      edits.push(:splice(at, at, wordsplit.split(part).tokens()))
    }
  }

  var at_once = wordsplit.split(text), singly = copy at_once, by_list = copy at_once
  at_once.apply(edits)
  for change in reverse edits {
    if change is :splice(start, end, tokens) { singly.splice(start, end, tokens) }
  }

  by_list.set_tokens(at_once.tokens())
  expected = marked.replace("<", "").replace(">", "")
  expect at_once.join() == expected
  expect singly.join() == expected
  expect by_list.join() == expected
}

test "a mark in another paragraph doesn't turn a new pair around" {
  rest = each(".", " to me.\n\nThe boys' dog left.")
  expect spliced("It was '99.\n\nHe said hello{rest}", 7, 8, ["'", "hello", "'"])
    == "It was '99.\n\nHe said 'hello'{rest}"
  expect_as_marked("It was '99.\n\nHe said <'>hello<'>{rest}")
  expect spliced("\"It was late.\n\nHe said hello.", 7, 8, ["\"", "hello", "\""])
    == "\"It was late.\n\nHe said \"hello\"."
}

test "a new pair interrupts a quotation that opens and closes in its paragraph" {
  expect spliced("It was '99.\n\n'Go home now.'", 8, 8, [",", "'", "he", "said", ",", "'"])
    == "It was '99.\n\n'Go home,' he said, 'now.'"
  expect_as_marked("'Go\nhome,<'> he said, <'>and<'> (a sigh) <'>stay\nthere.'")
}

test "a backtick interrupts a quotation as the other straight marks do" {
  expect spliced("He said `go home now` twice.", 5, 5, [",", "`", "I", "think", ",", "`"])
    == "He said `go home,` I think, `now` twice."
}

test "two new marks aren't a pair if each comes before a closing mark" {
  expect applied("It is 6, or 7.", [:splice(3, 3, ["\""]), :splice(6, 6, ["\""])])
    == `It is 6", or 7".`
}

test "a new pair opens and then closes where its paragraph has no quotation to interrupt" {
  expect_as_marked(
    each(
      "'One.\n\nHe said <'>hello<'> to me.\n\nTwo.'",
      "It was '99. He said <'>hello<'>.",
      "He says <'>hello<'> to the boys' dog.",
      "He said <'>the boys' dog<'> to me.",
      "He said <'>the boys' dog.<'>\n\nThe girls' cat left.",
      "It was '99.\n\n<'>It was '98,<'> he said.",
      "It was '99.\n\n<'>No,<'> she said. The boys<'> dog left.",
      "It was '99.\n\nHe said <'>hello.<'>\n\nThe boys<'> dog left.",
      "I wrote <'>he said 'hi' twice<'> there.",
      "Dogs\n\n<'>He said 'hi' to cats<'> there.",
      "Type <'>?<'> for help.",
      "The <'>(<'> sign opens.",
    )
  )
}

test "marks that aren't a pair in one paragraph still go by the marks around them" {
  expect_as_marked(
    each(
      "'One.\n\nTwo,<'> he said.",
      "He said, <'>One.\n\nTwo,<'> and left.",
      "'One.<'>\n\n<'>Two.'",
      "'One<'.>\n\n<'>Two'.",
      "'One.<'>\n\nHe said, 'Two.<'>\n\nThree.",
      "'Hi,<'> he said. 'Go,<'> she said.",
      "So <'>Yes' he said. <'>Go,' she said.",
      "So <'>Hi,' he said <'>twice<'> and 'Go<'> too.",
      "The dogs<'> bowls say 'hi' to the cats<'> toys.",
      "'One.\n\nTwo.<'>\n\nHe said <'>hello<'> to me.",
      "'One.\n\nHe said <'>hello<'> to me.\n\nTwo,<'> he said.",
    )
  )
}

test "a whole list's new pairs stay in their paragraphs, beside words that it replaces" {
  (before, after) = each(
    ("It was '99.\n\nI said hi.\n\nHe left.", "It was '99.\n\nI said 'hi.'\n\nShe left."),
    ("I said hi.\n\nHe said go.\n\nHe left.", "I said 'hi.'\n\nShe said 'go.'\n\nShe left."),
    (
      "Hi, I said!\n\nGo, he said!\n\nNo, I said!",
      "'Hi,' I said.\n\n'Go,' he said.\n\n'No,' I said.",
    ),
    ("— Hi.\n\n— Go.\n\n— No, I said.", "'Hi.'\n\n'Go.'\n\n'No,' I said."),
  )
  var prose = wordsplit.split(before)
  prose.set_tokens(wordsplit.split(after).tokens())
  expect prose.join() == after
}

const odd_paragraphs: List<Text> = [
  "It was '99.",
  "So 'it was late.",
  "The boys' dog left.",
  "That's all,' he said.",
  "Rock ' roll",
  "The dogs",
]

const blank_lines: List<Text> = ["\n\n", "\r\n\r\n", "\n \n\n  "]

type Paragraph = odd(u8) | quoted(u8, u8)

// Marks a new pair around any of a sentence's tokens, even its first and its last.
fn with_a_pair(first: u8, count: u8) -> Text {
  var tokens: List<Text> = ["He", "says", "yes", "twice", "."]
  start = Int(first) % 4
  tokens[start] = "<'>" + tokens[start]
  tokens[start + Int(count) % (tokens.size - start)].add("<'>")
  tokens.join(" ").replace(" .", ".")
}

test "each paragraph's new pair opens and closes, among any odd marks" (
  paragraphs: List<Paragraph>,
  blank: u8,
) {
  texts = paragraphs.first_items(8).map(paragraph => match paragraph {
    :odd(number) => pick(odd_paragraphs, number)
    :quoted(first, count) => with_a_pair(first, count)
  })

  expect_as_marked(texts.join(pick(blank_lines, blank)).replace("'", each("'", "\"", "`")))
}

// Puts a mark before or after a token, on that token's line.
fn add_mark(edit prose: wordsplit.Prose, at: Int, is_after: Bool) {
  token = prose.tokens()[at]
  prose.splice(at, at + 1, if is_after { [token, "'"] } else { ["'", token] })
}

test "any paragraph with new marks is spaced as if it stood alone" (
  texts: [List<u8>; 3],
  own_marks: [(u8, Bool); 3],
  other_marks: List<(u8, Bool)>,
) {
  (before, own, after) = (prose_of(texts[0]), "A {prose_of(texts[1])} z", prose_of(texts[2]))
  var alone = wordsplit.split(own.replace("\n", " "))
  var among = wordsplit.split("{before} dogs\n\n{alone.join()}\n\nSo {after}")
  var offset = wordsplit.split("{before} dogs").size()
  for (position, is_after) in own_marks[..each(2, 3)] {
    at = Int(position) % alone.size()
    if alone.get(at) == "'" { return }  // It would be unclear which of the two is the new one.
    add_mark(edit alone, at, is_after)
    add_mark(edit among, offset + at, is_after)
  }

  for (position, is_later) in other_marks.first_items(4) {
    if is_later {
      add_mark(edit among, among.size() - 1, false)
    } else {
      add_mark(edit among, Int(position) % offset, false)
      offset += 1
    }
  }

  // An old mark that only pairing can settle still takes its turn in the whole text.
  (tokens, spaces_among, spaces_alone) = (alone.tokens(), among.spaces(), alone.spaces())
  for at in 1..alone.size() {
    are_both_straight = tokens[at - 1..at + 1].all(token => token[0] is '\'' | '"')
    if not are_both_straight { expect spaces_among[offset + at] == spaces_alone[at] }
  }
}
