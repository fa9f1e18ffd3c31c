import unicode
import wordsplit
import ./helpers/one_edit { spliced }

fn split_at_spaces(tokens: Str) -> List<Text> { unicode.words(tokens).map(token => copy token) }

fn rewritten(text: Str, tokens: Str) -> Text {
  var prose = wordsplit.split(text)
  prose.set_tokens(split_at_spaces(tokens))
  prose.join()
}

test "a new list changes the spacing only where it differs" {
  expect rewritten("a  b ,c  d\te  f  g", "new a b , c x e g") == "new a  b ,c x e g"
  expect rewritten(" a  b\n", "") == " \n"
}

test "setting the same tokens changes nothing" (text: Text) {
  var prose = wordsplit.split(text)
  prose.set_tokens(prose.tokens())
  expect prose.join() == text
}

test "changing every word keeps the lines and the marks as they were" {
  text = "Title\n\n\"Don't,\" he said — *twice*.\n  It's 5 € (or $6).\n"
  var prose = wordsplit.split(text)
  prose.set_tokens(prose.tokens().map(token => unicode.upper(token)))
  expect prose.join() == unicode.upper(text)
}

test "a new closing quotation mark isn't taken for an old opening one" {
  expect rewritten("\"A\" x \"B\" z", "\" C \" B z") == "\"C\" B z"
}

test "a list with a bad token is refused" {
  var prose = wordsplit.split("a  b")
  expect prose.set_tokens(["a", ""]) fails :empty_token
  expect prose.join() == "a  b"
  expect wordsplit.join(["a b"]) fails :whitespace_in_token("a b")
}

test "tokens with no original are joined naturally" {
  expect wordsplit.join(split_at_spaces("do n't stop , please .")) == "don't stop, please."
  expect wordsplit.join([]) == ""
}

test "ordinary prose survives losing all of its spacing" {
  text = each(
    "\"I can't,\" said Dr. Lee (who'd paid $3.50, or 10%), \"and I won't!\"",
    "She said, \"He yelled 'stop' twice.\" Then—nothing... Why?",
    "The dogs' bowls aren't at https://example.com/a?b=1; ask ann@example.com.",
    "¿Qué? “It’s ‘fine’,” and/or [sic], e.g. the U.S.'s #1 hit.",
  )

  expect wordsplit.join(wordsplit.split(text).tokens()) == text
}

test "a change of case doesn't move words to another line" {
  expect rewritten("Using a trait\n\nA trait is", "USING A TRAIT A TRAIT IS")
    == "USING A TRAIT\n\nA TRAIT IS"
  expect rewritten("Using a trait\n\nA trait is", "ON USING A TRAIT A TRAIT IS")
    == "ON USING A TRAIT\n\nA TRAIT IS"
}

// Makes splices in a text's list of tokens, and hands the whole list back once. Their positions are
// in order, and refer to the unedited list.
fn handed_back(text: Str, splices: [(Size, Size, Str)]) -> Text {
  var prose = wordsplit.split(text), tokens = prose.tokens()
  for (start, end, added) in reverse splices {
    tokens.replace_range(start, end, split_at_spaces(added))
  }

  prose.set_tokens(tokens)
  prose.join()
}

test "replacing a straight mark leaves the later quotations alone" {
  dialogue = "\n\n\"Is it really so wide?\"\n\n\"Yes, I measured it.\"\n"
  expect handed_back("It is 12\" wide.{dialogue}", [(3, 4, "inches")])
    == "It is 12 inches wide.{dialogue}"
  expect handed_back("The dogs' bowls.\n\n'Yes.'\n\n'No.'\n", [(1, 3, "dog 's")])
    == "The dog's bowls.\n\n'Yes.'\n\n'No.'\n"
}

test "supplying a missing mark leaves the later quotations alone" {
  expect handed_back("\"Wait, she said.\n\"Why?\"\n\"Look.\"\n\"Oh!\"", [(3, 3, "\"")])
    == "\"Wait,\" she said.\n\"Why?\"\n\"Look.\"\n\"Oh!\""
}

test "dropping a stray mark leaves the later quotations alone" {
  expect handed_back(`Pick" one of "a", "b" or "c".`, [(1, 2, "")])
    == `Pick one of "a", "b" or "c".`
}

test "the quotations between two edits are left alone" {
  dialogue = "\n\"Yes.\"\n\"No.\"\n\"Why?\"\n"
  two_marks = "It is 12\" wide.{dialogue}It is 9\" tall."
  expect handed_back(two_marks, [(3, 4, "inches"), (21, 22, "inches")])
    == "It is 12 inches wide.{dialogue}It is 9 inches tall."
  expect handed_back("It is 12\" wide.{dialogue}The end.", [(3, 4, "inches"), (19, 20, "close")])
    == "It is 12 inches wide.{dialogue}The close."
}

// Expects a whole list to give what its splices give by position, with or without edits to the
// paragraphs around the text.
fn expect_as_by_position(text: Str, splices: [(Size, Size, Str)]) {
  opening = "It is 12\" \"wide\".\n\n"
  offset = wordsplit.split(opening).size()
  var by_list = wordsplit.split("{opening}{text}\n\nThe end"), by_position = copy by_list
  if each(false, true) { by_position.replace(by_position.size() - 1, "close") }
  for (start, end, added) in reverse splices {
    by_position.splice(offset + start, offset + end, split_at_spaces(added))
  }

  if each(false, true) { by_position.replace(3, "inches") }
  by_list.set_tokens(by_position.tokens())
  expect by_list.join() == by_position.join()
}

test "of equal neighbors, the last is the one that was dropped or added" {
  expect handed_back("in the\nthe  end", [(1, 2, "")]) == "in the\nend"
  expect_as_by_position("a  b\tb  c", [(2, 3, "")])
  expect_as_by_position("a  b  c", [(2, 2, "b")])
  expect_as_by_position("a  b\tc  b  c  d", [(3, 5, "")])
  expect_as_by_position("\"Yes.\"\n\"Why?", [(4, 5, "")])
  expect_as_by_position("\"Yes.\"\nWhy?\"", [(4, 4, "\"")])
}

// The README gives this as a limit.
test "a dropped passage that starts like the next one leaves its first token" {
  text = "One.\n\nThe cat sat.\n\nThe dog ran."
  expect handed_back(text, [(2, 6, "")]) == "One.\n\nThe\n\ndog ran."
  expect spliced(text, 2, 6, []) == "One.\n\nThe dog ran."
}

test "a whole list tells apart neighbors that differ in case" {
  at = each(1, 2)
  expect_as_by_position("so  The\tthe  cat", [(at, at + 1, "")])
}

test "a dropped heading isn't taken for the same words in another case" {
  expect handed_back("One.\n\nBIG DOGS\n\nBig  dogs bark.", [(2, 4, ""), (6, 7, "often howl")])
    == "One.\n\nBig  dogs often howl."
}

test "a mark that's replaced isn't taken for its equal neighbor" {
  at = each(3, 4)
  expect_as_by_position("\"Yes.\"\n\"Why?\"", [(at, at + 1, "*")])
}

test "a stretch that's left alone isn't matched with its like in a removed one" {
  expect_as_by_position("A 9\" nail fell!\n\"Why?\"", [(0, 6, "")])
  expect_as_by_position("I saw a cat!\na  cat  ran", [(0, 5, each("", "So"))])
}

test "a pair of marks is dropped or added between other quotations" {
  mark = each("\"", "'")
  (first, last) = ("{mark}Yes.{mark}\n", "\n{mark}Oh!{mark}")
  expect_as_by_position("{first}{mark}Why?{mark}{last}", [(4, 5, ""), (7, 8, "")])
  expect_as_by_position("{first}Why?{last}", [(4, 4, mark), (6, 6, mark)])
}

test "curly marks that move to the next word still face it" {
  expect rewritten("a “big” dog here", "a big “ dog ” here") == "a big “dog” here"
}

test "marks that change their style keep their sides, with another edit beside them" {
  expect rewritten("“Yes”\n\n“No”", `" Yes . " " No . "`) == "\"Yes.\"\n\n\"No.\""
  expect rewritten("'Yes'\n\n'No'", "‘ Yes . ’ ‘ No . ’") == "‘Yes.’\n\n‘No.’"
}
