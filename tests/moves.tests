import wordsplit { Edit }
import ./helpers/one_edit { applied }

test "an empty move does nothing, even inside another edit" {
  expect applied("a  b\nc", [:move_before(1, 1, 0), :move_after(3, 3, 0)]) == "a  b\nc"
  expect applied("a  b  c  d", [:splice(0, 2, []), :move_after(1, 1, 0)]) == "c  d"
}

test "a moved passage joins the line of the token that was named" {
  expect applied("x  y a\nb", [:move_after(0, 2, 2)]) == "a x  y\nb"
  expect applied("x  y a\nb", [:move_before(0, 2, 3)]) == "a\nx  y b"
  expect applied(" a b, c\n", [:move_after(2, 4, 0)]) == " a, c b\n"
  expect applied(" a b, c\n", [:move_before(3, 4, 0)]) == " c a b,\n"
}

test "a moved passage takes its line breaks along, and leaves a gap as a removal would" {
  expect applied("a b\n  c d e", [:move_after(1, 3, 4)]) == "a\n  d e b\n  c"
  expect applied("a b\n\nc d", [:move_after(1, 2, 3)]) == "a\n\nc d b"
}

test "a destination stays where it was, though its token is moved or removed" {
  text = "One. Two.\n\nThree. Four."
  expect applied(text, [:move_after(2, 4, 7), :move_after(6, 8, 3)]) == "One. Four.\n\nThree. Two."
  expect applied(text, [:splice(4, 6, []), :move_before(0, 2, 4)]) == "Two.\n\nOne. Four."
}

test "a passage that's moved beside one of its own end tokens stays where it was" {
  var prose = wordsplit.split("a\n\nb c\nd")
  prose.apply([:splice(1, 3, ["x", "y"])])
  prose.apply([each(Edit.move_before(1, 3, 1), Edit.move_after(1, 3, 2))])
  expect prose.join() == "a\n\nx y\nd"
}

test "at one place, passages put after a token come first, and a replacement last" {
  edits: List<Edit> = [
    :splice(1, 2, ["B"]),
    :move_before(2, 3, 1),
    :splice(1, 1, ["new"]),
    :move_after(5, 6, 0),
    :move_before(3, 4, 1),
    :move_after(4, 5, 0),
  ]
  expect applied("a\nb w x y z", edits) == "a z y\nw new x B"
}

test "moved quotation marks face as they did" {
  expect applied(`A "big" dog.`, [:move_before(1, 2, 4), :move_after(3, 4, 4)]) == `A big "dog".`
}

test "moved marks face as they did, even if only their neighbors had decided that" {
  var prose = wordsplit.split("a b c d")
  prose.apply([:splice(2, 2, ["\""]), :splice(3, 3, ["\""])])
  prose.apply([:move_after(4, 5, 0)])
  expect prose.join() == `a" b "c d`

  prose = wordsplit.split("pay 5 or ten")
  prose.insert(1, "$")
  prose.apply([:move_before(1, 2, 4)])
  expect prose.join() == "pay 5 or $ten"
}

test "a moved mark keeps its side through later edits, but doesn't pass it on to a new one" {
  var prose = wordsplit.split(`so "Wait—" he said`)
  prose.apply([:move_before(4, 5, 1)])
  expect prose.join() == `so" "Wait— he said`
  prose.set_tokens(["oh", "\"", "\"", "Wait", "—", "she", "said"])
  expect prose.join() == `oh" "Wait— she said`

  prose = wordsplit.split(`"a b c`)
  prose.apply([:move_after(0, 1, 1)])
  prose.splice(1, 2, ["\"", "x", "\""])
  expect prose.join() == `a "x" b c`
}

test "a mark that only pairing can settle pairs with those that were moved too" {
  expect applied(`so cats"cats*"[`, [:move_before(1, 5, 0)]) == `cats"cats*so"[`
}

test "a moved bracket doesn't touch a word other than its own" {
  expect applied("the author(s) book", [:move_after(2, 5, 5)]) == "the author book (s)"
}

test "an edited passage that's moved takes along the spacing that it had by then" {
  var prose = wordsplit.split("so a\nb c d")
  prose.apply([:splice(2, 3, [","]), :splice(4, 4, ["new"])])
  expect prose.join() == "so a,\nc new d"
  prose.apply([:move_after(2, 5, 5)])
  expect prose.join() == "so a\nd,\nc new"
}

test "a word takes the line of one that was removed, whatever was moved since" {
  var prose = wordsplit.split("Dear Bob\n\nHello there")
  prose.apply([:splice(1, 2, []), :move_before(3, 4, 2)])
  prose.insert(1, "Ann")
  expect prose.join() == "Dear Ann\n\nthere Hello"
}

test "a word takes the line of one that's moved away, but only in the same batch" {
  text = "Dear Bob\n\nHello"
  expect applied(text, [:move_after(1, 2, 2), :splice(1, 1, ["Ann"])]) == "Dear Ann\n\nHello Bob"

  var prose = wordsplit.split(text)
  prose.apply([:move_after(1, 2, 2)])
  prose.insert(1, "Oh")
  expect prose.join() == "Dear\n\nOh Hello Bob"
}
