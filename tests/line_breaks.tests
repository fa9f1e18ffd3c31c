import wordsplit
import ./helpers/one_edit { inserted, removed, replaced, spliced }

test "a replaced word stays on its line" {
  gap = each("\n", "\r\n", "\r", " \n\n  ", "\u{2029}")
  expect replaced("a b{gap}c d", 1, "x") == "a x{gap}c d"
  expect replaced("a b{gap}c d", 2, "x") == "a b{gap}x d"
  expect spliced("a b{gap}c d", 1, 2, ["x", "y"]) == "a x y{gap}c d"
  expect spliced("a b{gap}c d", 1, 3, ["x", "y"]) == "a x{gap}y d"
}

test "removing words leaves the widest line break among them" {
  expect removed("a b\nc", 1) == "a\nc"
  expect removed("a\nb c", 1) == "a\nc"
  expect removed("a\n\nb\r\nc", 1) == "a\n\nc"
  expect removed("a\n  b\nc", 1) == "a\nc"
  expect removed("Title\n\nBody\n", 0) == "Body\n"
}

test "a word that's inserted at a line break starts the next line" {
  expect inserted("Title\n\nbody", 1, "The") == "Title\n\nThe body"
  expect inserted("Title\n\nbody", 1, "(") == "Title\n\n(body"
}

test "an insertion that starts with a closing mark continues the line" {
  expect inserted("Hello\n\nBye", 1, ".") == "Hello.\n\nBye"
  expect spliced("Hello\n\nBye", 1, 1, [",", "Ann", "."]) == "Hello, Ann.\n\nBye"
}

test "words that are inserted where others were removed take their line" {
  var prose = wordsplit.split("Dear Bob\n\nHello")
  prose.remove(1)
  prose.insert(1, "Ann")
  prose.insert(2, "Lee")
  expect prose.join() == "Dear Ann Lee\n\nHello"
}

test "a line break moves past a mark that clings across it" {
  expect replaced("a\nb c", 1, ",") == "a,\nc"
  expect replaced("a b\nc", 1, "(") == "a\n(c"
}

test "a line break gives way if it could only move into unedited text" {
  expect removed("a\nb. c", 1) == "a. c"
  expect replaced("a (\nb", 2, "x") == "a (x"
}

test "a line break before an unedited closing mark isn't repeated" {
  expect replaced("a\n) b", 2, "x") == "a\n) x"
}

test "spaces() returns the whitespace that joining would put" {
  var prose = wordsplit.split(" a  b\nc\n")
  expect prose.spaces() == [" ", "  ", "\n", "\n"]
  prose.replace(2, ".")
  expect prose.spaces() == [" ", "  ", "", "\n"]
  prose.splice(0, 3, [])
  expect prose.spaces() == [" \n"]
}
