import wordsplit { Edit }
import ./helpers/one_edit { applied }

test "a moved line is parted from its new neighbor by the narrower of its two spaces" {
  text = "Shop:\n\n- eggs\n- milk\n- tea\n\nDone.\n"
  expect applied(text, [:move_before(6, 8, 2)]) == "Shop:\n\n- tea\n- eggs\n- milk\n\nDone.\n"
  expect applied(text, [:move_after(2, 4, 7)]) == "Shop:\n\n- milk\n- tea\n- eggs\n\nDone.\n"
}

test "if a moved line's two spaces have as many line breaks, the later goes with it" {
  expect applied("a\n  b\r\nc\n\nd", [:move_after(1, 2, 3)]) == "a\r\nc\n\nd\r\nb"
}

test "the whitespace at the text's ends stays put when a line is moved" {
  expect applied("\na\n\nb\n\n\nc\n", [:move_after(0, 1, 2)]) == "\nb\n\n\nc\n\na\n"
  expect applied(" a\nb\n\nc", [:move_before(2, 3, 0)]) == " c\n\na\nb"
}

test "whole lines that are put inside a line join it, and so does part of a line" {
  expect applied("a b\n\nc", [:move_after(2, 3, 0)]) == "a c b"
  expect applied("a b\n\nc", [:move_before(2, 3, 1)]) == "a c b"
  expect applied("a\n\nb c", [:move_before(2, 3, 0)]) == "c a\n\nb"
}

test "a moved paragraph can be moved back, or edited by a whole list" {
  text = "One.\n\n\"Two,\"  she\nsaid.\n\nThree.\n"
  var prose = wordsplit.split(text)
  prose.apply([:move_before(2, 9, 0)])
  expect prose.join() == "\"Two,\"  she\nsaid.\n\nOne.\n\nThree.\n"

  var back = copy prose
  back.apply([:move_before(0, 7, 9)])
  expect back.join() == text

  prose.set_tokens(prose.tokens().map(token => match token {
    "said" => "wrote"
    "Three" => "Four"
    else => token
  }))

  expect prose.join() == "\"Two,\"  she\nwrote.\n\nOne.\n\nFour.\n"
}

test "lines stay whole among other things that arrive at the same place" {
  text = "a\n\nb\nc\n\n\nd e"
  expect applied(text, [:move_after(1, 2, 4), :move_after(2, 3, 4)]) == "a\n\n\nd e\nb\nc"
  expect applied(text, [:move_after(1, 2, 4), :move_after(3, 4, 4)]) == "a\n\nc\n\n\ne\nb\nd"
  expect applied(text, [:move_before(4, 5, 0), :move_before(2, 3, 0)]) == "e\nc\na\n\nb\n\n\nd"
  expect applied(text, [:splice(1, 1, ["x"]), :move_before(2, 3, 1)]) == "a\n\nx\nc\nb\n\n\nd e"
  expect applied(text, [:splice(5, 5, ["x"]), :move_after(2, 3, 4)]) == "a\n\nb\n\n\nd e\nc\nx"
  expect applied(text, [:splice(1, 1, [",", "x"]), :move_before(2, 3, 1)])
    == "a, x\n\nc\nb\n\n\nd e"
}

test "a line stays whole where the line that it was put beside is removed" {
  expect applied("a\nb\nc\nd", [:splice(1, 2, []), :move_before(3, 4, 1)]) == "a\nd\nc"
}

// That marks cling next to an edit is a rule that must always hold.
test "a closing mark clings even at the start of a whole line" {
  expect applied("a\n) b\nc", [:move_after(1, 3, 3)]) == "a\nc) b"
}

test "neighbors that come together again have their old spacing, for later edits too" {
  var prose = wordsplit.split("a\nb c\n\nd")
  prose.apply([:move_after(1, 2, 3)])
  prose.apply([:move_after(3, 4, 0)])
  expect prose.join() == "a\nb c\n\nd"
  prose.replace(1, "x")
  expect prose.join() == "a\nx c\n\nd"
}
