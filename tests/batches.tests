import wordsplit { BatchError, Edit, Reason }
import ./helpers/one_edit { applied }

test "positions count in the tokens as they stood, whatever the batch's order" {
  var edits: List<Edit> = [:splice(2, 6, []), :splice(7, 8, ["fox"])]
  if each(false, true) { edits.reverse() }
  var prose = wordsplit.split("One.\n\nThe cat sat.\n\nThe dog ran.")
  prose.apply(edits)
  expect prose.join() == "One.\n\nThe fox ran."
  expect prose.spaces() == ["", "", "\n\n", " ", " ", "", ""]
}

test "insertions at one place keep their order, and come before a replacement" {
  edits: List<Edit> = [
    :splice(3, 4, ["stay"]),
    :splice(4, 4, [",", "please"]),
    :splice(2, 3, ["not"]),
    :splice(3, 3, ["ever"]),
    :splice(3, 3, ["really"]),
  ]
  expect applied("We don't go.", edits) == "We do not ever really stay, please."
}

test "an empty batch does nothing, and nor does an insertion of no tokens" {
  text = each("", " \n", "a  b ,c\n")
  expect applied(text, []) == text
  expect applied("a  b  c  d", [:splice(0, 2, []), :splice(1, 1, [])]) == "c  d"
}

fn expect_refusal(edits: [Edit], index: Size, reason: Reason) {
  var prose = wordsplit.split("We don't go.")
  refusal: BatchError? = {
    prose.apply(edits)
    none
  } catch error {
    error
  }

  expect refusal == BatchError { index, reason }
  expect prose.join() == "We don't go."
}

test "edits clash if they share a token, or one inserts inside the other" {
  expect_refusal([:splice(0, 1, ["I"]), :splice(1, 3, []), :splice(2, 2, ["x"])], 2, :clash)
  expect_refusal([:splice(2, 2, ["x"]), :splice(1, 3, [])], 1, :clash)
  expect_refusal([:splice(0, 2, []), :splice(1, 3, [])], 1, :clash)
  expect_refusal([:splice(0, 1, ["We"]), :splice(0, 1, ["We"])], 1, :clash)
}

test "a move clashes if it lands inside a run, even its own" {
  expect_refusal([:move_before(1, 3, 2)], 0, :clash)
  expect_refusal([:move_after(1, 3, 1)], 0, :clash)
  expect_refusal([:splice(1, 3, []), :move_after(0, 1, 1)], 1, :clash)
  expect_refusal([:move_after(1, 3, 4), :move_before(2, 3, 0)], 1, :clash)
}

test "a move needs a token to go by, even if it's empty" {
  expect_refusal([:move_before(0, 1, 5)], 0, :bad(:out_of_range))
  (end, outside) = (each(0, 1), each(-1, 5, Int.min_value(), Int.max_value()))
  expect_refusal([:move_after(0, end, outside)], 0, :bad(:out_of_range))
}

test "a batch's error names the first edit that's at fault" {
  spaced: Reason = :bad(:whitespace_in_token("a b"))
  expect_refusal([:splice(0, 1, ["I"]), :splice(0, 0, ["a b"]), :splice(4, 6, [])], 1, spaced)
  expect_refusal([:splice(0, 2, []), :splice(1, 3, []), :splice(4, 6, [])], 1, :clash)
  expect_refusal([:splice(0, 2, []), :splice(1, 3, [""])], 1, :bad(:empty_token))
  expect_refusal([:splice(2, 1, [""])], 0, :bad(:out_of_range))

  outside = each(-1, 6, Int.min_value(), Int.max_value())
  expect_refusal([:splice(outside, outside, [])], 0, :bad(:out_of_range))
}

test "a batch's refusal says which edit it's about" {
  (clash, empty) = (BatchError { index: 2, reason: :clash }, Reason.bad(:empty_token))
  expect "{clash}" == "edit 2: it clashes with itself or an earlier edit"
  expect "{BatchError { index: 0, reason: empty }}" == "edit 0: a token can't be empty"
}
