import wordsplit
import ./helpers/one_edit { inserted, removed, replaced, spliced }

// Puts a mark before the token at `start`, and another before the one at `end`.
fn quoted(text: Str, start: Int, end: Int, opening: Str, closing: Str) -> Text {
  var prose = wordsplit.split(text)
  prose.insert(end, closing)
  prose.insert(start, opening)
  prose.join()
}

test "a new pair of quotation marks opens and closes" {
  (opening, closing) =
    each(("\"", "\""), ("'", "'"), ("`", "`"), ("“", "”"), ("‘", "’"), ("«", "»"))
  expect quoted("she says yes now", 2, 3, opening, closing) == "she says {opening}yes{closing} now"
  expect quoted("yes.", 0, 2, opening, closing) == "{opening}yes.{closing}"
}

test "an original quotation mark keeps its side" {
  expect replaced("say \"hi\" now", 2, "bye") == "say \"bye\" now"
  expect inserted("say \"hi\" now", 1, "just") == "say just \"hi\" now"
  expect inserted("say \"hi\" now", 4, "right") == "say \"hi\" right now"
  expect replaced("so \"'Hi,'\" he said", 3, "Bye") == "so \"'Bye,'\" he said"
  expect replaced("a 6\" nail and a 2\" pin", 6, "3") == "a 6\" nail and a 3\" pin"
  expect replaced("sagt „ja“ dazu", 2, "nein") == "sagt „nein“ dazu"
}

test "a quotation mark keeps its side when its partner is removed" {
  expect spliced("say \"hi there\" now", 1, 4, ["bye"]) == "say bye\" now"
}

test "a quotation mark that's replaced by another keeps its side" {
  expect replaced("just 'cause", 1, "’") == "just ’cause"
  expect replaced("the dogs’ bowls", 2, "'") == "the dogs' bowls"
  expect replaced("“Hi there” he said", 3, "\"") == "“Hi there\" he said"
}

test "a mark that the original's spacing doesn't settle is paired" {
  expect replaced("so \"Wait—\" he said", 5, "she") == "so \"Wait—\" she said"
  expect replaced("he said,\"Hi\" twice", 2, ":") == "he said: \"Hi\" twice"
  expect replaced("say \" hi \" now", 2, "bye") == "say \"bye\" now"
}

test "new marks inside a quotation interrupt it, and those of another family nest" {
  expect spliced("\"Yes, go on\"", 3, 3, ["\"", "he", "said", ",", "\""])
    == "\"Yes,\" he said, \"go on\""
  expect quoted("\"a big dog\"", 2, 3, "'", "'") == "\"a 'big' dog\""
}

test "a new mark closes a quotation that was left open" {
  expect inserted("\"Hi there he said", 3, "\"") == "\"Hi there\" he said"
}

test "a stray opening mark doesn't turn a new pair inside out" {
  expect quoted("'cause he says hi now", 4, 5, "'", "'") == "'cause he says 'hi' now"
}

test "a lone apostrophe after an s is a possessive" {
  expect inserted("the dogs bowls", 2, "'") == "the dogs' bowls"
  expect inserted("'the dogs bowls'", 3, "'") == "'the dogs' bowls'"
  expect inserted("just cause I can", 1, "'") == "just 'cause I can"
}

test "a quotation mark stays with its paragraph" {
  expect inserted("\"One.\n\nTwo.", 3, "\"") == "\"One.\"\n\nTwo."
  expect quoted("One.\n\nTwo.", 2, 4, "\"", "\"") == "One.\n\n\"Two.\""
  expect removed("\"One.\"\n\n\"Oh two.\"", 5) == "\"One.\"\n\n\"two.\""
}

test "a quotation of punctuation stays apart from the words around it" {
  expect replaced(`Type "?" for help`, 0, "Press") == `Press "?" for help`
  expect replaced(`the "(" sign`, 4, "mark") == `the "(" mark`
}

test "a mark after a dash closes, though its partner is part of a word" {
  expect replaced("'Tis so—' he said", 4, "she") == "'Tis so—' she said"
}

test "an unedited mark faces the dash or the ellipsis that it touched, against its shape" {
  expect replaced("„Warte …“\n\nEr ging.", 4, "Sie") == "„Warte …“\n\nSie ging."
  expect replaced("“Wait—“\n\nHe left.", 4, "She") == "“Wait—“\n\nShe left."
  expect replaced("»Warte …« sagte er.", 4, "rief") == "»Warte …« rief er."
  expect replaced("Er ging.\n\n»… und dann?«", 2, "!") == "Er ging!\n\n»… und dann?«"
}

// The README gives this as a limit.
test "a French closing mark that touched an ellipsis counts as opening" {
  expect removed("« oui »… et", 3) == "« oui »et"
}

test "a new curly mark beside a dash or an ellipsis goes by its shape" {
  expect replaced("Wait—” he said", 2, "“") == "Wait— “he said"
  expect replaced("so “… and", 1, "’") == "so’ … and"
  expect inserted("Wait … he said", 2, "“") == "Wait … “he said"
}

test "a mark with a space inside it goes by its shape, though it touches a mark outside" {
  expect replaced("dit (« oui »).", 3, "non") == "dit («non»)."
  expect replaced("« oui »/« non »", 3, "ou") == "« oui » ou « non »"
  expect removed("dit *« oui »", 1) == "dit « oui »"
}

const quotable: List<Text> = ["a", "5", "n't", "?", ".", ",", "(", ")", "—", "/", "*", "$", "..."]

test "whatever a quotation starts and ends with, its marks keep their sides" {
  mark = each("\"", "'", "`")
  quotation = mark + each(quotable) + each("", " so ") + each(quotable) + mark
  var prose = wordsplit.split("type {quotation} or {quotation} now")
  for at, token in prose.tokens() {
    if token is "type" | "or" | "now" { prose.replace(at, "new") }
  }

  expect prose.join() == "new {quotation} new {quotation} new"
}

// English, German, Swedish and Danish marks, and those that a word processor curled the wrong way.
const pairs_of_marks: List<Text> = [
  "\"\"", "''", "“”", "‘’", "«»", "„“", "‚‘", "»«", "›‹", "””", "““", "’‘",
]

fn enclosed(marks: Str, inside: Str) -> Text {
  [opening, closing] = marks.char_list() else panic("marks come in pairs")
  "{opening}{inside}{closing}"
}

fn expect_spacing_kept(quotation: Str, space: Str) {
  var prose = wordsplit.split("old{space}{quotation}{space}old")
  prose.replace(0, "new")
  prose.replace(prose.size() - 1, "new")
  expect prose.join() == "new{space}{quotation}{space}new"
}

test "in any style, marks that touch a dash, an ellipsis or a sign keep their sides" {
  edge = each("—", "–", "-", "--", "…", "...", "....", ". . .", "%", "€")
  inside = edge + each("so", " so ") + edge
  quotation = enclosed(each(pairs_of_marks), each(inside, enclosed("›‹", inside)))
  expect_spacing_kept(quotation, each(" ", "\n", "\n\n"))
}

test "whatever a quoted paragraph holds, replacing the words around it keeps its breaks" {
  edge = each(quotable + ["😀", "…", "¿", "[", "‹", "›", "\""])
  quotation = enclosed(each(pairs_of_marks), edge + each("", "so", " so ") + edge)
  expect_spacing_kept(quotation, each("\n\n", "\r\n \r\n"))
}

test "a mark with a space inside it still faces its quotation" {
  expect replaced(`say " hi ".`, 2, "bye") == `say "bye".`
  expect replaced(`say (" hi ") now`, 3, "bye") == `say ("bye") now`
}

test "a mark that lands on another in a rewritten passage doesn't take its side" {
  expect spliced(`"Stop," he said.`, 0, 7, ["He", "said", ",", "\"", "Stop", ".", "\""])
    == `He said, "Stop."`
  expect spliced(`"It is" he said`, 3, 4, ["'", "big", "'", "\""]) == `"It is 'big'" he said`
}

const styles: List<(Text, Text)> = [("\"", "\""), ("'", "'"), ("“", "”"), ("‘", "’")]
const clauses: List<Text> = ["go", "go on", "he said,", "stop.", "why not?"]

fn passage(numbers: [u8], opening: Str, closing: Str) -> Text {
  parts = numbers.map(number => {
    clause = clauses[Int(number / 2) % clauses.size]
    if number % 2 == 0 { opening + clause + closing } else { clause }
  })

  parts.join(" ")
}

test "a passage that's spliced over another is spaced as it was written" (
  a: List<u8>,
  b: List<u8>,
) {
  (old_style, new_style) = (each(styles), each(styles))
  (before, after) = (passage(a, old_style.0, old_style.1), passage(b, new_style.0, new_style.1))
  expect spliced(before, 0, wordsplit.split(before).size(), wordsplit.split(after).tokens())
    == after
}
