// Helpers that split a text, make one edit or one batch, and join it again.
import wordsplit

pub fn spliced(text: Str, start: Int, end: Int, tokens: [Text]) -> Text {
  var prose = wordsplit.split(text)
  prose.splice(start, end, tokens)
  prose.join()
}

pub fn inserted(text: Str, at: Int, token: Str) -> Text {
  var prose = wordsplit.split(text)
  prose.insert(at, token)
  prose.join()
}

pub fn removed(text: Str, at: Int) -> Text {
  var prose = wordsplit.split(text)
  prose.remove(at)
  prose.join()
}

pub fn replaced(text: Str, at: Int, token: Str) -> Text {
  var prose = wordsplit.split(text)
  prose.replace(at, token)
  prose.join()
}

pub fn applied(text: Str, edits: [wordsplit.Edit]) -> Text {
  var prose = wordsplit.split(text)
  prose.apply(edits)
  prose.join()
}
