// Laws about several calls. The package's users can't import this file.
import ./wordsplit

pub fn unedited_text_comes_back(text: Str) -> Text {
  claim result == text

  wordsplit.split(text).join()
}
