# wordsplit
Separates English prose into words, contractions and punctuation, and joins edited tokens back into naturally spaced text. What you didn't edit comes back exactly as it was.

Add it to a Stet project with `stet add PATH/TO/wordsplit local/wordsplit`, and then:

```stet
import local/wordsplit

fn main() {
  var prose = wordsplit.split("Don't stop, Dr. Lee.")
  Console.print(prose.tokens().join("|"))  // Do|n't|stop|,|Dr.|Lee|.

  prose.replace(1, "not")
  prose.splice(6, 6, ["(", "please", ")"])
  prose.remove(3)
  Console.print(prose.join())  // Do not stop Dr. Lee (please).

  Console.print(wordsplit.join(["do", "n't", "stop", ",", "please", "."]))  // don't stop, please.
}
```

| Call | What it does |
|-|-|
| `split(text)` | Returns a `Prose`, which holds the tokens and remembers the original. |
| `prose.tokens()`, `prose.get(at)`, `prose.size()` | Read the tokens. Positions count from 0. |
| `prose.insert(at, token)` | Inserts a token before the one at `at`, or at the end. |
| `prose.remove(at)`, `prose.replace(at, token)` | Remove or replace one token. |
| `prose.splice(start, end, tokens)` | Replaces the tokens from `start` up to, but not including, `end`. |
| `prose.set_tokens(tokens)` | Takes a whole new list, and works out the edits by comparing it with the old one. |
| `prose.join()` | Returns the text. |
| `join(tokens)` | Joins tokens that have no original text. |

An edit fails with an `EditError` if its position is out of range, or a token is empty or contains whitespace. NOTES.md has the finer rules, for quotation marks, dashes and line breaks.

An edit that changes the number of tokens moves all the later ones, so to make many edits in a long text, build a list and call `set_tokens` once. demo/main.stet does that, to spell out the contractions in its standard input:

    stet build demo/main.stet -o tmp/demo
    echo "I'm really sorry, but we don't." | tmp/demo    # I am sorry, but we do not.

Splitting and joining 1.4 MB of text takes about 0.2 s and 80 MB of memory, and both grow in proportion.

## What a whole list can't show
`set_tokens` has only the two lists to go by. It takes as many tokens as it can to be unedited, and those keep their spacing before, between and after your edits.

**Where the lists can't settle which of equal neighbors you added or dropped, it's taken to be the last.** So dropping either `the` from `in the\nthe end` gives `in the\nend`. The same goes for a repeated phrase, and for a lone `"` beside another: one that you supply at the end of `"Wait.`, just before `"Why?"`, lands after the mark that opens `"Why?"`. To mean the first, edit by position. Adding or dropping both marks of a quotation does show which they were, unless the mark before or after them was edited too.

When more than 500 tokens are removed or added at once, with a replacement counting as two, the comparison takes shortcuts to stay fast. It can then count untouched tokens as edited, mainly in very repetitive text that also has a long passage cut or a word moved.

## What's proved
These hold for every text and every edit:
- Splitting a text and joining it, with no edits, gives that text exactly.
- No token is empty or contains whitespace.
- The joined text is the tokens, in order, with only whitespace around them.
- Two unedited tokens that were neighbors keep the whitespace between them, and the whitespace at the ends of the text stays.
- Everywhere else, there's no space after an opening mark or before a closing one, and there is some between two words. `( [ {` are proved to count as opening marks, and `) ] } . , ; : ! ?` as closing ones. What kind any other token is, such as a word, a contraction or a quotation mark, is only tested.
- `insert`, `remove`, `replace` and `splice` change just the tokens that they name.
- `set_tokens` leaves exactly the tokens that it's given. If inserting, removing or replacing one token makes that list, it has the same effect as that edit by position, taking the last of equal neighbors as the one added or dropped. For any other list, which tokens it counts as unedited is only tested.
- An edit is refused just when its position or a token is bad, and then it changes nothing.
- No index is out of range, and no sum overflows. A few assumptions, such as that the diff library's answer is in order, are checked at run time instead, and would panic.

## What's only tested
Where a text is cut, and so that decimals, abbreviations and addresses stay whole; which way quotation marks, dashes and symbols face; and where a line break goes next to an edit. These are rules of thumb, tested on examples. Generated texts and edits are also compared with a plain model, whole lists with the same edits made by position, and test/large.stet tries texts of 2 MB.
