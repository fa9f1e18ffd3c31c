# wordsplit
Separates English prose into words, contractions and punctuation, and joins edited tokens back into naturally spaced text. What you didn't edit comes back exactly as it was.

Add it to a Stet project with `stet add PATH/TO/wordsplit local/wordsplit`, and then:

```stet
import local/wordsplit

fn main() {
  var prose = wordsplit.split("Don't stop, Dr. Lee.")
  Console.print(prose.tokens().join("|"))  // Do|n't|stop|,|Dr.|Lee|.

  prose.replace(1, "not")
  prose.splice(6, 6, ["(", "please", ")"])
  prose.remove(3)
  Console.print(prose.join())  // Do not stop Dr. Lee (please).

  Console.print(wordsplit.join(["do", "n't", "stop", ",", "please", "."]))  // don't stop, please.
}
```

| Call | What it does |
|-|-|
| `split(text)` | Returns a `Prose`, which holds the tokens and remembers the original. |
| `split(text, abbreviations)` | Does the same, and also keeps your own abbreviations whole. |
| `prose.tokens()`, `prose.get(at)`, `prose.size()` | Read the tokens. Positions count from 0. |
| `prose.insert(at, token)` | Inserts a token before the one at `at`, or at the end. |
| `prose.remove(at)`, `prose.replace(at, token)` | Remove or replace one token. |
| `prose.splice(start, end, tokens)` | Replaces the tokens from `start` up to, but not including, `end`. |
| `prose.apply(edits)` | Makes a batch of splices and moves at once. |
| `prose.set_tokens(tokens)` | Takes a whole new list, and works out the edits by comparing it with the old one. |
| `prose.join()` | Returns the text. |
| `prose.spaces()` | Returns the whitespace that joining would put before each token, and then at the end. Use it to find lines and paragraphs. |
| `join(tokens)` | Joins tokens that have no original text. |

An edit fails with an `EditError` if its position is out of range, or a token is empty or contains whitespace. NOTES.md has the finer rules, for quotation marks, dashes and line breaks.

Splitting and joining 1.4 MB of text takes about 0.2 s and 90 MB of memory, and both grow in proportion.

## Straight quotation marks
A straight mark has no shape to go by, so new ones take turns to open and close, and a spare `'` after an s is a possessive.

When you add both marks of a pair within one paragraph, no other paragraph has a say in how they face. A blank line ends a paragraph. A lone new mark can still close a quotation from an earlier one.

**A new pair interrupts only a quotation of its own kind that opens and closes in its paragraph,** as when `'Go home now.'` becomes `'Go home,' he said, 'now.'` Otherwise it opens and then closes, even inside a quotation of several paragraphs. To interrupt one of those, use curly marks. In one paragraph, `'99` and a later `boys'` look like a quotation too.

**A mark that's inserted right at a paragraph break could belong to either side.** It goes where it makes whole pairs with the other new marks, even if you meant it to complete an old quotation. If those paragraphs also get an odd new mark, or the pair encloses old marks that lack a partner, it may go to the wrong side. To say which paragraph you mean, splice the mark in with that paragraph's first or last token.

**Tokens can't always show which mark is the odd one.** A new mark that starts the text opens, and the next closes. So with no original, the tokens of `'Cause he said 'hi' to me` give `'Cause he said' hi 'to me`. Of several marks after an s, the last is taken for the possessive.

**French spacing gets no exception beside a dash or an ellipsis.** In `« oui »… et`, the `»` counts as opening, as it does in the German `»… und`, so removing the ellipsis gives `« oui »et`.

## Your own abbreviations
Pass a list of the abbreviations that the package doesn't know. It adds to the built-in ones, for that split alone.

```stet
import local/wordsplit

fn main() {
  prose = wordsplit.split("Ship to Apt. 4, Fresno, Calif. by noon.", ["Apt.", "Calif."])
  Console.print(prose.tokens().join("|"))  // Ship|to|Apt.|4|,|Fresno|,|Calif.|by|noon|.
}
```

- Write each one just as it appears in the text, with its periods and other marks, as in `c/o` or `Dipl.-Ing.` Case counts.
- It comes out as one token wherever the text has exactly those characters, from where a token would start without your list to where one would end. So `min.` leaves `admin.` and `min...` as they were.
- As with the built-in ones, a number or a hyphenated prefix may come first, and stays in the token: `5min.`, `ex-Calif.`
- It keeps its period even at the end of a sentence.
- Where two overlap, the one that starts first wins, and then the longer. The list's order and any repeats don't matter.
- No token contains whitespace, so `fl. oz.` gives the two tokens `fl.` and `oz.` An entry that's empty, or starts or ends with whitespace, matches nothing.

There are two limits:
- One of yours doesn't take its period out of a longer run. `min....` gives `min` and `....`, though the built-in `etc....` gives `etc.` and `...`.
- A number before an abbreviation, yours or built-in, has to start with a digit from 0 to 9, or a hyphen and one. So `0.5oz.` and `-5oz.` keep their periods, but `.5oz.`, `+5oz.` and `½oz.` don't.

Time grows with the text plus the list: 1.8 MB with 10,000 entries takes about 0.15 s. Only entries of 64 characters or more can cost extra, at most one step for each 64 wherever their characters appear.

## Many edits at once, and moves
A single edit that changes the number of tokens shifts all the later ones, and a whole list leaves the package guessing. So to make many edits, or to cut or reorder passages, put them in a batch. Every position in it counts in the tokens as they stood before, and its time grows with the text plus the batch.

```stet
import local/wordsplit

fn main() {
  var prose = wordsplit.split("Shop:\n\n- eggs\n- milk\n- tea\n\nDone.\n")
  prose.apply([:move_before(6, 8, 2), :splice(5, 6, ["oat", "milk"])])
  Console.print(prose.join())  // Shop:\n\n- tea\n- eggs\n- oat milk\n\nDone.\n
}
```

| `Edit` | What it does |
|-|-|
| `:splice(start, end, tokens)` | Replaces the tokens from `start` up to, but not including, `end`. |
| `:move_before(start, end, token)`, `:move_after(start, end, token)` | Put that run before or after the token at the position `token`, or where that token was. |

At one place, passages put after a token come first, then insertions and passages put before a token, both groups in the batch's order, and last whatever replaces a run starting there.

A moved passage takes its inner spacing and line breaks along, and joins the line of the token that you named. But whole lines stay whole if you put them before a line's first token or after its last, unless a mark has to cling across that line break.

Two edits clash if their runs share a token, or one inserts or lands strictly inside the other's run, or a move lands inside its own. A batch with a clash, a bad position or a bad token changes nothing, and fails with a `BatchError`. Its `index` is the number, from 0, of the first edit that's bad or that clashes with itself or an earlier one. Its `reason` is `:clash`, or `:bad` with an `EditError`.

demo/main.stet uses a batch to spell out the contractions in its standard input:

    stet build demo/main.stet -o tmp/demo
    echo "I'm really sorry, but we don't." | tmp/demo    # I am sorry, but we do not.

## What a whole list can't show
`set_tokens` has only the two lists to go by. It takes as many tokens as it can to be unedited, and those keep their spacing before, between and after your edits.

**Where the lists can't settle which of equal neighbors you added or dropped, it's taken to be the last.** So dropping either `the` from `in the\nthe end` gives `in the\nend`. The same goes for a repeated phrase, and for a lone `"` beside another: one that you supply at the end of `"Wait.`, just before `"Why?"`, lands after the mark that opens `"Why?"`. To mean the first, edit by position. Adding or dropping both marks of a quotation does show which they were, unless the mark before or after them was edited too.

**A dropped passage can leave its own tokens in place of their equals just after it,** and its line breaks with them. Dropping the middle paragraph of `One.\n\nThe cat sat.\n\nThe dog ran.` gives `One.\n\nThe\n\ndog ran.` That happens when the two start alike, or when you also edit the first few tokens after it. To drop passages, use a batch.

**Moved straight quotation marks can face the wrong way.** A list shows a move only as a removal and an insertion, so a `"` may be taken for another one, or be paired afresh. To move one, use a batch.

When more than 500 tokens are removed or added at once, with a replacement counting as two, the comparison takes shortcuts to stay fast. It can then count untouched tokens as edited, mainly when long passages are also cut from a text that keeps repeating a few phrases.

## What's proved
These hold for every text, every list of abbreviations and every edit.

Splitting:
- Splitting a text and joining it, with no edits, gives that text exactly.
- No token is empty or contains whitespace.
- A text in which none of your abbreviations appears has the same tokens as without your list. In any text, the step that applies your list adds no cut, and removes one only where an entry is written. Both rest on a check, made on every call, that what was found is in your list.

Joining:
- The joined text is the tokens, in order, with only whitespace around them, and `spaces` returns just that whitespace.
- Two unedited tokens that are still neighbors keep the whitespace between them, and the whitespace at the ends of the text stays.
- Everywhere else, there's no space after an opening mark or before a closing one. A word or a closing mark is kept apart from a word or an opening mark after it, unless that opening mark stands where the original had no space, as in `author(s)`.
- `join(tokens)` follows the same rules, with one plain space wherever it puts any, and none at the ends.

Single edits:
- `insert`, `remove`, `replace` and `splice` change just the tokens that they name, and replacing tokens with the same ones changes nothing.
- A splice's tokens take the places of the old ones, first for first, and any extra ones share the last place. But a quotation mark takes another's place only when the old and new runs have equally many quotation marks before it, and equally many after it. For the same mark, one of the two is enough.
- An edit is refused just when its position or a token is bad, and then it changes nothing.

Whole lists:
- `set_tokens` leaves exactly the tokens that it's given. It's refused just when one is bad, and then it changes nothing.
- If inserting, removing or replacing one token makes your list, it has the same effect as that edit by position, taking the last of equal neighbors as the one added or dropped.
- Any other list either counts as adding or dropping one run of tokens, or leaves at least as many tokens in their places as the diff library finds in both lists, ignoring case. If it's just as many, no fewer of them match in case too. That the library finds all there are is only tested, and so is which of several equal tokens is kept.
- Until a batch moves something, the tokens that keep their place stay in the original's order.

Batches:
- A batch makes exactly the edits that it names, in the order given above, and loses no token unless a splice names it. Its splices give tokens their places just as `splice` does.
- Tokens that it moves or leaves alone don't become edited. So unedited neighbors keep their spacing inside a moved passage, and get it back when they meet again.
- A batch is refused just when an edit is bad or clashes, and then it changes nothing. The error has the number of the first such edit, and says whether it's bad or clashes.

Panics:
- In the package's own code, no index is out of range, and no position that you pass makes a sum overflow. That doesn't cover the libraries that it calls.
- A few assumptions, such as that a whole list's matches are in order and of like tokens, are checked on every call instead of being proved. A check that failed would panic.

In those rules:
- A token is unedited if it has an original token's place, and the same text. That may not be every token that you left alone: a splice can shift the ones inside its run, and `set_tokens` has to guess (see "What a whole list can't show").
- The words are exactly the tokens with a letter or a digit, other than the endings `n't 's 'm 'd 'll 're 've`, in any case and with either apostrophe.
- Those endings and `) ] } . , ; : ! ?` are closing marks, and `( [ {` are opening ones.
- A token of marks that starts with an opening bracket and ends with a closing one, such as `[...]`, is an opening mark to the token before it, and a closing mark to the one after.
- `“ ‘ « ‹` are opening marks and `” ’ » ›` closing ones. The proof leaves out an unedited one whose spacing in the original could mean that it faced the other way, as in the German `„ja“`, and a `’` that replaces such a mark, as in `’cause`.

## What's only tested
- **Where a text is cut,** and so that decimals, abbreviations and addresses stay whole. Besides examples, these are drawn at random and put among drawn marks and words. NOTES.md says which forms count.
- **That your abbreviations are found,** and so keep their periods, along with which prefixes count and which of two wins. Besides examples, generated texts and lists are compared with a plain model.
- **The other marks:** which way straight quotation marks, dashes and symbols face, the curly marks that the proof leaves out, and what kind a mark such as `¿` or `。` is. These are rules of thumb, tested on examples and on generated quotations and splices. Nor does any proof say how any other token of several marks, such as `?!`, is spaced. Beside these marks, a token such as `[...]` is compared with its brackets, on generated edits.
- **That other paragraphs don't turn a new pair,** on generated pairs among odd marks, and by comparing a generated paragraph with itself alone.
- **That replacing a word keeps the paragraph break beside a quotation,** in twelve styles of mark, with dashes, ellipses and other marks at the quotation's edges.
- **Where a line break goes** next to an edit. Generated texts and edits are compared with a plain model, for this and the proved rules.
- **How a move is spaced,** beyond the proved rules: which line it joins, what parts whole lines, the gap that it leaves, its edited inner spacing, and that its marks face as they did. Generated moves are compared with a plain model, with removals, and with the text from before they were moved back.
- **That a batch of splices gives the same text as making them singly,** on generated batches. Which `EditError` a bad edit gets is tested on examples.
- **Which tokens a whole list keeps.** Up to 500 changes, their number is compared with the most that could be kept. Generated lists are compared with the same edits made by position. So are varied documents of up to 2 MB in which a tool drops, replaces or adds a word all over (test/long_documents.stet), some with a long passage cut between two headings, even where no word is unique.
- **Speed.** test/large.stet tries awkward texts of 2 MB, test/large_batches.stet makes up to 100,000 edits at once, test/many_abbreviations.stet tries thousands of abbreviations, and long and nested ones, and test/repeats.stet looks for short patterns that are slow when repeated.
