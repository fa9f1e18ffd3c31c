# wordsplit
Text tools like to work on tokens, but their output looks wrong when it comes back as "do n't stop , please ." This package splits English prose into words, contractions and punctuation, lets you edit those tokens, and joins them back into naturally spaced text. What you didn't edit comes back exactly as it was.

## Splitting, editing and joining
Add the package to a Stet project with `stet add PATH/TO/wordsplit local/wordsplit`. This program then prints what its comments show.

```stet
import local/wordsplit

fn main() {
  var prose = wordsplit.split("Don't stop, Dr. Lee.")
  Console.print(prose.tokens().join("|"))  // Do|n't|stop|,|Dr.|Lee|.

  prose.replace(1, "not")
  prose.splice(6, 6, ["(", "please", ")"])
  prose.remove(3)
  Console.print(prose.join())  // Do not stop Dr. Lee (please).

  Console.print(wordsplit.join(["do", "n't", "stop", ",", "please", "."]))  // don't stop, please.
}
```

Splitting parts punctuation and contractions from their words, and keeps decimals, abbreviations and addresses whole. You then edit the tokens by their positions, which count from 0. Joining decides the spacing afresh only next to an edit, where opening marks cling to the right and closing marks to the left. A line break there stays, unless a mark has to cling across it. Dashes, symbols and quotation marks face the way that they did in the original, and new straight quotation marks take turns to open and close.

| Call | What it does |
|-|-|
| `split(text)` | Returns a `Prose`, which holds the tokens and remembers the original. |
| `split(text, abbreviations)` | Does the same, and also keeps your own abbreviations whole. |
| `prose.tokens()`, `prose.get(at)`, `prose.size()` | Read the tokens. |
| `prose.insert(at, token)` | Inserts a token before the one at `at`, or at the end. |
| `prose.remove(at)`, `prose.replace(at, token)` | Remove or replace one token. |
| `prose.splice(start, end, tokens)` | Replaces the tokens from `start` up to, but not including, `end`. |
| `prose.apply(edits)` | Makes a batch of splices and moves at once. |
| `prose.set_tokens(tokens)` | Takes a whole new list, and works out the edits by comparing it with the old one. |
| `prose.join()` | Returns the text. |
| `prose.spaces()` | Returns the whitespace that joining would put before each token, and then at the end. Use it to find lines and paragraphs. |
| `join(tokens)` | Joins tokens that have no original text. |

A token that you give is never split or changed. An edit fails with an `EditError`, and changes nothing, if its position is out of range, or a token is empty or contains whitespace.

Splitting and joining 1.4 MB of ordinary text takes about 0.2 s and 90 MB of memory, and both grow in proportion.

Spacing prose takes some guessing, and [Limits](#limits) says where the guesses go wrong. NOTES.md has the finer rules for abbreviations, addresses, quotation marks, dashes and line breaks.

## Your own abbreviations
Pass a list of the abbreviations that the package doesn't know. It adds to the built-in ones, for that split alone.

```stet
import local/wordsplit

fn main() {
  prose = wordsplit.split("Ship to Apt. 4, Fresno, Calif. by noon.", ["Apt.", "Calif."])
  Console.print(prose.tokens().join("|"))  // Ship|to|Apt.|4|,|Fresno|,|Calif.|by|noon|.
}
```

- Write each one just as it appears in the text, with its periods and other marks, as in `c/o` or `Dipl.-Ing.` Case counts.
- It comes out as one token wherever the text has exactly those characters, from where a token would start without your list to where one would end. So `min.` leaves `admin.` and `min...` as they were.
- As with the built-in ones, a number or a hyphenated prefix may come first, and stays in the token: `5min.`, `ex-Calif.`
- It keeps its period even at the end of a sentence.
- Where two overlap, the one that starts first wins, and then the longer. The list's order and any repeats don't matter.
- No token contains whitespace, so `fl. oz.` gives the two tokens `fl.` and `oz.` An entry that's empty, or starts or ends with whitespace, matches nothing.

Time grows with the text plus the list: 1.8 MB with 10,000 entries takes about 0.15 s.

## Many edits at once, and moves
A single edit that changes the number of tokens shifts all the later ones, and a whole list leaves the package guessing. So to make many edits, or to cut or reorder passages, put them in a batch. Every position in it counts in the tokens as they stood before, and its time grows with the text plus the batch.

```stet
import local/wordsplit

fn main() {
  var prose = wordsplit.split("Shop:\n\n- eggs\n- milk\n- tea\n\nDone.\n")
  prose.apply([:move_before(6, 8, 2), :splice(5, 6, ["oat", "milk"])])
  Console.print(prose.join())  // Shop:\n\n- tea\n- eggs\n- oat milk\n\nDone.\n
}
```

| `Edit` | What it does |
|-|-|
| `:splice(start, end, tokens)` | Replaces the tokens from `start` up to, but not including, `end`. |
| `:move_before(start, end, token)`, `:move_after(start, end, token)` | Put that run before or after the token at the position `token`, or where that token was. |

At one place, passages put after a token come first, then insertions and passages put before a token, both groups in the batch's order, and last whatever replaces a run starting there.

A moved passage takes its inner spacing and line breaks along, and joins the line of the token that you named. But whole lines stay whole if you put them before a line's first token or after its last, unless a mark has to cling across that line break.

Two edits clash if their runs share a token, or one inserts or lands strictly inside the other's run, or a move lands inside its own. A batch with a clash, a bad position or a bad token changes nothing, and fails with a `BatchError`. Its `index` is the number, from 0, of the first edit that's bad or that clashes with itself or an earlier one. Its `reason` is `:clash`, or `:bad` with an `EditError`.

## Handing back a whole list
If your tool makes a new list of tokens instead of naming its edits, pass that list to `set_tokens`. It takes as many tokens as it can to be unedited, and those keep their spacing before, between and after your edits. It has only the two lists to go by, so a batch is the surer way to cut or move passages.

```stet
import local/wordsplit

fn main() {
  var prose = wordsplit.split("It's a very  big dog,  isn't it?")
  prose.set_tokens(prose.tokens().filter(token => token != "very"))
  Console.print(prose.join())  // It's a big dog,  isn't it?
}
```

## The demo
demo/main.stet uses a batch to drop a few filler words from its standard input, and to spell out some contractions:

    stet build demo/main.stet -o tmp/demo
    echo "I'm really sorry, but we don't." | tmp/demo    # I am sorry, but we do not.

It's only an illustration. It spells out `n't`, `'m`, `'re`, `'ll` and `'ve`, and only in lowercase with a straight apostrophe. It gets `ain't` wrong, as `ai not`.

## What's proved
These hold for every text, every list of abbreviations and every edit.

Splitting:
- Splitting a text and joining it, with no edits, gives that text exactly.
- No token is empty or contains whitespace.
- A text in which none of your abbreviations appears has the same tokens as without your list. In any text, the step that applies your list adds no cut, and removes one only where an entry is written. Both rest on a check, made on every call, that what was found is in your list.

Joining:
- The joined text is the tokens, in order, with only whitespace around them, and `spaces` returns just that whitespace.
- Two unedited tokens that are still neighbors keep the whitespace between them, and the whitespace at the ends of the text stays.
- Everywhere else, there's no space after an opening mark or before a closing one. A word or a closing mark is kept apart from a word or an opening mark after it, unless that opening mark stands where the original had no space, as in `author(s)`.
- `join(tokens)` follows the same rules, with one plain space wherever it puts any, and none at the ends.

Single edits:
- `insert`, `remove`, `replace` and `splice` change just the tokens that they name, and replacing tokens with the same ones changes nothing.
- A splice's tokens take the places of the old ones, first for first, and any extra ones share the last place. But a quotation mark takes another's place only when the old and new runs have equally many quotation marks before it, and equally many after it. For the same mark, one of the two is enough.
- An edit is refused just when its position or a token is bad, and then it changes nothing.

Whole lists:
- `set_tokens` leaves exactly the tokens that it's given. It's refused just when one is bad, and then it changes nothing.
- If inserting, removing or replacing one token makes your list, it has the same effect as that edit by position, taking the last of equal neighbors as the one added or dropped.
- Any other list either counts as adding or dropping one run of tokens, or leaves at least as many tokens in their places as the diff library finds in both lists, ignoring case. If it's just as many, no fewer of them match in case too. That the library finds all there are is only tested, and so is which of several equal tokens is kept.
- Until a batch moves something, the tokens that keep their place stay in the original's order.

Batches:
- A batch makes exactly the edits that it names, in the order given above, and loses no token unless a splice names it. Its splices give tokens their places just as `splice` does.
- Tokens that it moves or leaves alone don't become edited. So unedited neighbors keep their spacing inside a moved passage, and get it back when they meet again.
- A batch is refused just when an edit is bad or clashes, and then it changes nothing. The error has the number of the first such edit, and says whether it's bad or clashes.

Panics:
- In the package's own code, no index is out of range, and no position that you pass makes a sum overflow. That doesn't cover the libraries that it calls.
- A few assumptions, such as that a whole list's matches are in order and of like tokens, are checked on every call instead of being proved. A check that failed would panic.

In those rules:
- A token is unedited if it has an original token's place, and the same text. That may not be every token that you left alone: a splice can shift the ones inside its run, and `set_tokens` has to guess (see [Limits](#limits)).
- The words are exactly the tokens with a letter or a digit, other than the endings `n't 's 'm 'd 'll 're 've`, in any case and with either apostrophe.
- Those endings and `) ] } . , ; : ! ?` are closing marks, and `( [ {` are opening ones.
- A token of marks that starts with an opening bracket and ends with a closing one, such as `[...]`, is an opening mark to the token before it, and a closing mark to the one after.
- `“ ‘ « ‹` are opening marks and `” ’ » ›` closing ones. The proof leaves out an unedited one whose spacing in the original could mean that it faced the other way, as in the German `„ja“`, and a `’` that replaces such a mark, as in `’cause`. For the marks of `(« oui »)`, it's proved that the step which decides their sides goes by their shapes, if no blank line is beside them. The spacing that follows from that is only tested.

## What's only tested
- **Where a text is cut,** and so that decimals, abbreviations and addresses stay whole. Besides examples, these are drawn at random and put among drawn marks and words. NOTES.md says which forms count.
- **That your abbreviations are found,** and so keep their periods, along with which prefixes count and which of two wins. Besides examples, generated texts and lists are compared with a plain model.
- **The other marks:** which way straight quotation marks, dashes and symbols face, the curly marks that the proof leaves out, and what kind a mark such as `¿` or `。` is. These are rules of thumb, tested on examples and on generated quotations and splices. Nor does any proof say how any other token of several marks, such as `?!`, is spaced. Beside these marks, a token such as `[...]` is compared with its brackets, on generated edits.
- **That other paragraphs don't turn a new pair,** on generated pairs among odd marks, and by comparing a generated paragraph with itself alone.
- **That replacing a word keeps the paragraph break beside a quotation,** in twelve styles of mark, with dashes, ellipses and other marks at the quotation's edges.
- **Where a line break goes** next to an edit. Generated texts and edits are compared with a plain model, for this and the proved rules.
- **How a move is spaced,** beyond the proved rules: which line it joins, what parts whole lines, the gap that it leaves, its edited inner spacing, and that its marks face as they did. Generated moves are compared with a plain model, with removals, and with the text from before they were moved back.
- **That a batch of splices gives the same text as making them singly,** on generated batches. Which `EditError` a bad edit gets is tested on examples.
- **Which tokens a whole list keeps.** Up to 500 changes, their number is compared with the most that could be kept. Generated lists are compared with the same edits made by position. So are varied documents of up to 2 MB in which a tool drops, replaces or adds a word all over (test/long_documents.stet), some with a long passage cut between two headings, even where no word is unique.
- **Most of the examples under Limits,** so that mending one doesn't go unnoticed.
- **Speed.** test/large.stet tries awkward texts of 2 MB, test/large_batches.stet makes up to 100,000 edits at once, test/many_abbreviations.stet tries thousands of abbreviations, and long and nested ones, and test/repeats.stet looks for short patterns that are slow when repeated.

## Limits
In these examples, `|` parts the tokens and `\n` is a line break.

### Splitting
- The contractions and abbreviations are English. Other text rejoins exactly, but a script without spaces isn't cut into words.
- A link that starts with a scheme or `www.` takes in ASCII marks that aren't its own. `www.example.com's` and `www.a.com,www.b.com` are each one token, and `_www.a.com_` gives `_|www.a.com_`.
- A link is cut at a `’s` in the middle of its path, as in `https://shop.com/men|’|s-shoes`.
- An address that starts with a digit is cut if it follows a number and a comma or a colon, as in `7,123456|@|qq.com`.
- An e-mail address is cut if it has more than 64 characters before its `@`, which is e-mail's own limit.

### Abbreviations
- One of yours doesn't take its period out of a longer run. `Calif..` gives `Calif|..` and `min....` gives `min|....`, though the built-in `etc....` gives `etc.|...`.
- One of yours also loses its period after an elision, as in `l'éd|.`, or where the text has other whitespace inside it than your entry does, such as a line break in `fl. oz.`
- A number before an abbreviation, yours or built-in, has to start with a digit from 0 to 9, or a hyphen and one. So `0.5oz.` and `-5oz.` keep their periods, but `.5oz.`, `+5oz.`, `½oz.` and `1½oz.` don't.
- One of yours can take an ordinary word's full stop. With `in.` and `s.` in your list, `check-in.` and `1990s.` are each one token.
- One of yours is spaced as a word, even if it starts or ends with a symbol. With `US$`, changing the 5 in `US$5` gives `US$ 6`.

### Spacing next to an edit
- A closing mark clings even across a paragraph break. Removing `However` from `One.\n\nHowever, it is.` gives `One., it is.`
- Marks that only look like opening or closing ones cling too. Replacing `He` in `Sad :(\n\nHe left.` gives `Sad :(She left.`, and replacing `Run` in `Run ./configure` gives `Try./configure`.
- A fresh space is one plain space, even where the original had a tab, a no-break space or two spaces. So replacing a word in a row of a table loses the tabs beside it.
- Moving or removing a line can change how another is indented. Moving `tea` to the top of `Shop:\n  eggs\n  milk\n  tea\nDone` leaves `eggs` with no indentation.
- A sign clings to a new neighbor when its number is removed, so `It costs $5 now` becomes `It costs $now`.
- Changing a dash parts it from a symbol that it touched. `**wait--**` becomes `**wait— **`, which breaks Markdown's emphasis.

### Quotation marks
- A new pair of straight marks interrupts only a quotation of its own kind that opens and closes in its paragraph, as when `'Go home now.'` becomes `'Go home,' he said, 'now.'` To interrupt a quotation of several paragraphs, use curly marks. Within one paragraph, `'99` and a later `boys'` look like a quotation too.
- A straight mark that's inserted right at a paragraph break could belong to either side. It goes where it makes whole pairs with the other new marks, even if you meant it to complete an old quotation. If those paragraphs also get an odd new mark, or the pair encloses old marks that lack a partner, it may go to the wrong side. To say which paragraph you mean, splice the mark in with that paragraph's first or last token.
- New straight marks around bare punctuation face outward if their paragraph gets other new marks of their kind, and they turn those too. Quoting both `?` and `quit` gives `Type"? "for help, or" quit "to stop.`
- A new pair also faces outward if a closing mark comes first inside it, and a word or a token such as `(?)` comes later, as in `say"? (?) "now`.
- Within a line, a German closing mark after an emoji goes by its English shape. Replacing `sagte` in `„Hallo 😀“ sagte` gives `„Hallo 😀“rief`.
- French spacing gets no exception beside a dash or an ellipsis. In `« oui »… et`, the `»` counts as opening, as it does in the German `»… und`, so removing the ellipsis gives `« oui »et`.

### Tokens with no original
- `join(tokens)` can't always tell which straight mark is the odd one. A mark that starts the text opens, so the tokens of `'Cause he said 'hi' to me` give `'Cause he said' hi 'to me`.
- It pairs possessives and inch marks as quotations, as in `The dogs 'bowls and the cats' toys` and `A 12 "pipe is" big "here.`
- It puts a leading `’` on the wrong side, as in `It was’ 99`, and spaces a hyphen after an abbreviation, as in `U.S. - based`.

### Whole lists
To avoid any of these, edit by position or use a batch.
- Where the lists can't settle which of equal neighbors you added or dropped, it's taken to be the last. So dropping either `the` from `in the\nthe end` gives `in the\nend`. The same goes for a repeated phrase, and for a lone `"` beside another: one that you supply at the end of `"Wait.`, just before `"Why?"`, lands after the mark that opens `"Why?"`.
- Adding or dropping both marks of a quotation does show which they were, unless the mark before or after them was edited too, or they're backticks. Dropping the middle pair of `` `a` `b` `c` `` gives `` `a` b` c` ``.
- A dropped passage can leave its own tokens in place of their equals just after it, and its line breaks with them. Dropping the middle paragraph of `One.\n\nThe cat sat.\n\nThe dog ran.` gives `One.\n\nThe\n\ndog ran.` That happens when the two start alike, or when you also edit the first few tokens after it.
- A list shows a move only as a removal and an insertion. So moved text loses its own spacing and line breaks, and a moved `"` can face the wrong way, as in `A big" dog".`
- Even replacing tokens one for one can move a line break. Adding 1 to each number in `Chapter 1\n\n2 men came.` gives `Chapter\n\n2 3 men came.`
- When more than 500 tokens are removed or added at once, with a replacement counting as two, the comparison takes shortcuts to stay fast. It can then count untouched tokens as edited, mainly when long passages are also cut from a text that keeps repeating a few phrases.

### Speed
- A list of abbreviations is prepared again on each call, which takes about 2 ms for 10,000 entries. So split a long text at once, and not line by line.
- An entry of 64 characters or more can cost extra, at most one step for each 64 wherever its characters appear.
- Joining takes quadratic time on a long run of nothing but quotation marks and spaces, such as `"" "" ""`. 40,000 of those pairs take about a second.
