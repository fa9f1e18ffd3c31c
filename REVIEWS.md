# Reviews

## 2027-01-08, at 0f2e2fc
`|` parts the tokens, and `\n` is a line break.

### What was tried
All through a caller that isn't committed. Nothing panicked, and no token was lost.
- About 170 texts and edits by hand: numbers, addresses, contractions, quotations, Markdown, other scripts, and a caller's abbreviations with prefixes, overlaps and edits beside them. These found the bugs below.
- Generated input, with no wrong answer: 6,000 lists of nested entries of up to 250 characters against a separate model, 30,000 batches against their edits made singly, 11,800 moves there and back, and 40,000 batches on whole lines. 30,000 mixes of moves, splices and whole lists were run just for panics.
- Seven whole-list tools, such as one that drops every `the`, on up to 650 KB of real prose. Each gave the same spacing as a batch.
- Speed: 200,000 abbreviations, 23 awkward patterns repeated 200,000 times, 300,000 moves, and whole lists of 300,000 tokens that were reversed, sorted or unrelated. None took much over a second.

### Bugs, worst first
**1. An odd straight mark turns the quotations before it inside out, when the text starts with one.**
- Input: `join(split(text).tokens())`, with the text `'No,' she said. 'Go,' he said. The boys' dog left.`
- Right: that text. NOTES.md says "New straight ones take turns to open and close, and a spare ' after an s is a possessive."
- Got: `'No, 'she said.' Go, 'he said. The boys' dog left.`
- Likewise `"Hi," he said. "Go on.` gives `"Hi, "he said." Go on.`, where the first two marks both open. With `So` in front, it comes out right.

**2. A new pair of straight marks faces outward, when other paragraphs have apostrophes.**
- Input: split `It was '99.\n\nHe said hello to me.\n\nThe boys' dog left.`, and `splice(7, 8, ["'", "hello", "'"])`. Inserting the two marks in a batch does the same.
- Right: `He said 'hello' to me.` in the middle, by the same rule. The text has no quotation that the pair could be interrupting.
- Got: `He said' hello 'to me.` So it does with `'cause` for `'99`. Without either the first apostrophe or the last, it comes out right.

**3. A token such as `[...]` runs into the next word, and takes away or moves a paragraph break.**
- Input: split `He said [...]\n\nThen he left.` with the list `["[...]"]`, and `replace(3, "So")`.
- Right: `He said [...]\n\nSo he left.`, which is what replacing `Then` gives without the list. A line break next to an edit stays unless a mark has to cling across it, and a bracket that's already closed opens nothing.
- Got: `He said [...]So he left.`
- It needs no list. In `He said a lot and left.`, `splice(2, 4, ["[...]"])` gives `He said [...]and left.` In `He said a lot\n\nThen he left.` it gives `He said\n\n[...]Then he left.` The tokens `[…]`, `(?)` and `(!)` run into the next word too.

**4. A contraction with a straight apostrophe becomes part of a web address that has no path.**
- Input: split `www.example.com's owner`.
- Right: `www.example.com|'s|owner`. NOTES.md says that the endings are split off "with either apostrophe", and a host can't have one. Both `example.com's` and `www.example.com’s` are split.
- Got: `www.example.com's|owner`, so a tool gets an address that doesn't exist. `https://example.com's` and `https://example.com'll` stay whole too.

### For the owner to decide
These follow README.md or NOTES.md, but could hurt a user.
- **An edit can merge two paragraphs, if the second then starts with a closing mark.** Removing `However` from `One.\n\nHowever, it is.` gives `One., it is.` Replacing `it` with `this` in `See it\n\n![img](a.png)` gives `See this![img](a.png)`.
- **A whole list can garble a dropped paragraph or a moved mark.** Dropping the middle of `One.\n\nThe cat sat.\n\nThe dog ran.` gives `One.\n\nThe\n\ndog ran.` Moving the marks of `A "big" dog.` to `dog` gives `A big" dog".`
- **`join(tokens)` pairs possessives and inch marks as quotations.** It gives `The dogs 'bowls and the cats' toys are here.` and `A 12 "pipe is" big "here.`
- **A listed abbreviation can still lose its period:** `Calif|..`, `Calif|....`, `.5min|.` and `1½min|.`, and `fl|.|oz.` where a line break or a no-break space parts `fl. oz.` So does one after an elision, as in `l'éd|.`
- **A listed abbreviation can take an ordinary word's full stop.** With `in.` and `s.`, both `check-in.` and `1990s.` are one token.
- **A listed abbreviation is spaced as a word, even if it starts or ends with a symbol.** With `US$` and `°C.`, changing the 5 in `US$5` or `5°C.` gives `US$ 6` or `6 °C.` Without the list, no space is added.
- **A link takes in ASCII marks that aren't its own.** `www.a.com,www.b.com` and `https://a.com.[1]` are each one token, and `_www.a.com_` gives `_|www.a.com_`.
