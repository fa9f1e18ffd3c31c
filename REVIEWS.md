# Reviews

## 2027-01-08, at 0f2e2fc
`|` parts the tokens, and `\n` is a line break.

### What was tried
All through a caller that isn't committed. Nothing panicked, and no token was lost.
- About 170 texts and edits by hand: numbers, addresses, contractions, quotations, Markdown, other scripts, and a caller's abbreviations with prefixes, overlaps and edits beside them. These found the bugs below.
- Generated input, with no wrong answer: 6,000 lists of nested entries of up to 250 characters against a separate model, 30,000 batches against their edits made singly, 11,800 moves there and back, and 40,000 batches on whole lines. 30,000 mixes of moves, splices and whole lists were run just for panics.
- Seven whole-list tools, such as one that drops every `the`, on up to 650 KB of real prose. Each gave the same spacing as a batch.
- Speed: 200,000 abbreviations, 23 awkward patterns repeated 200,000 times, 300,000 moves, and whole lists of 300,000 tokens that were reversed, sorted or unrelated. None took much over a second.

### Bugs, worst first
**1. An odd straight mark turns the quotations before it inside out, when the text starts with one.**
- Input: `join(split(text).tokens())`, with the text `'No,' she said. 'Go,' he said. The boys' dog left.`
- Right: that text. NOTES.md says "New straight ones take turns to open and close, and a spare ' after an s is a possessive."
- Got: `'No, 'she said.' Go, 'he said. The boys' dog left.`
- Likewise `"Hi," he said. "Go on.` gives `"Hi, "he said." Go on.`, where the first two marks both open. With `So` in front, it comes out right.

**2. A new pair of straight marks faces outward, when other paragraphs have apostrophes.**
- Input: split `It was '99.\n\nHe said hello to me.\n\nThe boys' dog left.`, and `splice(7, 8, ["'", "hello", "'"])`. Inserting the two marks in a batch does the same.
- Right: `He said 'hello' to me.` in the middle, by the same rule. The text has no quotation that the pair could be interrupting.
- Got: `He said' hello 'to me.` So it does with `'cause` for `'99`. Without either the first apostrophe or the last, it comes out right.

**3. A token such as `[...]` runs into the next word, and takes away or moves a paragraph break.**
- Input: split `He said [...]\n\nThen he left.` with the list `["[...]"]`, and `replace(3, "So")`.
- Right: `He said [...]\n\nSo he left.`, which is what replacing `Then` gives without the list. A line break next to an edit stays unless a mark has to cling across it, and a bracket that's already closed opens nothing.
- Got: `He said [...]So he left.`
- It needs no list. In `He said a lot and left.`, `splice(2, 4, ["[...]"])` gives `He said [...]and left.` In `He said a lot\n\nThen he left.` it gives `He said\n\n[...]Then he left.` The tokens `[…]`, `(?)` and `(!)` run into the next word too.

**4. A contraction with a straight apostrophe becomes part of a web address that has no path.**
- Input: split `www.example.com's owner`.
- Right: `www.example.com|'s|owner`. NOTES.md says that the endings are split off "with either apostrophe", and a host can't have one. Both `example.com's` and `www.example.com’s` are split.
- Got: `www.example.com's|owner`, so a tool gets an address that doesn't exist. `https://example.com's` and `https://example.com'll` stay whole too.

### For the owner to decide
These follow README.md or NOTES.md, but could hurt a user.
- **An edit can merge two paragraphs, if the second then starts with a closing mark.** Removing `However` from `One.\n\nHowever, it is.` gives `One., it is.` Replacing `it` with `this` in `See it\n\n![img](a.png)` gives `See this![img](a.png)`.
- **A whole list can garble a dropped paragraph or a moved mark.** Dropping the middle of `One.\n\nThe cat sat.\n\nThe dog ran.` gives `One.\n\nThe\n\ndog ran.` Moving the marks of `A "big" dog.` to `dog` gives `A big" dog".`
- **`join(tokens)` pairs possessives and inch marks as quotations.** It gives `The dogs 'bowls and the cats' toys are here.` and `A 12 "pipe is" big "here.`
- **A listed abbreviation can still lose its period:** `Calif|..`, `Calif|....`, `.5min|.` and `1½min|.`, and `fl|.|oz.` where a line break or a no-break space parts `fl. oz.` So does one after an elision, as in `l'éd|.`
- **A listed abbreviation can take an ordinary word's full stop.** With `in.` and `s.`, both `check-in.` and `1990s.` are one token.
- **A listed abbreviation is spaced as a word, even if it starts or ends with a symbol.** With `US$` and `°C.`, changing the 5 in `US$5` or `5°C.` gives `US$ 6` or `6 °C.` Without the list, no space is added.
- **A link takes in ASCII marks that aren't its own.** `www.a.com,www.b.com` and `https://a.com.[1]` are each one token, and `_www.a.com_` gives `_|www.a.com_`.

## 2027-01-08, a second review, at fab83d2
The code is the same as above, so those four bugs are still open, and the numbers here go on from them.

### What was tried
All through the demo, or a caller that isn't committed. Nothing panicked, and no token was lost.
- About 180 texts and edits by hand: marks beside other marks, quoted punctuation, German quotations, indented lines, invisible characters, and NOTES.md's rules for splitting at their edges. These found the bugs below.
- Known answers, on 6,000 generated dialogues in four styles of quotation mark: sentences were dropped or reordered in three ways, marks were restyled, and words were redacted or put in brackets or quotation marks. All came out right, except that a straight pair inside one of its own kind interrupts it, as it's meant to.
- In 475 KB of manuals and licenses, each of the 24,000 words beside a mark or a number was replaced in turn. Runs of spaces aside, only 83 changed the spacing, nearly all in program code.
- 19,800 pairs of a move or a splice with another further on gave the same text in one batch as in two, in either order.
- Speed: none of 6,340 patterns of up to five pieces, with non-ASCII and invisible characters among them, took over 0.1 s at 60,000 characters.

### Bugs, worst first
**5. An unedited quotation mark that's used against its English shape turns around beside a dash or a spaced ellipsis, and merges two paragraphs.**
- Input: split `„Warte …“\n\nEr ging.`, and `replace(4, "Sie")`.
- Right: `„Warte …“\n\nSie ging.` NOTES.md says that a quotation mark "faces the way that it did in the original". With `„Warte!“` the break stays.
- Got: `„Warte …“Sie ging.` So it does with `„Warte—“`, and within a line: `»Warte …«rief er.`
- An opening mark turns too. In `Er ging.\n\n»… und dann?«`, `replace(2, "!")` gives `Er ging!»… und dann?«`.

**6. New straight marks around punctuation face outward, and turn the next new pair inside out.**
- Input: split `Type ? for help, or quit to stop.`, and apply `[:splice(1, 2, ["\"", "?", "\""]), :splice(6, 7, ["\"", "quit", "\""])]`.
- Right: `Type "?" for help, or "quit" to stop.` NOTES.md says "New straight ones take turns to open and close". Unlike in bugs 1 and 2, there's no odd mark.
- Got: `Type"? "for help, or" quit "to stop.` Joining the tokens of `Type "?" for help` afresh gives `Type"? "for help`, and quoting the bracket in `The ( sign opens.` gives `The "("sign opens.`

**7. Changing a dash parts it from a symbol that it touched, which breaks Markdown's emphasis.**
- Input: split `She said **wait--** and left.`, and `replace(4, "—")`, as a tool that mends dashes would.
- Right: `She said **wait—** and left.` NOTES.md says that a dash or a symbol "faces the way that it did in the original, and so does one of its kind that replaces it". Even a new `—` touches both neighbors.
- Got: `She said **wait— ** and left.` Likewise `_wait--_` gives `_wait— _`, and `*--wait*` gives `* —wait*`. Changing each `—` of `d——d` to `--` gives `d-- --d`.

**8. A word with an inner period, an apostrophe or a leading number loses its period before a comma or a semicolon.**
- Input: split `Ann Lee, Psy.D., spoke.`
- Right: `Ann|Lee|,|Psy.D.|,|spoke|.` NOTES.md counts "any word whose period is followed by a comma or a semicolon" as an abbreviation, and says "A number may come first". `Calif.,` and `5 min.,` keep theirs.
- Got: `Ann|Lee|,|Psy.D|.|,|spoke|.`, so a tool sees two sentences. Likewise `D.Sc|.|,`, `M.Eng|.|;`, `Int'l|.|,` and `5min|.|,`
- A number also stops a built-in one that needs a capital: `on 5Dec. we` gives `on|5Dec|.|we`, though `5 Dec.` and `5ft.` keep theirs.

**9. A link is cut at a `’s` in the middle of its path.**
- Input: split `https://shop.com/men’s-shoes`.
- Right: one token. Addresses stay whole, and NOTES.md lets a link have `’` inside a word. It's whole with `men's-shoes`, `men’s_shoes` or `don’t-go`.
- Got: `https://shop.com/men|’|s-shoes`. Likewise `https://a.com/Ann|’|s.pdf` and `https://a.com/Ann|’s|%|20page`.

**10. An address that starts with a digit is cut, after a number and a comma or a colon.**
- Input: split `7,123456@qq.com`, as in a pasted row of a table.
- Right: `7|,|123456@qq.com`, since addresses stay whole, and `7,ann@qq.com` is split so.
- Got: `7,123456|@|qq.com`. Likewise `7,163.com|/|a`.

**11. The demo makes a word that doesn't exist.**
- Input: `I ain't.`
- Right: `I am not.`, or the text left alone.
- Got: `I ai not.` It also leaves `can’t` and `CAN'T` as they are, though README.md says that it spells out the contractions.

**Bug 2 needs less than it says.** The earlier apostrophe is enough, if punctuation follows the new pair. In `It was '99.\n\nHe said hello.`, the same splice gives `He said' hello'.`

### For the owner to decide
These follow README.md or NOTES.md, or neither settles them, but they could hurt a user.
- **Moving or removing a line can change how another line is indented.** Moving `tea` before `eggs` in `Shop:\n  eggs\n  milk\n  tea\nDone` gives `Shop:\n  tea\neggs\n  milk\nDone`. Removing `- b` from `- a\n\n    - b\n- c` nests `c` under `a`.
- **A whole list that only replaces tokens one for one can move line breaks.** Adding 1 to each number in `Chapter 1\n\n2 men came.` gives `Chapter\n\n2 3 men came.` Swapping the two words in `yes no\nno yes\nyes no` gives `no yes\nyes no no yes`.
- **Replacing a word turns the tabs and no-break spaces beside it into plain spaces.** So a row `1\t2\t3` becomes `1 5 3`, and loses its columns.
- **Marks that only look like opening or closing ones cling, even across paragraphs.** Replacing the word beside them gives `Sad :(She left.` from `Sad :(\n\nHe left.`, `Try./configure` from `Run ./configure`, and `an's key'` from `the 's key'`.
- **A sign clings to a new neighbor when its number is removed.** `It costs $5 now` becomes `It costs $now`.
- **Joining afresh misplaces a leading `’`, and spaces a hyphen after an abbreviation.** It gives `It was’ 99`, `rock’ n’ roll` and `The U.S. - based firm`.
- **A mailbox of over 64 characters is cut,** as in `reply|+|aaa…|@|example.com`. That's e-mail's own limit, but NOTES.md doesn't give it.
- **A list of abbreviations is prepared again on each call.** With 10,000 entries, splitting 2,000 short lines one by one took 4.4 s, so 100,000 lines would take minutes.
