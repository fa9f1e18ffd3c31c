# Notes

## Rules that must always hold
1. If I edit nothing, I get my text back exactly.
2. Two tokens that were neighbors, and that I didn't touch, keep the spacing that they had, also when I hand back a whole list, and inside a passage that I move.
3. Next to an edit, an opening mark clings to the right and a closing mark to the left, and two words never run together.
4. No token is empty or contains whitespace.
5. The text that I get back has my tokens, in order, with nothing but whitespace added.
6. An edit or a batch does all that I named and nothing else, or is refused and changes nothing.
7. Decimals, abbreviations and addresses stay whole.
8. One changed token gives the same text whether I edit it by position or hand back the whole list, so long as the list shows which token it was.
9. A batch without moves gives the same text as its edits made singly, from the text's end to its start.
10. My abbreviations keep their periods.
11. Text that has none of my abbreviations is cut exactly as it is without a list.
12. Replacing one word with another keeps the paragraph break beside it, unless a mark that really opens or closes has to cling across it.
13. A pair of quotation marks that I add within one paragraph faces the same way, whatever the other paragraphs hold. The exception is a mark that's inserted right at a paragraph break, which could belong to either side, and goes where it makes whole pairs.

## Other rules
Splitting:
- The contractions and abbreviations are English. Other text rejoins exactly, but a script without spaces isn't cut into words.
- Addresses are e-mail and web addresses.
- Whitespace is Unicode's, so a no-break space separates tokens too.
- The endings n't, 's, 'm, 'd, 'll, 're and 've are split off, in any case and with either apostrophe, so "can't" is "ca" and "n't". Other words keep theirs: o'clock, 'tis, 'em, '90s.
- Hyphenated words, names such as AT&T, notes.txt and .NET, and numbers such as -5, 1,000.50, 0·05, 1e+9, 10:30 and 1/2 are single tokens. Currency signs and % are split off.
- A number keeps its leading sign or point after a space, an opening mark, a dash or a separator, as in (-5), `*.5*` and .25–.75, but not after a word or a closing bracket, as in (a)-1.
- A built-in abbreviation is a listed word (splitting/abbreviations.stet), dotted letters such as U.S., the al. of "et al.", an initial or v. before a capital, or any word whose period is followed by a comma or a semicolon. I is an initial only before another. A number may come first, as in 5ft., 5Dec. and 5:30p.m., but 21ST and 3RD are ordinals. An abbreviation keeps its period even at the end of a sentence, so "plan B. Then" has no token for that period.
- The word before such a comma or semicolon is letters, perhaps with inner periods, apostrophes or a leading number: `Psy.D.,`, `Int'l.,`, `5min.,`. A bare number, an address and a contraction's ending don't take that period. There, a host with no scheme, www. or path is an address only if it ends in a common domain (splitting/addresses.stet), so `op.cit.,` keeps its period and `example.net.,` doesn't.
- A mailbox starts with a letter, a digit or the + of a phone number, and may also have apostrophes, _, %, +, & and single periods and hyphens. In a mailbox or a host, -- is a dash, unless the address starts with a scheme or www., or it's in xn--, or between an @ and the next period.
- A link with no scheme and no www. needs its last label in lowercase to keep its path, so ASP.NET/Java is cut. With no path it's a word like any other, so example.Net is cut, as stop.Then is. But .com, .org and .edu count in any case.
- @names and #tags stay whole, as addresses do. They start with a letter, and have letters, digits and _, with single hyphens, periods or @ between. Besides letters, digits and ASCII, a link may have ’, –, · or ・ inside a word. Punctuation at the end of a link isn't part of it, and nor is a bracket that it didn't open.
- Each mark is a token, but a run such as ..., -- or ** is one. An emoji or an accented letter is never cut.

A caller's abbreviations:
- They add to the built-in ones, for that split alone. One counts where the text has exactly its characters, in the same case, from where a token starts without the list to where one ends. Those tokens become one, so a list never adds a cut.
- It may also start after a word's hyphen, or after the number that starts the word or follows that hyphen. The prefix stays in the token. No part of an address is a prefix, so `Calif.` doesn't count in `example.com/ex-Calif.` A number that's a token by itself stays one, so with `°C.`, `5°C.` gives `5` and `°C.`
- Of two that overlap, the one whose own characters start first wins, and then the longer, even if it was one token already. The loser counts for nothing. The list's order and repeats don't matter.
- No list is refused. An entry that's empty, or starts or ends with whitespace, matches nothing. Whitespace inside one has to match exactly.

Joining:
- A token that's replaced by the text that it had counts as unedited. One that's removed and inserted again is an edit.
- A token that the user gives is never split or changed. With a letter or a digit in it, it's a word, unless it's one of the endings above, which cling to the left.
- A token of marks that starts with an opening bracket and ends with a closing one, such as `[...]` or `(?)`, is spaced on each side as the bracket there would be, whether it's supplied or from a list of abbreviations.
- A fresh space is one plain space, even where the original had a tab or two spaces.
- A dash, a symbol or a quotation mark faces the way that it did in the original, and so does one of its kind that replaces it. Currency signs are one kind, marks such as % and … are another, and the other symbols are a third. A bracket that touched a word, as in author(s), touches that word's replacement.
- An unedited quotation mark that touched a dash, an ellipsis or a sign such as % or € on one side, perhaps with other quotation marks between, and had whitespace on the other, faces the side that it touched, even against its English shape. If that whitespace had a blank line, it does so whatever it touched.
- Where several tokens are replaced at once, a quotation mark replaces another only if it has the same rank among their quotation marks, counted from both ends, or from either end if it's the same mark. Otherwise it's a new one.
- A new —, -- or / touches both neighbors, a new ellipsis or % touches the left one, and a new currency sign or # touches its number. Most other new symbols, and a lone -, get spaces.
- New curly quotation marks go by their shape as in English, even in place of a mark that faced the other way. Only ’ keeps that side, for ’cause. New straight ones take turns to open and close, even one that starts the text or follows an opening bracket, and a spare ' after an s is a possessive.
- A blank line ends a paragraph. Several new straight marks of one kind in a paragraph are settled from that paragraph alone. A lone one takes its turn in the whole text.
- A new pair interrupts a quotation of its own kind that opens and closes in its paragraph. Otherwise it opens and then closes.
- Two new marks aren't a pair if their neighbors say otherwise, as in `6", or 7".`, or if old marks lie between them and each could be a possessive or an old mark's missing partner. Around bare punctuation, as in `"?"`, they're known for a pair only if their paragraph has no other new mark of their kind.
- A straight mark that's inserted at a paragraph break goes to the side where it makes whole pairs. If neither does, as with an odd number of new marks, it goes to the side that it faces in the whole text.
- A line break next to an edit stays, unless a mark has to cling across it.
- Tokens that replace others stay on their line. Where removed tokens had several line breaks around them, the widest is kept, unless that's at an end of the text.
- Tokens that are inserted at a line break start the next line, unless the first of them clings to the left. To add words to the end of a line, splice them in with its last token.
- A line break that a mark clings across moves to the mark's other side. It's dropped if the spacing there is unedited.
- `set_tokens` matches tokens without regard to case, but prefers those in the same case, so it can tell which of "The the" was dropped. It has no preference for whole lines or for lists of equal length. It sees a move as a removal and an insertion, so moved text loses its own spacing and line breaks.

Batches:
- Every position counts in the tokens as they stood before the batch. A destination stays where it was, even if its token is removed or moved.
- At one place, passages put after a token come first, then insertions and passages put before a token, both groups in the batch's order, and last whatever replaces a run starting there.
- Two edits clash if their runs share a token, or one inserts or lands strictly inside the other's run. A move can clash with itself.
- The error names the first edit that's bad, or that clashes with itself or an earlier one. If that edit has several faults, a bad position comes first, then a bad token, then a clash.
- An empty move, or an insertion of no tokens, does nothing and clashes with nothing, but its positions have to be in range.

Moves:
- A passage takes its inner spacing and line breaks along, and its marks face as they did. The place that it left is spaced as after a removal, and so counts the line breaks inside the passage too.
- A straight quotation mark that stays behind, and that only pairing can settle, takes turns with the marks in their new order.
- It joins the line of the token that was named, with marks clinging as usual.
- Whole lines stay whole when put before a line's first token or after its last, except that a mark still clings across their edge. They're parted from that token by whichever of their bordering spaces had fewer line breaks, the later on a tie. The whitespace at the text's ends doesn't count, and stays put.
- That space also parts them from anything else that the batch would put on their first or last line, unless a mark has to cling there.
- Whatever these rules say, unedited original neighbors that end up together get their original spacing.
- Lines are those of the text as it would be joined just before the batch. A line break that a mark had dropped or moved by then doesn't come back, except between unedited original neighbors.
- Tokens that are inserted where others were removed take their line. Where a passage was moved away, that's so only within its batch.
