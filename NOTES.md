# Notes

## Rules that must always hold
1. If I edit nothing, I get my text back exactly.
2. Two tokens that were neighbors, and that I didn't touch, keep the spacing that they had, also when I hand back a whole list, and inside a passage that I move.
3. Next to an edit, an opening mark clings to the right and a closing mark to the left, and two words never run together.
4. No token is empty or contains whitespace.
5. The text that I get back has my tokens, in order, with nothing but whitespace added.
6. An edit or a batch does all that I named and nothing else, or is refused and changes nothing.
7. Decimals, abbreviations and addresses stay whole.
8. One changed token gives the same text whether I edit it by position or hand back the whole list, so long as the list shows which token it was.
9. A batch without moves gives the same text as its edits made singly, from the text's end to its start.
10. My abbreviations keep their periods.
11. Text that has none of my abbreviations is cut exactly as it is without a list.
12. Replacing one word with another keeps the paragraph break beside it, unless a mark that really opens or closes has to cling across it.
13. A pair of quotation marks that I add within one paragraph faces the same way, whatever the other paragraphs hold. The exception is a mark that's inserted right at a paragraph break, which could belong to either side, and goes where it makes whole pairs.

## Other rules
These are the ones that neither SPEC.md nor README.md gives.

Splitting:
- Whitespace is Unicode's, so a no-break space separates tokens too.
- The endings n't, 's, 'm, 'd, 'll, 're and 've are split off, in any case and with either apostrophe, so "can't" is "ca" and "n't". Other words keep their apostrophes: o'clock, 'tis, 'em, '90s.
- Hyphenated words, names such as AT&T, notes.txt and .NET, and numbers such as -5, 1,000.50, 0·05, 1e+9, 10:30 and 1/2 are single tokens. Currency signs and % are split off.
- A number keeps its leading sign or point after a space, an opening mark, a dash or a separator, as in (-5), `*.5*` and .25–.75, but not after a word or a closing bracket, as in (a)-1.
- Each mark is a token, but a run such as ..., -- or ** is one. An emoji or an accented letter is never cut.

Abbreviations:
- A built-in one is a listed word (splitting/abbreviations.stet), dotted letters such as U.S., the al. of "et al.", or an initial or v. before a capital. I is an initial only before another. A number may come first, as in 5ft., 5Dec. and 5:30p.m., but 21ST and 3RD are ordinals. It keeps its period even at the end of a sentence, so "plan B. Then" has no token for that period.
- So is any word whose period is followed by a comma or a semicolon, if it's letters, perhaps with inner periods, apostrophes or a leading number: `Psy.D.,`, `Int'l.,`, `5min.,`. A bare number, an address and a contraction's ending don't take that period.
- A caller's abbreviation may have both a hyphenated prefix and a number before it, as in `sub-5min.` No part of an address is a prefix, so `Calif.` doesn't count in `example.com/ex-Calif.` A number that's a token by itself stays one, so with `°C.`, `5°C.` gives `5` and `°C.`
- Where two of a caller's overlap, a prefix doesn't count toward starting first. The winner wins even if it was one token already, and the loser counts for nothing. No list is refused.

Addresses:
- These are e-mail and web addresses, @names and #tags. Those last two start with a letter, and have letters, digits and _, with single hyphens, periods or @ between.
- A mailbox starts with a letter, a digit or the + of a phone number, and may also have apostrophes, _, %, +, & and single periods and hyphens. In a mailbox or a host, -- is a dash, unless the address starts with a scheme or www., or it's in xn--, or between an @ and the next period.
- Besides letters, digits and ASCII, a link may have ’, –, · or ・ inside a word. Punctuation at the end of a link isn't part of it, and nor is a bracket that it didn't open.
- A host with no scheme and no www. is an address if it ends in .com, .org or .edu, in any case. Any other needs its last label in lowercase to keep its path, so ASP.NET/Java is cut. With no path it's a word like any other, so example.Net is cut, as stop.Then is. But before a period and a comma or a semicolon, a common domain (splitting/addresses.stet) makes it an address, so `example.net.,` gives up its period and `op.cit.,` doesn't.

Marks next to an edit:
- A token that's removed and inserted again counts as edited.
- A dash, a symbol or a quotation mark that replaces one of its kind faces as that one did, except that a curly mark other than ’ goes by its English shape. Currency signs are one kind, marks such as % and … are another, and the other symbols are a third. A bracket that touched a word, as in author(s), touches that word's replacement.
- A new —, -- or / touches both neighbors, a new ellipsis or % touches the left one, and a new currency sign or # touches its number. Most other new symbols, and a lone -, get spaces.

Quotation marks:
- An unedited mark that touched a dash, an ellipsis or a sign such as % or € on one side, perhaps with other quotation marks between, and had whitespace on the other, faces the side that it touched, even against its English shape. If that whitespace had a blank line, it does so whatever it touched.
- New straight marks take turns even after an opening bracket, and a spare ' after an s is a possessive. Of several after an s, the last is the spare one.
- A blank line ends a paragraph. Several new straight marks of one kind in a paragraph are decided from that paragraph alone, and a pair that has no quotation to interrupt opens and then closes. A lone one takes its turn in the whole text, so it can close a quotation from an earlier paragraph.
- Two new marks aren't a pair if their neighbors say otherwise, as in `6", or 7".`, or if old marks lie between them and each could be a possessive or an old mark's missing partner.
- A straight mark at a paragraph break that makes whole pairs on neither side, as with an odd number of new marks, goes to the side that it faces in the whole text.

Line breaks:
- Tokens that replace others stay on their line, and those that are inserted where others were removed take that line. Where a passage was moved away, that's so only within its batch.
- Where removed tokens had several line breaks around or among them, the widest is kept, unless that's at an end of the text. The place that a moved passage left is spaced in the same way.
- Tokens that are inserted at a line break start the next line, unless the first of them clings to the left. To add words to the end of a line, splice them in with its last token.
- A line break that a mark clings across moves to the mark's other side. It's dropped if the spacing there is unedited.

Whole lists:
- `set_tokens` prefers a match in the same case, so it can tell which of "The the" was dropped. It has no preference for whole lines or for lists of equal length.

Batches and moves:
- If an edit has several faults, its error gives a bad position first, then a bad token, then a clash.
- An empty move, or an insertion of no tokens, does nothing and clashes with nothing, but its positions have to be in range.
- A moved passage's marks face as they did. A straight quotation mark that stays behind, and that only pairing can decide, takes turns with the marks in their new order.
- Whole lines that stay whole are parted from the token that was named by whichever of their bordering spaces had fewer line breaks, the later on a tie. The whitespace at the text's ends doesn't count. That space also parts them from anything else that the batch would put on their first or last line, unless a mark has to cling there, or they meet an unedited neighbor from the original.
- Lines are those of the text as it would be joined just before the batch. A line break that a mark had dropped or moved by then doesn't come back, except between unedited original neighbors.
