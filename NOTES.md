# Notes

## Open questions about the spec
- **Should `set_tokens` prefer a reading that drops whole lines?** Dropping the paragraph `The cat sat.` before `The dog ran.` gives `The\n\ndog ran.`, since the lists can't show which "The" went, and the first is kept. A user would see that as breaking rule 2, and it's common in real prose. Looking at the line breaks would mend it, but would be a second rule for ties, where one simple rule was asked for. For now the README gives it as a limit.
- **Should a list of the same length be read as word-for-word replacements?** Swapping the words of `x of\nthe y` is now read as moving one of them, which shifts the line break by a word. Reading it the other way would garble the text between an insertion and a distant removal.
- **Should callers be able to add abbreviations?** One that isn't listed, such as `Calif.` or `min.`, loses its period unless a comma or a semicolon follows.

## Rules that must always hold
1. If I edit nothing, I get my text back exactly.
2. Two tokens that were neighbors, and that I didn't touch, keep the spacing that they had, also when I hand back a whole list.
3. Next to an edit, an opening mark clings to the right and a closing mark to the left, and two words never run together.
4. No token is empty or contains whitespace.
5. The text that I get back has my tokens, in order, with nothing but whitespace added.
6. An edit changes only the tokens that I named, and one that's refused changes nothing.
7. Decimals, abbreviations and addresses stay whole.
8. One changed token gives the same text whether I edit it by position or hand back the whole list, so long as the list shows which token it was.

## Other rules
Splitting:
- The contractions and abbreviations are English. Other text rejoins exactly, but a script without spaces isn't cut into words.
- Addresses are e-mail and web addresses.
- Whitespace is Unicode's, so a no-break space separates tokens too.
- The endings n't, 's, 'm, 'd, 'll, 're and 've are split off, in any case and with either apostrophe, so "can't" is "ca" and "n't". Other words keep theirs: o'clock, 'tis, 'em, '90s.
- Hyphenated words, names such as AT&T, notes.txt and .NET, and numbers such as -5, 1,000.50, 0·05, 1e+9, 10:30 and 1/2 are single tokens. Currency signs and % are split off.
- A number keeps its leading sign or point after a space, an opening mark, a dash or a separator, as in (-5), `*.5*` and .25–.75, but not after a word or a closing bracket, as in (a)-1.
- An abbreviation is a listed word (splitting/abbreviations.stet), dotted letters such as U.S., the al. of "et al.", an initial or v. before a capital, or any word whose period is followed by a comma or a semicolon. I is an initial only before another. A number may come first, as in 5ft. and 5:30p.m. An abbreviation keeps its period even at the end of a sentence, so "plan B. Then" has no token for that period.
- A mailbox starts with a letter, a digit or the + of a phone number, and may also have apostrophes, _, %, +, & and single periods and hyphens. In a mailbox or a host, -- is a dash, unless the address starts with a scheme or www., or it's in xn--, or between an @ and the next period.
- A link with no scheme and no www. needs its last label in lowercase to keep its path, so ASP.NET/Java is cut. With no path it's a word like any other, so example.Net is cut, as stop.Then is. But .com, .org and .edu count in any case.
- @names and #tags stay whole, as addresses do. They start with a letter, and have letters, digits and _, with single hyphens, periods or @ between. Besides letters, digits and ASCII, a link may have ’, –, · or ・ inside a word. Punctuation at the end of a link isn't part of it, and nor is a bracket that it didn't open.
- Each mark is a token, but a run such as ..., -- or ** is one. An emoji or an accented letter is never cut.

Joining:
- A token that's replaced by the text that it had counts as unedited. One that's removed and inserted again is an edit.
- A token that the user gives is never split or changed. With a letter or a digit in it, it's a word, unless it's one of the endings above, which cling to the left.
- A fresh space is one plain space, even where the original had a tab or two spaces.
- A dash, a symbol or a quotation mark faces the way that it did in the original, and so does one of its kind that replaces it. Currency signs are one kind, marks such as % and … are another, and the other symbols are a third. A bracket that touched a word, as in author(s), touches that word's replacement.
- Where several tokens are replaced at once, a quotation mark replaces another only if it has the same rank among their quotation marks, counted from either end. Otherwise it's a new one.
- A new —, -- or / touches both neighbors, a new ellipsis or % touches the left one, and a new currency sign or # touches its number. Most other new symbols, and a lone -, get spaces.
- New curly quotation marks go by their shape as in English, even in place of a mark that faced the other way. Only ’ keeps that side, for ’cause. New straight ones take turns to open and close, and a spare ' after an s is a possessive.
- A line break next to an edit stays, unless a mark has to cling across it.
- Tokens that replace others stay on their line. Where removed tokens had several line breaks around them, the widest is kept, unless that's at an end of the text.
- Tokens that are inserted at a line break start the next line, unless the first of them clings to the left. To add words to the end of a line, splice them in with its last token.
- A line break that a mark clings across moves to the mark's other side. It's dropped if the spacing there is unedited.
- `set_tokens` matches tokens without regard to case, but prefers those in the same case, so it can tell which of "The the" was dropped. It sees a move as a removal and an insertion, so moved text loses its own spacing and line breaks.
