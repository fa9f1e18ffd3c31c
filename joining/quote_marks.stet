// Describes the quotation marks for the rules that pair them. Those see a mark in one of two ways:
// as part of the whole text, or as if its paragraph were all there is.

import unicode
import ./draft { Draft }
import ./marks { Cling, Kind, Side, first_char, is_straight_quote }
import ./paragraphs { ParagraphRange }

// A quotation mark, at its position among the tokens. Its `side` is none until that's known.
// `tight_side` is from its habit. It's new if it's straight, and doesn't stand for one of the
// original's.
pub data Mark {
  at: Size,
  side: Side?,
  tight_side: Side?,
  is_new: Bool,
  may_be_possessive: Bool,
  may_be_apostrophe: Bool,
}

// A mark as it's seen within its paragraph.
pub data Located { mark: Mark, paragraphs: ParagraphRange }

// Marks are paired only within their family.
pub type Family = double | single | backtick

pub fn family_of(token: Str) -> Family? {
  match first_char(token) {
    '"' | '“' | '”' => :double
    '\'' | '‘' | '’' => :single
    '`' => :backtick
    else => none
  }
}

// Returns a family's marks, in the text's order.
pub fn marks_of(draft: Draft, clings: [Cling?], family: Family) -> List<Mark> {
  require clings.size == draft.entries.size
  claim every mark in result {
    mark.at < draft.kinds.size and draft.kinds[mark.at] == :quote
  }

  var marks = List<Mark>()
  for at, entry in draft.entries {
    if draft.kinds[at] != :quote or family_of(entry.token) != family { continue }
    (side, inherited) = (clings[at]?.side(), draft.inherited_habit(at))
    marks.push(Mark {
      at,
      side,
      tight_side: inherited?.tight_side,
      is_new: inherited is none and is_straight_quote(entry.token),
      may_be_possessive: may_be_possessive(draft, at),
      may_be_apostrophe: may_be_apostrophe(draft, at, side),
    })
  }

  marks
}

pub fn Mark.in_the_text(self, kinds: [Kind]) -> Mark {
  @between(kinds.get(@at - 1), kinds.get(@at + 1))
}

// `ranges` has the paragraphs of each token.
pub fn Mark.in_its_paragraph(self, kinds: [Kind], ranges: [ParagraphRange]) -> Located {
  require @at < ranges.size

  own = ranges[@at]
  is_first = ranges.get(@at - 1)?.last != own.last
  is_last = ranges.get(@at + 1)?.first != own.first
  alone = Mark { ..self, may_be_possessive: @may_be_possessive and not is_first }
  if own.is_at_break() { return Located { mark: alone, paragraphs: own } }

  before = if is_first { none } else { kinds.get(@at - 1) }
  after = if is_last { none } else { kinds.get(@at + 1) }
  Located { mark: alone.between(before, after), paragraphs: own }
}

// Gives a mark the side that its neighbors show. It has no neighbor at an end of its text or its
// paragraph.
fn Mark.between(self, before: Kind?, after: Kind?) -> Mark {
  if @side is not none { return self }
  Mark { ..self, side: agreed(@tight_side, side_by_neighbors(before, after)) }
}

fn side_by_neighbors(before: Kind?, after: Kind?) -> Side? {
  if before is none | some(:opening) { return :right }
  if after is none | some(:closing) { :left } else { none }
}

// The neighbors mislead in `type "?"`, and the spacing does in `say " hi ".`, so where the two
// disagree, it's left to pairing.
fn agreed(by_spacing: Side?, by_neighbors: Side?) -> Side? {
  if by_spacing is none or by_neighbors is none { return by_spacing else by_neighbors }
  if by_spacing == by_neighbors { by_spacing } else { none }
}

// Whether a mark could be the apostrophe in "the dogs' bowls".
fn may_be_possessive(draft: Draft, at: Size) -> Bool {
  draft.entries.get(at)?.token == "'"
    and draft.entries.get(at - 1)?.token.bytes.last() is some('s' | 'S')
}

// Whether a mark whose side is known could be an apostrophe, as in '99, 'cause and goin'.
fn may_be_apostrophe(draft: Draft, at: Size, side: Side?) -> Bool {
  Draft { entries, kinds, .. } = draft
  entries.get(at)?.token is some("'" | "‘" | "’") and match side {
    some(:left) => kinds.get(at - 1) == :word
    some(:right) =>
      entries.get(at + 1) is some(next) and not unicode.is_upper(first_char(next.token))
    none => false
  }
}
