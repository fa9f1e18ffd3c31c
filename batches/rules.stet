// What the claims ask of a batch. None of this runs, and it uses none of the code's helpers.

import ../joining/entries { Entry, slot_taken_over }
import ../text/spaced { is_token }
import ./edits { Edit }
import ./order { Part }

pub spec fn start_of(change: Edit) -> Int {
  match change {
    :splice(start, _, _) | :move_before(start, _, _) | :move_after(start, _, _) => start
  }
}

pub spec fn end_of(change: Edit) -> Int {
  match change {
    :splice(_, end, _) | :move_before(_, end, _) | :move_after(_, end, _) => end
  }
}

// Whether an edit has no bad position among `size` tokens, and no bad token.
pub spec fn is_good(change: Edit, size: Int) -> Bool {
  0 <= start_of(change) <= end_of(change) <= size and match change {
    :splice(_, _, tokens) => every token in tokens { is_token(token) }
    :move_before(_, _, token) | :move_after(_, _, token) => 0 <= token < size
  }
}

// Whether an edit is bad, or clashes with itself or an earlier one.
pub spec fn is_at_fault(edits: [Edit], index: Int, size: Int) -> Bool {
  0 <= index < edits.size
    and (not is_good(edits[index], size) or clashes(edits[index], edits[..index]))
}

pub spec fn clashes(change: Edit, earlier: [Edit]) -> Bool {
  lands_inside(change, change) or any other in earlier {
    max(start_of(change), start_of(other)) < min(end_of(change), end_of(other))
      or lands_inside(change, other)
      or lands_inside(other, change)
  }
}

spec fn lands_inside(change: Edit, other: Edit) -> Bool {
  (is_put_after(change) or is_put_before(change))
    and start_of(other) < gap_of(change) < end_of(other)
}

pub spec fn takes(change: Edit, at: Int) -> Bool { start_of(change) <= at < end_of(change) }

pub spec fn is_put_after(change: Edit) -> Bool {
  change is :move_after(start, end, _) and start < end
}

// An insertion counts as being put before a token.
pub spec fn is_put_before(change: Edit) -> Bool {
  (change is :move_before(start, end, _) and start < end)
    or (change is :splice(from, to, tokens) and from == to and tokens.size > 0)
}

pub spec fn is_replacement(change: Edit) -> Bool {
  change is :splice(start, end, _) and start < end
}

pub spec fn gap_of(change: Edit) -> Int {
  match change {
    :splice(gap, _, _) | :move_before(_, _, gap) => gap
    :move_after(_, _, token) => token + 1
  }
}

pub spec fn arrives_at(change: Edit, gap: Int) -> Bool {
  gap_of(change) == gap
    and (is_put_after(change) or is_put_before(change) or is_replacement(change))
}

// Whether `after` has just the tokens that a batch names, each with the slot that it should have.
pub spec fn is_outcome(after: [Entry], before: [Entry], edits: [Edit]) -> Bool {
  // Every real list meets this bound. A proof's lists have none, and `planned` needs a Size.
  before.size < Size.largest()
    and bare(after) == planned(edits, before.size).flat_map(part => brought(bare(before), part))
}

pub spec fn planned(edits: [Edit], size: Size) -> [Part] {
  range_list(0, size + 1).flat_map(gap => planned_at(edits, size, gap))
}

// What arrives at a gap, and then the token after it, if no edit takes that.
pub spec fn planned_at(edits: [Edit], size: Size, gap: Int) -> [Part] {
  arriving = in_turn(edits.filter(change => arrives_at(change, gap)))
  if 0 <= gap < size and not any change in edits { takes(change, gap) } {
    arriving + [Part.untouched(gap)]
  } else {
    arriving
  }
}

pub spec fn in_turn(arriving: [Edit]) -> [Part] {
  arriving.filter(change => is_put_after(change)).map(change => Part.edited(change))
    + arriving.filter(change => is_put_before(change)).map(change => Part.edited(change))
    + arriving.filter(change => is_replacement(change)).map(change => Part.edited(change))
}

pub spec fn brought(before: [Entry], part: Part) -> [Entry] {
  match part {
    :untouched(at) => if at < before.size { [before[at]] } else { [] }
    :edited(change) if not (0 <= start_of(change) <= end_of(change) <= before.size) => []
    :edited(:splice(start, end, tokens)) => range_list(0, tokens.size).map(at => {
      Entry { token: tokens[at], slot: slot_taken_over(before[start..end], tokens, at) }
    })
    :edited(change) => before[start_of(change)..end_of(change)]
  }
}

// Just the tokens and their slots, which decide who counts as unedited neighbors.
pub spec fn bare(entries: [Entry]) -> [Entry] {
  entries.map(entry => Entry { token: entry.token, slot: entry.slot })
}
