// Puts the tokens in the order that a batch asks for.

import ../joining/entries { Entry, comes_from, in_place_of }
import ../text/spaced { is_token }
import ./edits { Edit, Move, Run, Turn, destination_of, move_of, run_of }
import ./rules {
  arrives_at, bare, brought, end_of, in_turn, is_good, is_put_after, is_put_before, is_replacement,
  planned, planned_at, start_of, takes,
}

// A token that the batch leaves where it is, or an edit's tokens.
pub type Part = untouched(Size) | edited(Edit)

// The old tokens that a part has, or replaces.
pub fn Part.run(self) -> Run {
  match self {
    :untouched(at) => Run { start: at, end: at + 1 }
    :edited(change) => run_of(change)
  }
}

// How many tokens a part puts in the new text.
pub fn Part.size(self) -> Size {
  // The part has to fit some list, however long, so that its run's length is a Size.
  proved require is_part_of(self, Size.largest())

  if self is :edited(:splice(_, _, tokens)) { tokens.size } else { @run().end - @run().start }
}

pub fn Part.move(self) -> Move? {
  if self is :edited(change) { move_of(change) } else { none }
}

// Whether the parts fit a text of `size` tokens, and none is an empty move.
pub spec fn are_parts_of(parts: [Part], size: Int) -> Bool {
  every part in parts { is_part_of(part, size) }
}

spec fn is_part_of(part: Part, size: Int) -> Bool {
  match part {
    :untouched(at) => at < size
    :edited(change) =>
      is_good(change, size) and (change is :splice(_, _, _) or start_of(change) < end_of(change))
  }
}

// Returns what a batch makes of `size` tokens, from the text's start to its end.
pub fn parts_of(edits: [Edit], size: Size) -> List<Part> {
  proved require every change in edits { is_good(change, size) }
  claim are_parts_of(result, size) and result == planned(edits, size)

  var arrivals = List.filled(size + 1, List<Edit>()), is_taken = List.filled(size, false)
  for index, change in edits {
    invariant every gap, arriving in arrivals {
      arriving == edits[..index].filter(other => arrives_at(other, gap))
    }

    invariant every at, taken in is_taken {
      taken == any other in edits[..index] { takes(other, at) }
    }

    Run { start, end } = run_of(change)
    is_taken[start..end].fill(true)
    if destination_of(change) is some(destination) { arrivals[destination.gap].push(change) }
  }

  var parts = List<Part>()
  for gap, arriving in arrivals {
    invariant are_parts_of(parts, size)
    invariant parts == range_list(0, gap).flat_map(done => planned_at(edits, size, done))

    spec earlier = parts
    prove every change in arriving { is_part_of(:edited(change), size) }
    parts.append(with_turn(arriving, :after_token, size))
    parts.append(with_turn(arriving, :before_token, size))
    parts.append(with_turn(arriving, :in_place, size))
    prove parts == earlier + in_turn(arriving)
    if gap < size and not is_taken[gap] { parts.push(:untouched(gap)) }
    prove parts == earlier + planned_at(edits, size, gap)
  }

  parts
}

fn with_turn(arriving: [Edit], turn: Turn, size: Size) -> List<Part> {
  proved require every change in arriving { is_part_of(:edited(change), size) }
  claim are_parts_of(result, size)
  claim result == match turn {
    :after_token =>
      arriving.filter(change => is_put_after(change)).map(change => Part.edited(change))
    :before_token =>
      arriving.filter(change => is_put_before(change)).map(change => Part.edited(change))
    :in_place =>
      arriving.filter(change => is_replacement(change)).map(change => Part.edited(change))
  }

  arriving.filter(change => destination_of(change)?.turn == turn).map(change => Part.edited(change))
}

pub fn arranged(entries: [Entry], parts: [Part]) -> List<Entry> {
  proved require are_parts_of(parts, entries.size)
  claim every entry in result { entries.has(entry) or is_token(entry.token) }
  claim every entry in result { comes_from(entry, entries) }
  claim bare(result) == parts.flat_map(part => brought(bare(entries), part))

  var arranged = List<Entry>()
  for index, part in parts {
    invariant bare(arranged) == parts[..index].flat_map(done => brought(bare(entries), done))

    arranged.append(entries_of(entries, part))
  }

  arranged
}

fn entries_of(entries: [Entry], part: Part) -> List<Entry> {
  proved require is_part_of(part, entries.size)
  claim every entry in result { entries.has(entry) or is_token(entry.token) }
  claim every entry in result { comes_from(entry, entries) }
  claim bare(result) == brought(bare(entries), part)

  Run { start, end } = part.run()
  :edited(:splice(_, _, tokens)) = part else return entries[start..end]
  prove bare(entries)[start..end].map(entry => entry.token)
    == entries[start..end].map(entry => entry.token)
  in_place_of(entries[start..end], tokens, :splice)
}
