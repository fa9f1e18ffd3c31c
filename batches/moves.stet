// Moves passages with their line breaks.
//
// A passage's places are copied to where it lands. The old ones stay, empty, so that the gap that
// it leaves is spaced just as after a removal.

import ../joining/clings { clings_of }
import ../joining/entries { Entry, are_entries_of, differ_only_in_places }
import ../joining/line_breaks { Space }
import ../joining/marks { Cling }
import ../joining/rules { may_cling }
import ../joining/settle { are_settled, settle }
import ../text/spaced { Piece }
import ./edits { Move, Run }
import ./order { Part, are_parts_of, arranged }
import ./rules as batch_rules { bare, brought }
import ./whole_lines { break_line, parting_of }

// Makes a batch that has moves in it.
pub fn rearranged(
  original: [Piece],
  edit layout: List<Space>,
  take entries: List<Entry>,
  parts: [Part],
) -> List<Entry> {
  proved require are_entries_of(entries, original) and are_parts_of(parts, entries.size)
  claim are_entries_of(result, original)
  claim bare(result) == parts.flat_map(part => brought(bare(old entries), part))

  old_clings = clings_of(original, layout, entries)
  keep_facings(original, edit entries, old_clings, parts)
  places = settle(original, edit layout, edit entries, old_clings, Set())
  partings = parts.map(part => parting_of(original, layout, places, try part.move()))
  vacated = make_room(edit layout, edit entries, places, parts, partings)

  prove bare(entries) == bare(old entries)
  var moved = arranged(entries, parts)
  spec unsettled = moved
  clings = clings_of(original, layout, moved)
  new_places = settle(original, edit layout, edit moved, clings, vacated)
  prove bare(moved) == bare(unsettled)

  // Something else that arrived at the same gap may have joined a whole line at its far end.
  var start: Size = 0
  for index, part in parts {
    end = Size.of(start + part.size()) else panic("a part is in the new text")
    if partings[index] is some(parting) {
      for gap in [start, end] {
        break_line(original, edit layout, moved, clings, new_places, gap, parting)
      }
    }

    start = end
  }

  moved
}

fn keep_facings(original: [Piece], edit entries: [Entry], clings: [Cling], parts: [Part]) {
  proved require are_entries_of(entries, original) and are_parts_of(parts, entries.size)
  proved require clings.size == entries.size
  proved require every at, entry in entries { may_cling(original, entry, clings[at]) }
  claim are_entries_of(entries, original) and bare(entries) == bare(old entries)

  for part in parts {
    Move { start, end, .. } = part.move() else continue
    for at in start..end { entries[at].facing = clings[at] }
  }
}

// Adds places for the passages, and gives each entry the one that it's about to have. Returns the
// places that the passages leave.
fn make_room(
  edit layout: List<Space>,
  edit entries: [Entry],
  places: [Size],
  parts: [Part],
  partings: [Space],
) -> Set<Size> {
  proved require places.size == entries.size and are_settled(places, layout.size)
  proved require partings.size == parts.size and are_parts_of(parts, entries.size)
  claim differ_only_in_places(entries, old entries)

  var wider = List<Space>(), shifted = List<Size>()  // `shifted` has each old place's new number.
  for index, part in parts {
    Run { start, end } = part.run()
    var shift = wider.size - shifted.size
    if part.move() is some(Move { token, is_after, .. }) {
      copy_places(layout, edit wider, edit shifted, up_to: places[token] + Int(is_after))
      shift = wider.size - places[start]

      // A passage that's put before a token takes over the space before it.
      parting = partings[index]
      wider.push(if is_after { parting } else { replace(edit layout[places[token]], parting) })
      wider.extend(layout[places[start] + 1..places[end - 1] + 1])
    }

    for at in start..end { entries[at].place = places[at] + shift }
  }

  copy_places(layout, edit wider, edit shifted, up_to: layout.size)
  layout = wider

  var vacated = Set<Size>()
  for part in parts {
    Move { start, end, .. } = part.move() else continue
    vacated.extend(shifted[places[start]..places[end - 1] + 1])
  }

  vacated
}

fn copy_places(layout: [Space], edit wider: List<Space>, edit shifted: List<Size>, up_to: Int) {
  proved require up_to <= layout.size
  claim shifted.size == max(old shifted.size, up_to)
  claim wider.size - shifted.size == old wider.size - old shifted.size

  for place in shifted.size..up_to {
    shifted.push(wider.size)
    wider.push(layout[place])
  }
}
