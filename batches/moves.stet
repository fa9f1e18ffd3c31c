// Moves passages with their line breaks.
//
// A passage's places are copied to where it lands. The old ones stay, empty, so that the gap that
// it leaves is spaced just as after a removal.

import ../joining/clings { clings_of }
import ../joining/entries { Entry }
import ../joining/line_breaks { Space }
import ../joining/settle { settle }
import ../text/spaced { Piece }
import ./edits { Move, Run }
import ./order { Part, arranged }
import ./whole_lines { break_line, parting_of }

// Makes a batch that has moves in it.
pub fn rearranged(
  original: [Piece],
  edit layout: List<Space>,
  take entries: List<Entry>,
  parts: [Part],
) -> List<Entry> {
  old_clings = clings_of(original, entries)
  for Move { start, end, .. } in parts.filter_map(part => part.move()) {
    for at in start..end { entries[at].facing = old_clings[at] }
  }

  places = settle(original, edit layout, edit entries, old_clings, Set())
  partings = parts.map(part => parting_of(original, layout, places, try part.move()))
  vacated = make_room(edit layout, edit entries, places, parts, partings)

  var moved = arranged(entries, parts)
  clings = clings_of(original, moved)
  new_places = settle(original, edit layout, edit moved, clings, vacated)

  // Something else that arrived at the same gap may have joined a whole line at its far end.
  var start = 0
  for index, part in parts {
    end = start + part.size()
    if partings[index] is some(parting) {
      for gap in [start, end] {
        break_line(original, edit layout, moved, clings, new_places, gap, parting)
      }
    }

    start = end
  }

  moved
}

// Adds places for the passages, and gives each entry the one that it's about to have. Returns the
// places that the passages leave.
fn make_room(
  edit layout: List<Space>,
  edit entries: [Entry],
  places: [Size],
  parts: [Part],
  partings: [Space],
) -> Set<Size> {
  var wider = List<Space>(), shifted = List<Size>()  // `shifted` has each old place's new number.
  for index, part in parts {
    Run { start, end } = part.run()
    var shift = wider.size - shifted.size
    if part.move() is some(Move { token, is_after, .. }) {
      copy_places(layout, edit wider, edit shifted, up_to: places[token] + Int(is_after))
      shift = wider.size - places[start]

      // A passage that's put before a token takes over the space before it.
      parting = partings[index]
      wider.push(if is_after { parting } else { replace(edit layout[places[token]], parting) })
      wider.extend(layout[places[start] + 1..places[end - 1] + 1])
    }

    for at in start..end { entries[at].place = places[at] + shift }
  }

  copy_places(layout, edit wider, edit shifted, up_to: layout.size)
  layout = wider

  var vacated = Set<Size>()
  for Move { start, end, .. } in parts.filter_map(part => part.move()) {
    vacated.extend(shifted[places[start]..places[end - 1] + 1])
  }

  vacated
}

fn copy_places(layout: [Space], edit wider: List<Space>, edit shifted: List<Size>, up_to: Int) {
  for place in shifted.size..up_to {
    shifted.push(wider.size)
    wider.push(layout[place])
  }
}
