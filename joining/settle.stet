// Rewrites a layout to say just what joining makes of it.

import ../text/spaced { Piece }
import ./entries { Entry, differ_only_in_places, kept_space }
import ./line_breaks { Space, line_break }
import ./marks { Cling }

// Gives each token a place of its own, with the line break that it would get, and returns those
// places. One empty place stays where tokens were removed, for those that are inserted later to
// take. None does at the `vacated` places, whose tokens were only moved.
pub fn settle(
  original: [Piece],
  edit layout: List<Space>,
  edit entries: [Entry],
  clings: [Cling],
  vacated: Set<Size>,
) -> List<Size> {
  require clings.size == entries.size
  claim differ_only_in_places(entries, old entries)
  claim result.size == entries.size and are_settled(result, layout.size)

  places = line_breaks.places(original, layout, entries, clings)
  var is_free = List.filled_by(layout.size, place => not vacated.has(place))
  for entry in entries {
    place = entry.place else continue
    if place >= layout.size { panic("a place is in the layout") }
    is_free[place] = false
  }

  var settled = List<Space>(), new_places = List<Size>()
  for at in 0..entries.size {
    following = if at == 0 { 0 } else { places[at - 1] + 1 }
    if at > 0 and kept_space(original, entries[at - 1], entries[at]) is not none {
      settled.push(entries[at].slot)
    } else if following < places[at] and is_free.get(following) == true {
      settled.extend([layout[following], line_break(original, layout, following, places[at])])
    } else {
      settled.push(
        if at == 0 { none } else { line_break(original, layout, places[at - 1], places[at]) }
      )
    }

    new_places.push(settled.size - 1)
  }

  if places.last() is some(last) and is_free.get(last + 1) == true {
    settled.push(layout[last + 1])
  }

  for at, place in new_places { entries[at].place = place }
  layout = settled
  new_places
}

// Whether the places are all different, in order, and in a layout of this size.
pub spec fn are_settled(places: [Size], size: Int) -> Bool {
  every at, place in places {
    place < size and every earlier in 0..at { places[earlier] < place }
  }
}
