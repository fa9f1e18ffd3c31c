// Finds the first edit of a batch that gets in the way of another.

import ./edits { Edit, Run, destination_of, is_in_range, run_of }
import ./rules { arrives_at, clashes, gap_of, start_of, takes }

// Returns the number of the first edit that clashes with itself or an earlier one. Until then no
// runs overlap, so each token is visited once.
pub fn first_clash(edits: [Edit], size: Size) -> Size? {
  proved require every change in edits { is_in_range(change, size) }
  claim every index in 0..(result else edits.size) { not clashes(edits[index], edits[..index]) }
  claim if result is some(index) { index < edits.size and clashes(edits[index], edits[..index]) }

  var is_taken = List.filled(size, false)
  var is_inside_a_run = List.filled(size + 1, false), is_destination = List.filled(size + 1, false)
  for index, change in edits {
    invariant every at, taken in is_taken {
      taken == any other in edits[..index] { takes(other, at) }
    }

    invariant every gap, inside in is_inside_a_run {
      inside == any other in edits[..index] { takes(other, gap - 1) and takes(other, gap) }
    }

    invariant every gap, arrives in is_destination {
      arrives == any other in edits[..index] { arrives_at(other, gap) }
    }

    Run { start, end } = run_of(change)
    if is_taken[start..end].has(true) { return index }
    prove every other in edits[..index] {
      not takes(other, max(start, start_of(other)))
        or not takes(change, max(start, start_of(other)))
    }

    is_taken[start..end].fill(true)
    if start < end {
      if is_destination[start + 1..end].has(true) { return index }
      prove every other in edits[..index] {
        not (start < gap_of(other) < end and arrives_at(other, gap_of(other)))
      }

      is_inside_a_run[start + 1..end].fill(true)
    }

    if destination_of(change) is some(destination) {
      if is_inside_a_run[destination.gap] { return index }
      is_destination[destination.gap] = true
    }
  }

  none
}
