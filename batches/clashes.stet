// Finds the first edit of a batch that gets in the way of another.

import ./edits { Edit, Run, destination_of, is_in_range, run_of }

// Returns the number of the first edit that clashes with itself or an earlier one. Until then no
// runs overlap, so each token is visited once.
pub fn first_clash(edits: [Edit], size: Size) -> Size? {
  proved require every change in edits { is_in_range(change, size) }

  var is_taken = List.filled(size, false)
  var is_inside_a_run = List.filled(size + 1, false), is_destination = List.filled(size + 1, false)
  for index, change in edits {
    Run { start, end } = run_of(change)
    if is_taken[start..end].has(true) { return index }
    is_taken[start..end].fill(true)
    if start < end {
      if is_destination[start + 1..end].has(true) { return index }
      is_inside_a_run[start + 1..end].fill(true)
    }

    if destination_of(change) is some(destination) {
      if is_inside_a_run[destination.gap] { return index }
      is_destination[destination.gap] = true
    }
  }

  none
}
