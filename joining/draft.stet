// The edited tokens, together with all that the rules for clinging ask about them.

import ../text/spaced { Piece }
import ./entries { Entry, are_entries_of }
import ./habits { Habit, are_habits_of, habits_of }
import ./line_breaks { Space }
import ./marks { Kind, kind_of }

// `kinds` has an item for each entry, and `habits` one for each of the original's tokens.
pub type Draft {
  pub readonly original: [Piece],
  pub readonly layout: [Space],
  pub readonly entries: [Entry],
  pub readonly kinds: List<Kind>,
  pub readonly habits: List<Habit>,
} where kinds.size == entries.size and habits.size == original.size
  claim are_entries_of(@entries, @original) and are_habits_of(@habits, @original)
  claim every at, kind in @kinds { kind == kind_of(@entries[at].token) }

pub fn Draft.new(original: [Piece], layout: [Space], entries: [Entry]) -> Draft {
  proved require are_entries_of(entries, original)
  claim result.original == original and result.entries == entries

  kinds = entries.map(entry => kind_of(entry.token))
  Draft { original, layout, entries, kinds, habits: habits_of(original) }
}

// A mark has the habit of the original token that it is, or that it replaced, if they're of one
// kind. Where several tokens replaced one, only the first of that kind has.
pub fn Draft.inherited_habit(self, at: Size) -> Habit? {
  require at < @entries.size
  claim if result is some(habit) {
    are_alike(habit.kind, @kinds[at])
      and @entries[at].slot is some(slot)
      and @habits.get(slot) == habit
  }

  slot = try @entries[at].slot
  habit = @habits[slot]
  if not are_alike(habit.kind, @kinds[at]) { return none }
  for earlier in reverse 0..at {
    if @entries[earlier].slot != slot { break }
    if are_alike(habit.kind, @kinds[earlier]) { return none }
  }

  habit
}

// Only an opening bracket's left side goes by habit, and there (?) is just like one.
fn are_alike(a: Kind, b: Kind) -> Bool {
  a == b or (a is :opening | :bracketed and b is :opening | :bracketed)
}
