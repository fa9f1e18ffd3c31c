// Reads from the original text how its author spaced each mark, since "a—b" and "a — b" are both
// right, and only the spacing says which way the stars in "*so*" face.

import ../text/spaced { Piece }
import ./marks { Kind, Side, kind_of }
import ./rules { touches }

// A mark leans on a side if it's written against a word there, perhaps with other marks between.
// The star in "(* a" doesn't lean left, since it's the bracket that clings.
// `tight_side` is the side with no space, if only one is so, whatever the token there is.
pub data Habit {
  kind: Kind,
  tight_side: Side?,
  leans_left: Bool = false,
  leans_right: Bool = false,
}

// A mark leans only on a side where it touches a token, and always does where that's a word. It
// never leans back on an opening mark, or forward on a closing one.
pub spec fn are_habits_of(habits: [Habit], original: [Piece]) -> Bool {
  habits.size == original.size and every at, habit in habits {
    habit.kind == kind_of(original[at].token)
      and habit.tight_side == tight_side(touches(original, at), touches(original, at + 1))
      and may_lean_left(original, at, habit.leans_left)
      and may_lean_right(original, at, habit.leans_right)
  }
}

spec fn may_lean_left(original: [Piece], at: Int, leans: Bool) -> Bool {
  if not touches(original, at) { return not leans }
  if kind_of(original[at - 1].token) == :opening { return not leans }
  if kind_of(original[at - 1].token) is :word | :closing { leans }
}

spec fn may_lean_right(original: [Piece], at: Int, leans: Bool) -> Bool {
  if not touches(original, at + 1) { return not leans }
  if kind_of(original[at + 1].token) == :closing { return not leans }
  if kind_of(original[at + 1].token) == :word { leans }
}

pub fn habits_of(original: [Piece]) -> List<Habit> {
  claim are_habits_of(result, original)

  var habits = List.filled_by(original.size, at => Habit {
    kind: kind_of(original[at].token),
    tight_side: tight_side(at > 0 and original[at].space == "", original.get(at + 1)?.space == ""),
  })

  for at in 1..original.size {
    invariant every other, habit in habits {
      habit.kind == kind_of(original[other].token)
        and (if other < at { may_lean_left(original, other, habit.leans_left) })
        and not habit.leans_right
    }

    habits[at].leans_left = original[at].space.is_empty() and ends_a_word(habits[at - 1])
  }

  for at in reverse 1..original.size {
    invariant every other, habit in habits {
      habit.kind == kind_of(original[other].token)
        and may_lean_left(original, other, habit.leans_left)
        and if other >= at - 1 { may_lean_right(original, other, habit.leans_right) }
    }

    habits[at - 1].leans_right = original[at].space.is_empty() and starts_a_word(habits[at])
  }

  habits
}

table tight_side(touches_left: Bool, touches_right: Bool) -> Side? {
  true  | false => :left
  false | true  => :right
  _     | _     => none
}

fn ends_a_word(habit: Habit) -> Bool {
  match habit.kind {
    :word | :closing | :bracketed => true
    :opening | :dash => false
    :quote | :currency | :trailing | :symbol => habit.leans_left
  }
}

fn starts_a_word(habit: Habit) -> Bool {
  match habit.kind {
    :word | :opening | :bracketed => true
    :closing | :dash => false
    :quote | :currency | :trailing | :symbol => habit.leans_right
  }
}
