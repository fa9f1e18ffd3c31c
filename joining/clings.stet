// Works out which side each token clings to.

import unicode
import ../text/spaced { Piece }
import ./entries { Entry, are_entries_of }
import ./habits { Habit, habits_of, inherited_habit }
import ./line_breaks { Space }
import ./marks { Cling, Kind, first_char, kind_of }
import ./quotes { face_quotes }
import ./rules { may_cling }

pub fn clings_of(original: [Piece], layout: [Space], entries: [Entry]) -> List<Cling> {
  proved require are_entries_of(entries, original)
  claim result.size == entries.size
  claim every at, entry in entries { may_cling(original, entry, result[at]) }

  habits = habits_of(original)
  kinds = entries.map(entry => kind_of(entry.token))
  var clings = List.filled_by(entries.size, at => match kinds[at] {
    :word => Cling.neither
    :opening => if follows_its_word(habits, entries, kinds, at) {
      :right_touching_left
    } else {
      :right
    }
    :closing => :left
    :bracketed => touching(follows_its_word(habits, entries, kinds, at), false)
    :quote => :neither
    :dash | :currency | :trailing | :symbol => entries[at].facing else {
      match inherited_habit(habits, entries, kinds, at) {
        some(habit) => touching(habit.leans_left, habit.leans_right)
        none => usual_cling(entries, at, kinds[at])
      }
    }
  })

  face_quotes(edit clings, original, layout, entries, kinds, habits)
  clings
}

// Whether a bracket was written against a word, as in "author(s)", and that word or its replacement
// is still before it.
fn follows_its_word(habits: [Habit], entries: [Entry], kinds: [Kind], at: Size) -> Bool {
  require at < entries.size and kinds.size == entries.size

  habit = inherited_habit(habits, entries, kinds, at) else return false
  habit.leans_left
    and at > 0
    and kinds[at - 1] == :word
    and entries[at - 1].slot is some(slot)
    and entries[at].slot == slot + 1
    and habits[slot].kind == :word
}

// How a dash or a symbol is spaced when the original doesn't say.
fn usual_cling(entries: [Entry], at: Size, kind: Kind) -> Cling {
  require at < entries.size

  token = entries[at].token
  follows_number = at > 0 and entries[at - 1].token.chars.last() is some(c) and unicode.is_digit(c)
  precedes_number = entries.get(at + 1) is some(next) and starts_with_number(next.token)
  match first_char(token) {
    '-' if token == "-" => :neither  // A word keeps its own hyphens, so this one is a dash.
    '-' | '—' | '―' | '\u{2010}' | '\u{2011}' | '/' | '\\' => :touches_both
    '–' if follows_number and precedes_number => :touches_both
    '#' => touching(false, precedes_number)
    _ if kind == :trailing => :touches_left
    _ if kind == :currency => touching(follows_number and not precedes_number, precedes_number)
    else => :neither
  }
}

fn starts_with_number(token: Str) -> Bool {
  token.trim_start_chars(ascii_set("+-.")).chars.first() is some(c) and unicode.is_digit(c)
}

table touching(left: Bool, right: Bool) -> Cling {
  false | false => :neither
  true  | false => :touches_left
  false | true  => :touches_right
  true  | true  => :touches_both
}
