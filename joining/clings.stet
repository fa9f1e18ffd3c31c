// Works out which side each token clings to.

import unicode
import ../text/spaced { Piece }
import ./draft { Draft }
import ./entries { Entry, are_entries_of }
import ./line_breaks { Space }
import ./marks { Cling, Kind, first_char }
import ./quotes { face_quotes }
import ./rules { may_cling }

pub fn clings_of(original: [Piece], layout: [Space], entries: [Entry]) -> List<Cling> {
  proved require are_entries_of(entries, original)
  claim result.size == entries.size
  claim every at, entry in entries { may_cling(original, entry, result[at]) }

  draft = Draft(original, layout, entries)
  var clings = List.filled_by(entries.size, at => cling_unless_quote(draft, at))
  face_quotes(edit clings, draft)
  clings.map(cling => cling else panic("every quotation mark faces a side"))
}

fn cling_unless_quote(draft: Draft, at: Size) -> Cling? {
  require at < draft.entries.size

  match draft.kinds[at] {
    :word => :neither
    :opening => if follows_its_word(draft, at) { :right_touching_left } else { :right }
    :closing => :left
    :bracketed => touching(follows_its_word(draft, at), false)
    :quote => none
    :dash | :currency | :trailing | :symbol => draft.entries[at].facing else {
      match draft.inherited_habit(at) {
        some(habit) => touching(habit.leans_left, habit.leans_right)
        none => usual_cling(draft.entries, at, draft.kinds[at])
      }
    }
  }
}

// Whether a bracket was written against a word, as in "author(s)", and that word or its replacement
// is still before it.
fn follows_its_word(draft: Draft, at: Size) -> Bool {
  require at < draft.entries.size

  habit = draft.inherited_habit(at) else return false
  habit.leans_left
    and at > 0
    and draft.kinds[at - 1] == :word
    and draft.entries[at - 1].slot is some(slot)
    and draft.entries[at].slot == slot + 1
    and draft.habits[slot].kind == :word
}

// How a dash or a symbol is spaced when the original doesn't say.
fn usual_cling(entries: [Entry], at: Size, kind: Kind) -> Cling {
  require at < entries.size

  token = entries[at].token
  follows_number = at > 0 and entries[at - 1].token.chars.last() is some(c) and unicode.is_digit(c)
  precedes_number = entries.get(at + 1) is some(next) and starts_with_number(next.token)
  match first_char(token) {
    '-' if token == "-" => :neither  // A word keeps its own hyphens, so this one is a dash.
    '-' | '—' | '―' | '\u{2010}' | '\u{2011}' | '/' | '\\' => :touches_both
    '–' if follows_number and precedes_number => :touches_both
    '#' => touching(false, precedes_number)
    _ if kind == :trailing => :touches_left
    _ if kind == :currency => touching(follows_number and not precedes_number, precedes_number)
    else => :neither
  }
}

fn starts_with_number(token: Str) -> Bool {
  token.trim_start_chars(ascii_set("+-.")).chars.first() is some(c) and unicode.is_digit(c)
}

table touching(left: Bool, right: Bool) -> Cling {
  false | false => :neither
  true  | false => :touches_left
  false | true  => :touches_right
  true  | true  => :touches_both
}
