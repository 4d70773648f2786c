// The names that she may call a length by, in place of copying it off the screen.
import ./building { Building, Span, opening, outside, room_span }
import ./length { Length }
import ./question { Question }
import ./refusal { Unreadable }
import ./sheet { distance }
import ./tokens

// These are the names of every building, so that one that isn't in hers is refused with the reason.
const all_names: List<Text> = ["overall", "window", "wall", "outside wall", "partition"]
  + building.room_names().map(name => name.lower_ascii())

fn single_spaced(typed: Str) -> Text { tokens.tidied(typed).words().list().join(" ") }

// Returns the name that is the whole of this typing, in lower case and without its "the".
pub fn read(typed: Str) -> Text? {
  name = single_spaced(typed).trim_prefix("the ")
  if all_names.any(known => known == name) { name } else { none }
}

// Where a length goes, and the reason for refusing something else there, with a name in it or not.
pub table Slot | if_named: Unreadable | otherwise: Unreadable {
  answer       | :name_outside_sum    | :not_a_length
  term         | :name_not_alone      | :garbled_length
  result       | :name_outside_sum    | :garbled_length
}

// Returns the reason for refusing typing that isn't a length, which may be a stray name in it.
pub fn why_not_a_length(typed: Str, slot: Slot) -> Unreadable {
  padded = " {single_spaced(typed)} "
  if all_names.any(name => padded.contains(" {name} ")) { slot.if_named } else { slot.otherwise }
}

// Walls of one kind are equally thick, so the one that's furthest west stands for them all.
fn span_of(name: Str, plan: Building) -> Span {
  match name {
    "overall" => outside
    "window" => opening
    "wall" | "outside wall" => Span { west: :corner(:west), east: :face(0, :west) }
    "partition" if plan.rooms.size == 1 => fail Unreadable.no_partition
    "partition" => Span { west: :face(0, :east), east: :face(1, :west) }
    _ if name == plan.front_room.lower_ascii() => Span {
      west: :face(0, :west),
      east: :face(plan.end_room(:east), :east),
    }
    else => {
      room = plan.rooms.find_where(room => room.name.lower_ascii() == name)
      room_span(room else fail Unreadable.no_such_room)
    }
  }
}

// The length is looked up on the sheet and never measured from the building, which would give away
// the answer, or a total on the way to it.
pub fn length_of(name: Str, question: Question) -> Length {
  // A name never tells her a length that she wasn't given.
  claim if succeeds { question.sheet.gives(result) }

  // It can be used whenever its stretch is dimensioned, and is that stretch's true length.
  claim if span_of(name, question.building) returns span {
    succeeds == (any shown in question.sheet.dimensions { shown.span == span })
      and if succeeds { result == distance(question.positions, span) }
  }

  span = span_of(name, question.building)
  question.sheet.dimensions.first_where(shown => shown.span == span)?.length
    else fail Unreadable.not_given
}
