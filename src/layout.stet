// Chooses a screen column for each mark of a plan. Walls and labels get the room that they need to
// be read, and only what's left is shared out to scale.
import ./building { Mark, Span }
import ./length { written }
import ./question { Question }
import ./sheet { measure }

// The columns between one mark and the next.
type Gap { span: Span, length: Int, columns: Int, is_wall: Bool }

type Layout { gaps: List<Gap> }

fn Gap.is_in_window(self) -> Bool { @span.west is :window_center or @span.east is :window_center }

fn Layout.new(question: Question) -> Layout {
  marks = question.positions.keys()
  var gaps = List<Gap>()
  for at in 1..marks.size {
    span = Span { west: marks[at - 1], east: marks[at] }
    part = question.sheet.dimensions.first_where(shown => shown.span == span)?.part
    gaps.push(Gap {
      span,
      length: measure(question.positions, span),
      columns: if part == :partition { 1 } else { 2 },
      is_wall: part?.is_wall else false,
    })
  }

  Layout { gaps }
}

fn Layout.width(self) -> Int { @gaps.sum(gap => gap.columns) }

// Widens a span to `columns`, or as near as it can while the whole stays within `max_width`.
fn Layout.stretch(edit self, span: Span, columns: Int, max_width: Int) {
  first = @gaps.find_where(gap => gap.span.west == span.west) else panic("a span has a west end")
  last = @gaps.find_where(gap => gap.span.east == span.east) else panic("a span has an east end")
  while @gaps[first..last + 1].sum(gap => gap.columns) < columns {
    most_cramped = first
      + (@gaps[first..last + 1].find_max_by(gap => {
        if gap.is_wall { 0 } else { gap.length / gap.columns }
      }) else panic("a span has a gap"))

    // The halves of a window grow together, so that its center stays in the middle.
    is_window = @gaps[most_cramped].is_in_window()
    if @width() + (if is_window { 2 } else { 1 }) > max_width { return }
    for at, edit gap in @gaps {
      if at == most_cramped or is_window and gap.is_in_window() { gap.columns += 1 }
    }
  }
}

// Returns each mark's column. The west corner's is 0, and the east corner's is at most `width`.
pub fn columns(question: Question, width: Int) -> Map<Mark, Int> {
  var labels = question.sheet.dimensions
    .filter(shown => not shown.part.is_wall)
    .map(shown => (shown.span, written(shown.length)))
  labels.push((question.sheet.asked, written(question.answer)))
  for number, room in question.building.rooms {
    labels.push((building.room_span(number), room.name))
  }

  labels.sort_by(((span, _)) => measure(question.positions, span))

  // Every label gets its own columns before any gets a space on each side.
  var layout = Layout(question)
  for padding in [1, 3] {
    for (span, label) in labels { layout.stretch(span, label.size + padding, width) }
  }

  layout.stretch(building.outside, width, width)

  var placed = Map.of_pairs([(Mark.corner(:west), 0)]), column = 0
  for gap in layout.gaps {
    column += gap.columns
    placed[gap.span.east] = column
  }

  placed
}
