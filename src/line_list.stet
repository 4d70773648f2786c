// Draws her numbered lines of working, in the narrow space beside the plan.
import extra/tui { Frame, Style }
import ./sums { Entry }

// A line has at most three parts, so this is always room for three lines.
pub const min_rows = 9

const number_columns = 5
const marked = Style { color: :red, bold: true }

// Breaks a line between its parts, so that no length is split over two rows.
fn broken(line: Entry, columns: Int) -> List<Text> {
  var rows = List<Text>()
  for part in line.parts(in_full: false) {
    if edit rows.last() is some(row) and row.size + 1 + part.size <= columns {
      row.add(" {part}")
    } else {
      rows.push(tui.truncate(part, Size(columns)))
    }
  }

  rows
}

// Returns where the lines that are shown begin and end. They have the one at `focus`, and then as
// many as fit of those after it, and of those before it.
fn in_view(heights: [Int], focus: Int, rows: Int) -> (Int, Int) {
  var first = focus, end = focus + 1
  while end < heights.size and heights[first..end + 1].sum() <= rows { end += 1 }
  while first > 0 and heights[first - 1..end].sum() <= rows { first -= 1 }
  (first, end)
}

// `wrong` has the numbers of the lines to mark. The line that's kept in view is the selected one,
// or else the first that's wrong, or else her latest.
pub fn draw(lines: [Entry], size: (Int, Int), wrong: [Int], selected: Size?) -> Frame {
  require not lines.is_empty() and size.0 > number_columns and size.1 >= min_rows

  blocks = lines.map(line => broken(line, size.0 - number_columns))
  focus = selected.map(at => Int(at)) else ((wrong.first() else lines.size) - 1)
  (first, end) = in_view(blocks.map(block => Int(block.size)), focus, size.1)

  var frame = Frame.new(size), row = 0
  for at in first..end {
    is_wrong = wrong.has(at + 1)
    style = if is_wrong { marked } else { Style {} }
    number = "{if is_wrong { "✗" } else { "" }}{at + 1}. "
    frame.put(number_columns - number.char_count(), row, number, Style {
      ..style,
      dim: not is_wrong,
    })

    for text in blocks[at] {
      frame.put(number_columns, row, text, Style { ..style, reverse: selected == at })
      row += 1
    }
  }

  frame
}
