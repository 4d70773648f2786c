// Draws her numbered lines of working, in the narrow space beside the plan.
import extra/tui { Frame, Style }
import ./sums { Entry }

// A line has at most three parts, so this is always room for three lines.
pub const min_rows = 9

const number_columns = 5

// Breaks a line between its parts, so that no length is split over two rows.
fn broken(line: Entry, columns: Int) -> List<Text> {
  var rows = List<Text>()
  for part in line.parts(in_full: false) {
    if edit rows.last() is some(row) and row.size + 1 + part.size <= columns {
      row.add(" {part}")
    } else {
      rows.push(tui.truncate(part, Size(columns)))
    }
  }

  rows
}

// Draws the latest lines that there's room for.
pub fn draw(lines: [Entry], size: (Int, Int)) -> Frame {
  require size.0 > number_columns and size.1 >= min_rows

  blocks = lines.map(line => broken(line, size.0 - number_columns))
  var first = 0
  while blocks[first..].sum(block => block.size) > size.1 { first += 1 }

  var frame = Frame.new(size), row = 0
  for at in first..lines.size {
    frame.put(0, row, "{at + 1}. ".pad_start(number_columns), Style { dim: true })
    for text in blocks[at] {
      frame.put(number_columns, row, text, Style {})
      row += 1
    }
  }

  frame
}
