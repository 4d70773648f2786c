// Draws a question's floor plan, with its dimensions above it.
import extra/tui { Frame, Style }
import ./building { Mark, Span, opening, outside, room_span }
import ./layout
import ./length { written }
import ./question { Question }

pub const min_columns = 50
pub const min_rows = 12

// The rows above the building are for dimension lines, but for the last.
const lanes = 3
const north_wall = lanes + 1
const door_width = 4

const faint = Style { dim: true }
const glass = Style { color: :cyan }
const forgotten_style = Style { color: :red, bold: true }
const asked_style = Style { color: :yellow, bold: true }

// What to show on top of the question. `stretch` is marked just above the north wall.
pub data Emphasis { shows_answer: Bool = false, stretch: Span? = none, forgotten: List<Span> = [] }

// A dimension line, from one column to another.
data Line { west: Int, east: Int, label: Text, style: Style = Style {} }

type Drawing { frame: Frame, columns: Map<Mark, Int> }

fn Drawing.column(self, mark: Mark) -> Int {
  @columns.get(mark) else panic("every mark has a column")
}

fn Drawing.ends(self, span: Span) -> (Int, Int) { (@column(span.west), @column(span.east)) }
fn Drawing.south_wall(self) -> Int { @frame.rows - 1 }

// The rooms that are measured get the larger share of the depth.
fn Drawing.cross_wall(self) -> Int { north_wall + (@south_wall() - north_wall) * 3 / 5 }

// Draws `ends[0]` and `ends[2]` at the two columns, and `ends[1]` between them.
fn Drawing.bar(edit self, west: Int, east: Int, row: Int, ends: [Str; 3], style: Style = Style {}) {
  @frame.put(west, row, "{ends[0]}{ends[1].repeat(east - west - 1)}{ends[2]}", style)
}

fn Drawing.center(edit self, west: Int, east: Int, row: Int, text: Str, style: Style) {
  @frame.put(west + (east - west + 1 - text.char_count()) / 2, row, text, style)
}

fn Drawing.line(self, span: Span, label: Str, style: Style = Style {}) -> Line {
  (west, east) = @ends(span)
  Line { west, east, label, style }
}

fn Drawing.draw_line(edit self, line: Line, row: Int) {
  @bar(line.west, line.east, row, ["├", "─", "┤"], line.style)
  has_room = line.east - line.west > line.label.size + 2
  label = if has_room { " {line.label} " } else { line.label }
  @center(line.west, line.east, row, label, Style { ..line.style, bold: true })
}

// Puts each line in the nearest lane to the building that's free, beginning with the shortest.
fn stack(lines: [Line]) -> List<(Line, Int)> {
  var stacked = List<(Line, Int)>()
  for line in lines.sorted_by(line => line.east - line.west) {
    var row = lanes - 1
    while stacked.any(
      ((other, at)) => at == row and other.west <= line.east and line.west <= other.east
    ) {
      row -= 1
    }

    stacked.push((line, row))
  }

  stacked
}

fn Drawing.draw_dimensions(edit self, question: Question, emphasis: Emphasis) {
  answer = if emphasis.shows_answer { written(question.answer) } else { "?" }
  var lines: List<Line> = [@line(question.sheet.asked, answer, asked_style)]
  for shown in question.sheet.dimensions {
    if shown.part.is_wall { continue }
    line = @line(shown.span, written(shown.length))

    // The window's width goes inside the room, clear of the line that comes down to its center.
    if shown.part is :window { @draw_line(line, north_wall + 1) } else { lines.push(line) }
  }

  stacked = stack(lines)
  for (line, lane) in stacked {
    for row in lane + 1..north_wall {
      for column in [line.west, line.east] { @frame.put(column, row, "│", faint) }
    }
  }

  for (line, lane) in stacked { @draw_line(line, lane) }
  if emphasis.stretch is some(span) {
    (west, east) = @ends(span)
    @bar(west, east, north_wall - 1, ["┏", "━", "┓"], Style { color: :cyan, bold: true })
  }
}

// Half blocks put each face of a wall in the middle of its column, right below a dimension's tick.
const solid = ["▐", "█", "▌"]

// A forgotten wall is shaded as well as red, for a terminal that has no colors.
const shaded = ["▒", "▒", "▒"]

fn Drawing.draw_walls(edit self, question: Question, forgotten: [Span]) {
  for wall in question.sheet.dimensions.filter(shown => shown.part.is_wall) {
    (west, east) = @ends(wall.span)
    end = if wall.part is :partition { @cross_wall() } else { @south_wall() }
    for row in north_wall + 1..end {
      if forgotten.has(wall.span) {
        @bar(west, east, row, shaded, forgotten_style)
      } else {
        @bar(west, east, row, solid)
      }
    }
  }

  (west, east) = @ends(outside)
  for row in [north_wall, @south_wall()] { @bar(west, east, row, solid) }
  door = west + (east - west) * (if question.building.door_side is :west { 1 } else { 3 }) / 4
  @bar(door - 3, door + 3, @south_wall(), ["▌", "_", "▐"])

  (left, right) = @ends(opening)
  @bar(left, right, north_wall, ["▌", " ", "▐"])
  @frame.put(left + 1, north_wall, "═".repeat(right - left - 1), glass)
  @frame.put(@column(:window_center), north_wall, "╪", glass)
}

fn Drawing.draw_rooms(edit self, question: Question) {
  for number, room in question.building.rooms {
    (west, east) = @ends(room_span(number))
    @center(west, east, (north_wall + @cross_wall() + 1) / 2, room.name, Style {})
    @bar(west, east, @cross_wall(), ["▙", "▄", "▟"])
    @center(west, east, @cross_wall(), " ".repeat(door_width), Style {})
  }

  (west, east) = @ends(outside)
  row = (@cross_wall() + @south_wall() + 1) / 2
  @center(west, east, row, question.building.front_room, faint)
}

pub fn draw(question: Question, size: (Int, Int), emphasis: Emphasis = Emphasis {}) -> Frame {
  require size.0 >= min_columns and size.1 >= min_rows

  width = if question.building.rooms.size == 1 { size.0 * 3 / 4 } else { size.0 - 1 }
  var drawing = Drawing { frame: Frame.new(size), columns: layout.columns(question, width) }
  drawing.draw_walls(question, emphasis.forgotten)
  drawing.draw_rooms(question)
  drawing.draw_dimensions(question, emphasis)
  drawing.frame
}

// Returns what the drawing says in words, because it's too small to dimension.
pub fn notes(question: Question) -> List<Text> {
  plan = question.building
  var lines: List<Text> = ["Outside walls {written(plan.outside_wall)} thick"]
  if plan.rooms.size > 1 { lines.push("Partitions {written(plan.partition)} thick") }
  if question.sheet.middles.any(middle => middle.span != opening) {
    lines.push("Window centered in its room")
  }

  lines
}
