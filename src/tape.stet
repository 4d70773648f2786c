// Draws an enlarged piece of tape, with a pointer above it and perhaps a wrong one below.
import extra/tui { Frame, Style }
import ./length { Length, fraction_text, inch, written }

// There's a row for the pointer, three for the tape, and two for the wrong pointer and its caption.
pub const rows = 6

const columns_per_tick = 2
const break_columns = 4

// The ticks that a piece of tape needs beyond its pointers, to have room for their numbers.
const margin = 2

const blade = Style { color: :numbered(16), background: :numbered(220) }
const blade_in_error = Style { ..blade, background: :numbered(209) }

pub data Pointer { at: Length, caption: Text, style: Style = Style {} }

// An unbroken piece of tape, which begins at `column` with the tick `first`.
data Piece { column: Int, first: Length, ticks: Int }

// Returns a piece that shows both lengths, and the whole inch that the shorter is read from.
fn Piece.around(low: Length, high: Length, column: Int, columns: Int) -> Piece {
  ticks = columns / columns_per_tick
  middle = (low - low % inch + high) / 2
  Piece { column, first: Length(max(middle - ticks / 2, 0)), ticks }
}

fn Piece.column_of(self, at: Int) -> Int { @column + (at - @first) * columns_per_tick }

// Returns the pieces for the shorter and the longer length. They're the same piece if both fit.
fn pieces(low: Length, high: Length, columns: Int) -> (Piece, Piece) {
  if high - (low - low % inch) + 2 * margin < columns / columns_per_tick {
    whole = Piece.around(low, high, 0, columns)
    return (whole, whole)
  }

  half = (columns - break_columns) / 2
  (Piece.around(low, low, 0, half), Piece.around(high, high, columns - half, half))
}

// As on a real tape, the coarser the fraction, the longer its tick.
table tick(sixteenth: Int) -> (Str, Str) {
  0                  => ("┃", "┃")
  8                  => ("│", "│")
  4 or 12            => ("│", "╵")
  2 or 6 or 10 or 14 => ("│", " ")
  else               => ("╵", " ")
}

// Returns the number that's printed below a tick, if it has one.
fn number_at(at: Length) -> Text? {
  if at % inch == 0 { written(at) } else if at % 4 == 0 { fraction_text(at % inch) } else { none }
}

// The tape from `low` to `high` is drawn in another color.
fn draw_piece(edit frame: Frame, piece: Piece, low: Length, high: Length) {
  for offset in 0..piece.ticks {
    at = Length.of(piece.first + offset) else break  // The tape ends at the largest length.
    (upper, lower) = tick(at % inch)
    style = if low <= at < high { blade_in_error } else { blade }
    frame.put(piece.column_of(at), 1, "{upper} ", style)
    frame.put(piece.column_of(at), 2, "{lower} ", style)
    frame.put(piece.column_of(at), 3, "  ", blade)
  }

  for offset in 0..piece.ticks {
    at = Length.of(piece.first + offset) else break
    number = number_at(at) else continue
    start = piece.column_of(at) - (number.size - 1) / 2
    is_whole =
      start >= piece.column and start + number.size <= piece.column_of(piece.first + piece.ticks)
    if is_whole {
      frame.put(start, 3, number, Style { ..blade, bold: at % inch == 0 })
    }
  }
}

// Puts a caption as near to being centered on a column as the frame's edges allow.
fn put_caption(edit frame: Frame, column: Int, row: Int, pointer: Pointer) {
  width = pointer.caption.char_count()
  frame.put(
    max(min(column - width / 2, frame.columns - width), 0),
    row,
    pointer.caption,
    pointer.style,
  )
}

fn draw_pointer(edit frame: Frame, column: Int, pointer: Pointer) {
  if pointer.caption.is_empty() { return }
  frame.put(column, 0, "▼", pointer.style)
  width = pointer.caption.char_count()
  start = if column + 2 + width <= frame.columns { column + 2 } else { column - 1 - width }
  frame.put(start, 0, pointer.caption, pointer.style)
}

// Underlines the tape from the right length's column to the wrong one's.
fn draw_error(edit frame: Frame, right: Int, wrong: Int, pointer: Pointer) {
  frame.put(min(right, wrong), 4, "━".repeat((right - wrong).abs()), pointer.style)
  frame.put(right, 4, if right < wrong { "┗" } else { "┛" }, pointer.style)
  frame.put(wrong, 4, "▲", pointer.style)
  put_caption(edit frame, (right + wrong) / 2, 5, pointer)
}

// A pointer that has no caption only says which part of the tape to show.
pub fn draw(edit frame: Frame, pointer: Pointer, wrong: Pointer? = none) {
  other = wrong?.at else pointer.at
  (low, high) = (min(pointer.at, other), max(pointer.at, other))
  (left, right) = pieces(low, high, frame.columns)
  draw_piece(edit frame, left, low, high)
  if right != left {
    draw_piece(edit frame, right, low, high)
    for row in 1..=3 {
      frame.put(frame.columns / 2 - 1, row, "≈≈", Style { dim: true })
    }
  }

  (low_column, high_column) = (left.column_of(low), right.column_of(high))
  (column, other_column) = if pointer.at == low {
    (low_column, high_column)
  } else {
    (high_column, low_column)
  }

  draw_pointer(edit frame, column, pointer)
  if wrong is some(error) { draw_error(edit frame, column, other_column, error) }
}
