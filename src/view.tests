// The helpers for the tests in screen/. A Player presses keys, and the rest read what's drawn.
import ./apprentice { lengths_in }
import ./puzzles { Level }

pub const up = "\x1b[A"
pub const down = "\x1b[B"
pub const forward = "\x1b[C"
pub const back = "\x1b[D"

pub const example = "wall + wall = your result"

// A Session runs the view with no terminal.
pub data Player { state: Drill, session: ui.Session }

// Unless it's told otherwise, she has the smallest screen, and her first question is the galley.
// That's 17' 0" overall, less an 8' 0" workroom, two 6 5/8" walls and a 4 7/8" partition, which
// leaves 7' 5 7/8".
pub fn Player.new(seed: Int = 1, level: Level = :eighths, size: (Int, Int) = (80, 24)) -> Player {
  var player = Player { state: Drill(seed, level), session: ui.Session.new(size) }
  _ = player.press("")
  player
}

// The second question for seed 505 is 12' 4" overall, with 6 1/2" walls and a centered 2' 0"
// window.
pub fn at_centered_window() -> Player {
  var player = Player(505, :halves)
  _ = player.enter(["?"])
  player
}

// Returns the text on the screen after these keys are typed.
pub fn Player.press(edit self, typed: Str) -> Text {
  @session.send_keys(typed)
  edit state = @state
  @session.render((edit provider) => with ui.View = edit provider { show(edit state) }).text()
}

// Types each piece and then Enter, and returns the last screen.
pub fn Player.enter(edit self, pieces: [Str]) -> Text {
  for piece in pieces { _ = @press("{piece}\r") }
  @press("")
}

// Returns the text on the screen once the terminal is this size.
pub fn Player.resize(edit self, size: (Int, Int)) -> Text {
  @session.resize(size)
  @press("")
}

// Returns the screen for a drill that has been played without one, which is much quicker.
pub fn Player.look_at(edit self, take state: Drill) -> Text {
  @state = state
  @press("")
}

// Returns this text as one row, with one space between its words.
pub fn flowed(text: Str) -> Text { text.words().list().join(" ") }

// Returns the first length in what's left of the sentence that has `after` in it.
pub fn first_length(screen: Str, after: Str) -> Int {
  (_, some(rest)) = screen.cut_text(after) else panic("the screen doesn't say {after}")
  lengths_in(rest.cut('.').0)[0]
}

// Returns the numbers of the lines that have a cross beside them.
pub fn marked(screen: Str) -> List<Int> {
  screen.split_text("✗").list()[1..].filter_map(rest => rest.cut('.').0.to_int())
}

// Returns the rows that the tape is drawn in, which are just above the line of keys.
pub fn tape_rows(screen: Str) -> List<Text> {
  rows = screen.lines()
  keys_row = rows.find_last_where(row => row.contains("Esc")) else panic("there are no keys")
  rows[keys_row - tape.rows..keys_row].map(row => "{row.pad_end(min_columns)}")
}

// The helpers below are for the smallest screen.

// Returns the rows between the plan and the tape. The first is blank unless it's needed.
pub fn said_rows(screen: Str) -> List<Text> {
  screen.lines()[1 + plan.min_rows..min_rows - 1 - tape.rows].map(row => "{row}")
}

pub fn said(screen: Str) -> Text { flowed(said_rows(screen).join(" ")) }

// Cuts out the side, which is beside the plan and below its notes, and has her lines or the drill's
// working. Returns the side's rows, and the rows of the screen without it.
fn cut_at_side(screen: Str) -> (List<Text>, List<Text>) {
  var side = List<Text>(), rest = List<Text>()
  for at, row in screen.lines() {
    cells = row.pad_end(min_columns).char_list().map(char => "{char}")
    is_beside = note_rows < at <= plan.min_rows
    if is_beside { side.push(cells[plan.min_columns..].join("").trim()) }
    rest.push(cells[..if is_beside { plan.min_columns } else { min_columns }].join(""))
  }

  (side, rest)
}

pub fn side_rows(screen: Str) -> List<Text> { cut_at_side(screen).0 }
pub fn beside_plan(screen: Str) -> Text { flowed(side_rows(screen).join(" ")) }
pub fn without_side(screen: Str) -> List<Text> { cut_at_side(screen).1 }
