// The helpers for testing the screen. A Player presses keys, and the rest read what's drawn.
import ./apprentice { lengths_in, read_off }
import ./puzzles { Level }

pub const up = "\x1b[A"
pub const down = "\x1b[B"
pub const forward = "\x1b[C"
pub const back = "\x1b[D"

pub const example = "wall + wall = your result"

// A Session runs the view with no terminal.
pub data Player { state: Drill, session: ui.Session }

// Unless it's told otherwise, she has the smallest screen, and her first question is the galley.
// That's 17' 0" overall, less an 8' 0" workroom, two 6 5/8" walls and a 4 7/8" partition, which
// leaves 7' 5 7/8".
pub fn Player.new(seed: Int = 1, level: Level = :eighths, size: (Int, Int) = (80, 24)) -> Player {
  var player = Player { state: Drill(seed, level), session: ui.Session.new(size) }
  _ = player.press("")
  player
}

// The second question for seed 505 is 12' 4" overall, with 6 1/2" walls and a centered 2' 0"
// window.
pub fn at_centered_window() -> Player {
  var player = Player(505, :halves)
  _ = player.enter(["?"])
  player
}

// Returns the text on the screen after these keys are typed.
pub fn Player.press(edit self, typed: Str) -> Text {
  @session.send_keys(typed)
  edit state = @state
  @session.render((edit provider) => with ui.View = edit provider { show(edit state) }).text()
}

// Types each piece and then Enter, and returns the last screen.
pub fn Player.enter(edit self, pieces: [Str]) -> Text {
  for piece in pieces { _ = @press("{piece}\r") }
  @press("")
}

// Returns the text on the screen once the terminal is this size.
pub fn Player.resize(edit self, size: (Int, Int)) -> Text {
  @session.resize(size)
  @press("")
}

// Returns the screen for a drill that has been played without one, which is much quicker.
pub fn Player.look_at(edit self, take state: Drill) -> Text {
  @state = state
  @press("")
}

// Returns this text as one row, with one space between its words.
pub fn flowed(text: Str) -> Text { text.words().list().join(" ") }

// Returns the first length in what's left of the sentence that has `after` in it.
pub fn first_length(screen: Str, after: Str) -> Int {
  (_, some(rest)) = screen.cut_text(after) else panic("the screen doesn't say {after}")
  lengths_in(rest.cut('.').0)[0]
}

// Returns the numbers of the lines that have a cross beside them.
pub fn marked(screen: Str) -> List<Int> {
  screen.split_text("✗").list()[1..].filter_map(rest => rest.cut('.').0.to_int())
}

// Returns the rows that the tape is drawn in, which are just above the line of keys.
pub fn tape_rows(screen: Str) -> List<Text> {
  rows = screen.lines()
  keys_row = rows.find_last_where(row => row.contains("Esc")) else panic("there are no keys")
  rows[keys_row - tape.rows..keys_row].map(row => "{row.pad_end(min_columns)}")
}

// The helpers below are for the smallest screen.

// Returns the rows between the plan and the tape. The first is blank unless it's needed.
pub fn said_rows(screen: Str) -> List<Text> {
  screen.lines()[1 + plan.min_rows..min_rows - 1 - tape.rows].map(row => "{row}")
}

pub fn said(screen: Str) -> Text { flowed(said_rows(screen).join(" ")) }

// Cuts out the side, which is beside the plan and below its notes, and has her lines or the drill's
// working. Returns the side's rows, and the rows of the screen without it.
fn cut_at_side(screen: Str) -> (List<Text>, List<Text>) {
  var side = List<Text>(), rest = List<Text>()
  for at, row in screen.lines() {
    cells = row.pad_end(min_columns).char_list().map(char => "{char}")
    is_beside = note_rows < at <= plan.min_rows
    if is_beside { side.push(cells[plan.min_columns..].join("").trim()) }
    rest.push(cells[..if is_beside { plan.min_columns } else { min_columns }].join(""))
  }

  (side, rest)
}

pub fn side_rows(screen: Str) -> List<Text> { cut_at_side(screen).0 }
pub fn beside_plan(screen: Str) -> Text { flowed(side_rows(screen).join(" ")) }
pub fn without_side(screen: Str) -> List<Text> { cut_at_side(screen).1 }

test "a wrong line is marked after a right answer, and after ?" {
  var player = Player()
  expect marked(player.enter(["17' - 8' = 10'"])) == []
  (keys, opening, score) =
    each(("7' - 5 7/8\"\r", "Right, it's", "1 of 1"), ("?", "It's", "0 of 1"))
  screen = player.press(keys)
  expect said(screen) == "{opening} 7' 5 7/8\". Line 1 is 1' 0\" over 9' 0\"."
  expect marked(screen) == [1] and screen.contains("{score} right")
}

test "an answer that isn't a line's result is explained as a bare one is, besides her lines" {
  var player = Player()
  screen = player.enter(["17' - 6 5/8 = 16' 3 3/8", "7 10 3/4"])
  expect said(screen)
    == `It's 7' 5 7/8". Line 1 is 2" short of 16' 5 3/8". It looks like you borrowed 10 inches for a foot in 17' 0" - 6 5/8". It looks like you forgot the 4 7/8" partition.`
  expect marked(screen) == [1] and flowed(screen).contains("Workroom ▒▒ Galley")
}

test "with too many wrong lines to describe, the verdict gives their numbers" {
  var player = Player()
  screen = player.enter(["half of 3/16 = 1/8"] + List.filled(11, "17' - 8' = 10'") + ["40'"])
  expect said(screen).starts_with(
    `It's 7' 5 7/8". Lines 2, 3, 4, 5, 6, 7, 8, 9, 10, 11 and 12 are wrong. Line 1's half falls between two sixteenths. Yours isn't`
  )
  expect marked(screen) == [2, 3, 4, 5, 6, 7, 8, 9, 10]
}

test "Left and Right step through her lines, with her result and the right one on the tape" {
  var player = Player()
  _ = player.enter(["17' - 6 5/8 = 16' 3 3/8", "- 8' = 8' 3 3/8", "half of 3/16 = 1/8"])
  verdict_screen = player.press("?")
  expect verdict_screen.contains("←→ your lines") and not verdict_screen.contains("…")

  first = player.press(forward)
  expect said(first)
    == `17' 0" - 6 5/8" = 16' 3 3/8" Line 1 is 2" short of 16' 5 3/8". It looks like you borrowed 10 inches for a foot in 17' 0" - 6 5/8". A foot is 12: 17' 0" is 16' 12".`
  expect read_off(tape_rows(first), 0, '▼') == lengths_in(`16' 5 3/8"`)[0]
  expect read_off(tape_rows(first), 4, '▲') == lengths_in(`16' 3 3/8"`)[0]

  second = player.press(forward)
  expect said(second) == `16' 3 3/8" - 8' 0" = 8' 3 3/8" Line 2 is right.`
  expect read_off(tape_rows(second), 0, '▼') == lengths_in(`8' 3 3/8"`)[0]
  expect not second.contains("▲")

  third = player.press(forward)
  expect said(third)
    == `half of 3/16" = 1/8" Line 3's half falls between two sixteenths. Either will do.`
  expect player.press(forward) == verdict_screen and player.press(back) == third

  working = player.press(down)
  expect said(working) == `Start with 17' 0" (overall).`
    and working.contains(`17'  0"       overall`)
  expect player.press(forward) == first
}

test "with no lines, Left and Right do nothing" {
  var player = Player()
  screen = player.press(each("?", "?{down}"))
  expect player.press(each(forward, back)) == screen
}

test "each of twelve wide lines comes into view with its mark, and all that's said of it fits" {
  var player = Player()
  _ = player.enter(List.filled(12, "131' 10 15/16 - 111' 11 13/16 = 20' 1 1/8"))
  _ = player.press("?")
  for number in 1..=12 {
    screen = player.press(forward)
    expect marked(screen).has(number) and not screen.contains("…")
    expect said(screen).contains("Line {number} is") and said(screen).ends_with(`130' 22 15/16".`)
  }
}

test "two different bad borrows are each picked out in their own line" {
  screen = Player().enter([
    "17' - 6 5/8 = 16' 3 3/8",
    "- 6 5/8 = 16' 8 3/4",
    "- 8' = 8' 8 3/4",
    "- 4 7/8 = 8' 3 7/8",
    "=",
  ])
  expect said(screen)
    == `It's 7' 5 7/8". Line 1 is 2" short of 16' 5 3/8". It looks like you borrowed 10 inches for a foot in 17' 0" - 6 5/8". Line 2 is 1' 0" over 15' 8 3/4". It looks like you borrowed a foot in 16' 3 3/8" - 6 5/8" but didn't take it off the feet.`
  expect marked(screen) == [1, 2] and not screen.contains("▒")
  expect screen.contains("0 of 1 right") and screen.contains(`10" long: wrong lines`)
}

test "walls that she remembered aren't blamed" {
  screen = Player()
    .enter(["17' - 6 5/8 = 17' 6 5/8", "- 6 5/8 = 17'", "- 8' = 9'", "- 4 7/8 = 8' 7 1/8", "="])
  expect said(screen)
    == `It's 7' 5 7/8". Line 1 is 1' 1 1/4" over 16' 5 3/8". It looks like you took the smaller inches from the larger in 17' 0" - 6 5/8".`
  expect marked(screen) == [1] and not screen.contains("▒") and not screen.contains("forgotten")
  expect flowed(Player().enter(["8' 7 1/8"])).contains(`forgot both 6 5/8" outside walls.`)
}

test "a wall that she forgot is shaded, besides her wrong line" {
  screen = Player().enter([
    "6 5/8 + 6 5/8 = 13 1/4",
    "8' + 1' 1 1/4 = 9' 1 1/4",
    "17' - 9' 1 1/4 = 8' 1 1/4",
    "97 1/4",
  ])
  expect said(screen)
    == `It's 7' 5 7/8". Line 3 is 2 1/2" over 7' 10 3/4". It looks like you took the smaller inches from the larger in 17' 0" - 9' 1 1/4". It looks like you also forgot the 4 7/8" partition.`
  expect marked(screen) == [3] and flowed(screen).contains("Workroom ▒▒ Galley")
  expect screen.contains(`7 3/8" long: wrong line and more`)
}

test "a bad borrow that she made in her head is guessed at, as it is from a bare answer" {
  screen =
    Player().enter(["16' 3 3/8 - 8' = 8' 3 3/8", "- 6 5/8 = 7' 8 3/4", "- 4 7/8 = 7' 3 7/8", "="])
  expect marked(screen) == [] and said(screen).contains("borrowed 10 inches for a foot")
  expect said(screen) == said(Player().enter(["7' 3 7/8"]))
  expect screen.contains(`2" short: bad borrow`)
}

test "she's told if her lines don't lead to what was asked" {
  screen = Player().enter(["17' + 8' = 25'", "="])
  expect said(screen).starts_with(`It's 7' 5 7/8". Your lines don't lead to what was asked.`)
  expect marked(screen) == [] and not screen.contains("▒")
}

test "a foot lost in halving isn't guessed at if her lines show every sum" {
  var player = at_centered_window()
  (overall, wall, window) = each(("12' 4", "6 1/2", "2'"), ("overall", "wall", "window"))
  refusal = player.enter(["overall - partition = 12'"])
  expect refusal.contains("This building has no partition.") and player.state.lines == []

  screen = player.enter([
    "\x15{overall} - {wall} = 11' 9 1/2",
    "- {wall} = 11' 3",
    "half of {window} = 1'",
    "11' 3 - 1' = 10' 3",
    "half = 5' 1 1/2",
    "=",
  ])

  expect said(screen).starts_with(`It's 5' 7 1/2". Your lines don't lead to what was asked.`)
  expect marked(screen) == [] and screen.contains("0 of 2 right")
}

test "a foot lost in halving is still named with no lines, from her head, or in its own line" {
  var player = at_centered_window()
  (typed, wrong) = each(
    ("5' 1 1/2", List<Int>()),
    ("11' 3 - 1' = 10' 3\rhalf = 5' 1 1/2\r=", []),
    ("12' 4 - 6 1/2 = 11' 9 1/2\r- 6 1/2 = 11' 3\rhalf = 5' 1 1/2\r=", [3]),
  )
  screen = player.enter([typed])
  expect said(screen).contains("lost the odd foot in halving") and marked(screen) == wrong
}

test "a half that falls between two sixteenths is said to, and isn't marked" {
  var player = Player(4, :sixteenths)
  screen = player.enter([
    "?",
    "20' 2 13/16 - 7' 5 1/16 = 12' 9 3/4",
    "- 13 1/4 = 11' 8 1/2",
    "- 3 1/2 = 11' 5 1/16",
    "half = 5' 8 9/16",
    "=",
  ])

  expect said(screen)
    == `It's 5' 8 1/2". Line 3 is 1/16" over 11' 5". Line 4's half falls between two sixteenths.`
  expect marked(screen) == [3] and not screen.contains("▒") and screen.contains("0 of 2 right")
}

test "if only her rounding put her out, she's told so" {
  screen = Player().enter([
    "half of 7' 5 13/16 = 3' 8 15/16",
    "+ 3' 8 15/16 = 7' 5 7/8",
    "+ 1/16 = 7' 5 15/16",
    "=",
  ])
  expect said(screen)
    == `It's 7' 5 7/8". Line 1's half falls between two sixteenths. With no rounding, your lines give the answer.`
}

test "it's named in a line where only the fraction needs a borrow, and she's told to borrow an inch" {
  var player = Player(11)
  _ = player.enter(["overall - wall = 8' 3 1/4"])
  remark = `Line 1 is 1/2" over 8' 2 3/4". It looks like you took smaller from larger in each column of 8' 10 3/8" - 7 5/8". Borrow an inch for the fraction.`
  expect said(player.press("?")) == "It's 7' 7 1/8\". {remark}"
  expect said(player.press(forward)).ends_with(remark)
}

test "no slip is guessed at in a sum that she has shown done right" {
  screen = Player().enter(["overall - wall = 16' 5 3/8", "7' 3 7/8"])
  expect said(screen).contains("borrowed 10 inches for a foot in")
  expect not said(screen).contains(`17' 0" - 6 5/8"`)
  expect marked(screen) == [] and screen.contains("0 of 1 right")
  expect flowed(Player().enter(["7' 3 7/8"]))
    .contains(`borrowed 10 inches for a foot in 17' 0" - 6 5/8".`)
}

test "an answer that's out by just as much as her last result is put down to her lines alone" {
  screen = Player()
    .enter(["overall - wall = 17' 6 5/8", "- wall = 17'", "- partition = 16' 7 1/8", "8' 7 1/8"])
  expect said(screen)
    == `It's 7' 5 7/8". Line 1 is 1' 1 1/4" over 16' 5 3/8". It looks like you took the smaller inches from the larger in 17' 0" - 6 5/8".`
  expect marked(screen) == [1] and not screen.contains("▒")
  expect screen.contains(`1' 1 1/4" long: wrong line`)
}

test "walls that she added up and never took off are still forgotten" {
  screen = Player()
    .enter(["wall + wall = 13 1/4", "overall - workroom = 9'", "- partition = 8' 7 1/8", "="])
  expect said(screen) == `It's 7' 5 7/8". It looks like you forgot both 6 5/8" outside walls.`
}

test "a wall too many is still picked out when every line is right" {
  screen = Player().enter([
    "overall - wall = 16' 5 3/8",
    "- wall = 15' 10 3/4",
    "- wall = 15' 4 1/8",
    "- workroom = 7' 4 1/8",
    "- partition = 6' 11 1/4",
    "=",
  ])
  expect said(screen).contains(`counted a 6 5/8" wall too many`) and marked(screen) == []
}

test "a wrong line's slip is named, even if another line has that sum right" {
  screen = Player().enter(["overall - wall = 16' 3 3/8", "overall - wall = 16' 5 3/8", "7' 5 7/8"])
  expect marked(screen) == [1] and said(screen).contains("borrowed 10 inches for a foot")
}

test "if she carries only a rounded half into her answer, she's told so" {
  screen = Player().enter(["half of 3/16 = 1/8", "+ 1/8 = 1/4", "7' 5 15/16"])
  expect said(screen).ends_with("between two sixteenths. Only rounding a half put you out.")
}
