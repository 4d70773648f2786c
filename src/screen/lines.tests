// Writing lines of working, and taking them back.
import ../apprentice { read_off }
import ../view { Player, beside_plan, marked, said, tape_rows, up, without_side }

test "her lines are numbered, and the question stays open until she answers" {
  var player = Player()
  expect player.press("").contains("You may write your working.")
  screen = player.enter([
    "17' - 6 5/8 = 16' 5 3/8",
    `minus six and five eighths = 15'-10 3/4"`,
    "-8' = 7' 10 3/4",
    "- 4 7/8 = 89.875",
  ])

  expect beside_plan(screen)
    == `1. 17' 0" - 6 5/8" = 16' 5 3/8" 2. - 6 5/8" = 15' 10 3/4" 3. - 8' 0" = 7' 10 3/4" 4. - 4 7/8" = 7' 5 7/8"`
  expect screen.contains("How wide is the galley") and screen.contains("0 of 0 right")
  expect screen.contains("↑ edit line") and not screen.contains("…")

  verdict_screen = player.enter(["="])
  expect verdict_screen.contains("Right") and verdict_screen.contains("1 of 1 right")
  expect marked(verdict_screen) == [] and said(verdict_screen) == `Right, it's 7' 5 7/8".`
  expect player.press("\r").contains("You may write your working.")
}

test "before Enter, the whole line is shown as it's read, with her result on the tape" {
  var player = Player()
  _ = player.enter(["17' - 8' = 10'"])
  screen = player.press("minus six = ninety nine and a half")
  expect screen.contains(`Line 2 reads as 10' 0" - 6" = 8' 3 1/2"`)
  expect read_off(tape_rows(screen), 0, '▼') == 99 * 16 + 8
  expect screen.contains("Enter add line") and not screen.contains("…")
  expect player.press("\x15=").contains(`▼ reads as 10' 0"`)
}

test "Up takes her last line back, and Enter adds it again" {
  var player = Player()
  added = player.enter(["17' - 8' = 10'"])
  expect beside_plan(added) == `1. 17' 0" - 8' 0" = 10' 0"` and not added.contains(`9' 0"`)
  editing = player.press(up)
  expect editing.contains("> 17' - 8' = 10'") and not editing.contains("1. ")
  expect player.press("\r") == added
  expect beside_plan(player.press("{up}\x7f\x7f1'\r")) == `1. 17' 0" - 8' 0" = 11' 0"`
}

test "a line is refused with the reason, and is left for editing" {
  var player = Player()
  (typed, reason) = each(
    ("=", "You have no lines yet, so there's no last result to use."),
    ("- 8' = 9'", "no lines yet"),
    ("17'-8'=9'", "There's no sum before the =. Use half of, or + or - with a space each side."),
    ("17' - 8' - 4 7/8 = 8' 7 1/8", "more than one sum"),
    ("8' - 17' = 9'", "a larger length from a smaller"),
    ("17' - 8' =", "A length is missing."),
    ("17' - 8' = 9' 1/3\"", "between two sixteenths"),
    ("17' - 8 cubits = 9'", "Part of that line isn't a length."),
  )
  screen = player.enter([typed])
  expect screen.contains(reason) and screen.contains("> {typed}")
  expect screen.contains("0 of 0 right") and player.state.lines == []
}

test "a thirteenth line is refused, and Tab drops them all" {
  var player = Player()
  expect beside_plan(player.enter(List.filled(12, "1 + 1 = 2"))).ends_with(`12. 1" + 1" = 2"`)
  screen = player.enter(["1 + 1 = 2"])
  expect screen.contains("Twelve lines is the most.") and screen.contains("> 1 + 1 = 2")
  expect player.press("\t").contains("0 of 0 right") and player.state.lines == []
}

test "her last three lines stay in view, however wide, and hide nothing" {
  var player = Player(4, :sixteenths)
  line = `131' 10 15/16" - 111' 10 15/16" = 120' 11 15/16"`
  for _ in 0..9 {
    before = without_side(player.press(""))
    screen = player.enter(List.filled(12, line))
    expect beside_plan(screen) == "10. {line} 11. {line} 12. {line}"
    prompt = before.find_where(row => row.starts_with(">")) else panic("there's no prompt")
    expect without_side(screen)[..prompt] == before[..prompt]
    _ = player.press("?\r")
  }
}
