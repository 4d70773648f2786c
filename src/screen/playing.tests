// Whole questions, the score, and the keys that move between questions.
import ../apprentice { lengths_in, read_off }
import ../length { written }
import ../puzzles { Level }
import ../view { Player, back, first_length, flowed, forward, said, tape_rows }

test "the question that's worked in README.md goes as it's shown there" {
  var player = Player()
  expect player.press("").contains("How wide is the galley inside, from wall face to wall face?")
  screen =
    player.enter(["17' - 8' = 9'", "9' - 6 5/8 = 8' 5 3/8", "- 6 5/8 = 7' 10 3/4", "7' 10 3/4"])
  expect screen.lines().map(row => row.trim_end()) == [
    ` Tape Measure Arithmetic, in eighths                               0 of 1 right`,
    `                                                    Outside walls 6 5/8" thick`,
    `├──────────────────── 17' 0" ────────────────────┤  Partitions 4 7/8" thick`,
    `│ ├─────── 8' 0" ───────┤├───── 7' 5 7/8" ─────┤ │`,
    `│ │                     ││                     │ │  1. 17' 0" - 8' 0" = 9' 0"`,
    `▐██████████████████████████████████▌═══╪═══▐█████▌  2. 9' 0" - 6 5/8"`,
    `▐█▌                     ▒▒                     ▐█▌     = 8' 5 3/8"`,
    `▐█▌      Workroom       ▒▒       Galley        ▐█▌  3. - 6 5/8" = 7' 10 3/4"`,
    `▐█▌                     ▒▒                     ▐█▌`,
    `▐█▙▄▄▄▄▄▄▄▄    ▄▄▄▄▄▄▄▄▄▟▙▄▄▄▄▄▄▄▄    ▄▄▄▄▄▄▄▄▄▟█▌`,
    `▐█▌                                            ▐█▌`,
    `▐█▌                  Boat bay                  ▐█▌`,
    `▐████████████████████████████████▌_____▐█████████▌`,
    "",
    `It's 7' 5 7/8". It looks like you forgot the 4 7/8" partition.`,
    "",
    "",
    `                                ▼ 7' 5 7/8"`,
    `│ ╵ ┃ ╵ │ ╵ │ ╵ │ ╵ │ ╵ │ ╵ │ ╵ │ ╵ ┃  ≈≈ ╵ │ ╵ ┃ ╵ │ ╵ │ ╵ │ ╵ │ ╵ │ ╵ │ ╵ │ ╵`,
    `    ┃       ╵       │       ╵       ┃  ≈≈       ┃       ╵       │       ╵`,
    `  7' 5"    1/4     1/2     3/4         ≈≈     7' 10"   1/4     1/2     3/4`,
    `                                ┗━━━━━━━━━━━━━━━━━━━━━━━━━━━━━━━━━━━━━━━▲`,
    `                            Yours is 7' 10 3/4", 4 7/8" long: forgotten wall`,
    `Enter next   ←→ your lines   ↑↓ the working   Tab change fractions   Esc quit`,
  ]
}

test "someone who sees only the screen gets every question right" {
  var player = Player(7, each(Level.all), each((80, 24), (91, 27), (200, 60)))
  for _ in 0..40 {
    screen = player.press("")
    expect flowed(screen).contains(player.state.question.wording)
    expect player.press("{apprentice.answer_from(screen)}/16\r").contains("Right")
    _ = player.press("\r")
  }

  expect player.press("").contains("40 of 40 right, 40 in a row")
}

test "the verdict and the tape give the answer and hers, and the score counts them" {
  var player = Player(11, each(Level.all)), right = 0
  for number, error in [0, 1, -1, 0, 0, 37, -200, 0, 500] {
    screen = player.press("")
    expect screen.contains("North is up.")
    answer = apprentice.answer_from(screen)
    expect read_off(tape_rows(player.press("{answer + error}/16")), 0, '▼') == answer + error

    verdict_screen = player.press("\r")
    expect read_off(tape_rows(verdict_screen), 0, '▼') == answer
    if error == 0 {
      right += 1
      expect first_length(verdict_screen, "Right, it's") == answer
    } else {
      expect first_length(verdict_screen, "It's") == answer and not verdict_screen.contains("Right")
      expect read_off(tape_rows(verdict_screen), 4, '▲') == answer + error
      caption = tape_rows(verdict_screen)[5]
      expect lengths_in(caption) == [answer + error, error.abs()]
      expect caption.contains(if error > 0 { " long" } else { " short" })
    }

    expect verdict_screen.contains("{right} of {number + 1} right")
    _ = player.press("\r")
  }
}

test "the tape shows how her typing is read, and then the answer beside hers" {
  var player = Player()
  expect player.press("two foot six").contains(`▼ reads as 2' 6"`)
  expect not player.press(" an").contains("▼")
  screen = player.press("d a half\r")
  answer = written(player.state.question.answer)
  expect screen.lines().any(line => line.contains("▼") and line.replace("▼", "").trim() == answer)
  expect screen.contains(`Yours is 2' 6 1/2"`) and screen.contains("short")
}

test "? shows the answer, and Tab changes the level" {
  var player = Player()
  expect player.press("?").contains("It's {written(player.state.question.answer)}.")
  expect player.press("\t").contains("in sixteenths")
}

test "? is a miss, even with the right answer typed" {
  screen = Player().press("7' 5 7/8?")
  expect said(screen) == `It's 7' 5 7/8".` and screen.contains("0 of 1 right")
}

test "after an answer, Space goes on at the same level and Tab at the next, and the score stays" {
  var (spaced, tabbed) = (Player(), Player())
  _ = (spaced.enter(["7' 5 7/8"]), tabbed.enter(["7' 5 7/8"]))
  next = spaced.press(" ")
  expect next.contains("How wide is the bunk room") and next.contains("in eighths")
  finer = tabbed.press("\t")
  expect finer.contains("Enter check") and finer.contains("in sixteenths")
  expect next.contains("1 of 1 right") and finer.contains("1 of 1 right")
}

test "a held Enter doesn't answer the questions that follow" {
  var player = Player()
  expect player.press("3\r\r\r\r\r").contains("0 of 1 right")
}

test "any keys can be pressed on a screen of any size" (
  seed: u8,
  columns: u8,
  rows: u8,
  presses: List<u8>,
) {
  set_time_limit(300s)
  var player = Player(Int(seed), size: each((80, 24), (Int(columns), Int(rows))))
  choices: List<Str> = [
    "1", "9", " ", "/", "'", "2", "\r", "\r", "?", "\t", "\x7f", "\x1b[A", "\x1b[B", "é",
  ]
    + ["=", " - ", "+", "half", "9' - 1 = 2\r", "+ 3 = 9\r", "=\r", forward, back]
    + ["wall", "overall", "the window"]
  for press in presses { _ = player.press(choices[press % choices.size]) }
  expect player.state.score.right <= player.state.score.answered
}
