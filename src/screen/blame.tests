// What a wrong answer is put down to, when she has written lines.
import ../view { Player, at_centered_window, flowed, marked, said }

test "an answer that isn't a line's result is explained as a bare one is, besides her lines" {
  var player = Player()
  screen = player.enter(["17' - 6 5/8 = 16' 3 3/8", "7 10 3/4"])
  expect said(screen)
    == `It's 7' 5 7/8". Line 1 is 2" short of 16' 5 3/8". It looks like you borrowed 10 inches for a foot in 17' 0" - 6 5/8". It looks like you forgot the 4 7/8" partition.`
  expect marked(screen) == [1] and flowed(screen).contains("Workroom ▒▒ Galley")
}

test "walls that she remembered aren't blamed" {
  screen = Player()
    .enter(["17' - 6 5/8 = 17' 6 5/8", "- 6 5/8 = 17'", "- 8' = 9'", "- 4 7/8 = 8' 7 1/8", "="])
  expect said(screen)
    == `It's 7' 5 7/8". Line 1 is 1' 1 1/4" over 16' 5 3/8". It looks like you took the smaller inches from the larger in 17' 0" - 6 5/8".`
  expect marked(screen) == [1] and not screen.contains("▒") and not screen.contains("forgotten")
  expect flowed(Player().enter(["8' 7 1/8"])).contains(`forgot both 6 5/8" outside walls.`)
}

test "an answer that's out by just as much as her last result is put down to her lines alone" {
  screen = Player()
    .enter(["overall - wall = 17' 6 5/8", "- wall = 17'", "- partition = 16' 7 1/8", "8' 7 1/8"])
  expect said(screen)
    == `It's 7' 5 7/8". Line 1 is 1' 1 1/4" over 16' 5 3/8". It looks like you took the smaller inches from the larger in 17' 0" - 6 5/8".`
  expect marked(screen) == [1] and not screen.contains("▒")
  expect screen.contains(`1' 1 1/4" long: wrong line`)
}

test "a wall that she forgot is shaded, besides her wrong line" {
  screen = Player().enter([
    "6 5/8 + 6 5/8 = 13 1/4",
    "8' + 1' 1 1/4 = 9' 1 1/4",
    "17' - 9' 1 1/4 = 8' 1 1/4",
    "97 1/4",
  ])
  expect said(screen)
    == `It's 7' 5 7/8". Line 3 is 2 1/2" over 7' 10 3/4". It looks like you took the smaller inches from the larger in 17' 0" - 9' 1 1/4". It looks like you also forgot the 4 7/8" partition.`
  expect marked(screen) == [3] and flowed(screen).contains("Workroom ▒▒ Galley")
  expect screen.contains(`7 3/8" long: wrong line and more`)
}

test "walls that she added up and never took off are still forgotten" {
  screen = Player()
    .enter(["wall + wall = 13 1/4", "overall - workroom = 9'", "- partition = 8' 7 1/8", "="])
  expect said(screen) == `It's 7' 5 7/8". It looks like you forgot both 6 5/8" outside walls.`
}

test "a wall too many is still picked out when every line is right" {
  screen = Player().enter([
    "overall - wall = 16' 5 3/8",
    "- wall = 15' 10 3/4",
    "- wall = 15' 4 1/8",
    "- workroom = 7' 4 1/8",
    "- partition = 6' 11 1/4",
    "=",
  ])
  expect said(screen).contains(`counted a 6 5/8" wall too many`) and marked(screen) == []
}

test "a bad borrow that she made in her head is guessed at, as it is from a bare answer" {
  screen =
    Player().enter(["16' 3 3/8 - 8' = 8' 3 3/8", "- 6 5/8 = 7' 8 3/4", "- 4 7/8 = 7' 3 7/8", "="])
  expect marked(screen) == [] and said(screen).contains("borrowed 10 inches for a foot")
  expect said(screen) == said(Player().enter(["7' 3 7/8"]))
  expect screen.contains(`2" short: bad borrow`)
}

test "no slip is guessed at in a sum that she has shown done right" {
  screen = Player().enter(["overall - wall = 16' 5 3/8", "7' 3 7/8"])
  expect said(screen).contains("borrowed 10 inches for a foot in")
  expect not said(screen).contains(`17' 0" - 6 5/8"`)
  expect marked(screen) == [] and screen.contains("0 of 1 right")
  expect flowed(Player().enter(["7' 3 7/8"]))
    .contains(`borrowed 10 inches for a foot in 17' 0" - 6 5/8".`)
}

test "she's told if her lines don't lead to what was asked" {
  screen = Player().enter(["17' + 8' = 25'", "="])
  expect said(screen).starts_with(`It's 7' 5 7/8". Your lines don't lead to what was asked.`)
  expect marked(screen) == [] and not screen.contains("▒")
}

test "a foot lost in halving isn't guessed at if her lines use only known lengths" {
  var player = at_centered_window()
  (overall, wall, window) = each(("12' 4", "6 1/2", "2'"), ("overall", "wall", "window"))
  refusal = player.enter(["overall - partition = 12'"])
  expect refusal.contains("This building has no partition.") and player.state.lines == []

  screen = player.enter([
    "\x15{overall} - {wall} = 11' 9 1/2",
    "- {wall} = 11' 3",
    "half of {window} = 1'",
    "11' 3 - 1' = 10' 3",
    "half = 5' 1 1/2",
    "=",
  ])

  expect said(screen).starts_with(`It's 5' 7 1/2". Your lines don't lead to what was asked.`)
  expect marked(screen) == [] and screen.contains("0 of 2 right")
}

test "a foot lost in halving is still named with no lines, from her head, or in its own line" {
  var player = at_centered_window()
  (typed, wrong) = each(
    ("5' 1 1/2", List<Int>()),
    ("11' 3 - 1' = 10' 3\rhalf = 5' 1 1/2\r=", []),
    ("12' 4 - 6 1/2 = 11' 9 1/2\r- 6 1/2 = 11' 3\rhalf = 5' 1 1/2\r=", [3]),
  )
  screen = player.enter([typed])
  expect said(screen).contains("lost the odd foot in halving") and marked(screen) == wrong
}

test "if only her rounding put her out, she's told so" {
  screen = Player().enter([
    "half of 7' 5 13/16 = 3' 8 15/16",
    "+ 3' 8 15/16 = 7' 5 7/8",
    "+ 1/16 = 7' 5 15/16",
    "=",
  ])
  expect said(screen)
    == `It's 7' 5 7/8". Line 1's half falls between two sixteenths. With no rounding, your lines give the answer.`
}

test "if she carries only a rounded half into her answer, she's told so" {
  screen = Player().enter(["half of 3/16 = 1/8", "+ 1/8 = 1/4", "7' 5 15/16"])
  expect said(screen).ends_with("between two sixteenths. Only rounding a half put you out.")
}
