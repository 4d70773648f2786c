// Calling a length by its name.
import ../plan
import ../puzzles { Level }
import ../view {
  Player, beside_plan, down, example, flowed, forward, marked, said, up, without_side,
}

test "until she has written a line, there's an example with a name that she can use" {
  var player = Player(6, each(Level.all))
  for _ in 0..9 {
    before = player.press("")
    expect beside_plan(before).ends_with("then Enter. You may name a given length: {example}")

    // It hides nothing, since nothing else on the plan or in its notes comes back when it goes.
    after = player.enter([example.replace("your result", "1")])
    expect player.state.lines.size == 1 and not after.contains(example)
    expect without_side(after)[..=plan.min_rows] == without_side(before)[..=plan.min_rows]
    _ = player.press("?\r")
  }
}

test "each name is shown in figures, before Enter and in her numbered lines" {
  var player = Player()
  expect player.press("overall - wall = 16' 5 3/8")
    .contains(`Line 1 reads as 17' 0" - 6 5/8" = 16' 5 3/8"`)
  screen = player.enter([
    "",
    "minus the outside wall = 15' 10 3/4",
    "-Workroom = 7' 10 3/4",
    "- partition = 7' 5 7/8",
    "=",
  ])

  expect beside_plan(screen)
    == `1. 17' 0" - 6 5/8" = 16' 5 3/8" 2. - 6 5/8" = 15' 10 3/4" 3. - 8' 0" = 7' 10 3/4" 4. - 4 7/8" = 7' 5 7/8"`
  expect said(screen) == `Right, it's 7' 5 7/8".` and screen.contains("1 of 1 right")
  expect marked(screen) == []
}

test "Up brings a line back with its names" {
  var player = Player()
  added = player.enter(["overall - wall = 16' 3 3/8"])
  expect beside_plan(added) == `1. 17' 0" - 6 5/8" = 16' 3 3/8"`
  expect player.press(up).contains("> overall - wall = 16' 3 3/8")
  expect player.press("\r") == added
  expect said(player.press("?"))
    == `It's 7' 5 7/8". Line 1 is 2" short of 16' 5 3/8". It looks like you borrowed 10 inches for a foot in 17' 0" - 6 5/8".`
}

test "she can find a window's center by names" {
  var player = Player()
  screen = player.enter([
    "?",
    "?",
    "half of the window = 13",
    "office + wall = 10' 2 7/8",
    "+ partition = 10' 7 3/8",
    "+ 1' 1 3/8 = 11' 8 3/4",
    "+ 13 = 12' 9 3/4",
    "=",
  ])

  expect said(screen) == `Right, it's 12' 9 3/4".` and marked(screen) == []
  expect player.state.lines.size == 5
}

test "a room's name may be two words" {
  var player = Player(3, :halves)
  screen =
    player.enter(["overall - tool room = 9' 9", "- partition = 9' 4 1/2", "- wall = 8' 11", "="])
  expect said(screen) == `It's 8' 5 1/2". It looks like you forgot one of the 5 1/2" outside walls.`
  expect marked(screen) == [] and screen.contains("0 of 1 right")
}

test "a name that can't be used is refused with the reason, and is left for editing" {
  var player = Player()
  (typed, reason) = each(
    ("workroom", "A name only goes in a sum, before an =. A result or answer can't be one."),
    ("overall - wall", "A name only goes in a sum"),
    ("17' - 9' = workroom", "A name only goes in a sum"),
    ("overall - kitchen = 9'", "This building has no room of that name."),
    ("overall - walls = 15' 10 3/4", "Part of that line isn't a length."),
    ("overall - 2 wall = 15' 10 3/4", "one whole length, so it goes by itself beside a sign."),
    ("overall - wall - wall = 15' 10 3/4", "more than one sum"),
    ("wall - overall = 1", "a larger length from a smaller"),
    ("galley + 0 = 1", "The plan doesn't give that length, so you can't call it by its name."),
  )
  screen = player.enter([typed])
  expect screen.contains(reason) and screen.contains("> {typed}")
  expect screen.contains("0 of 0 right") and player.state.lines == []
  expect not screen.contains("7' 5 7/8")
}

test "a wrong line with a name is marked, and the partition that she forgot is shaded" {
  screen = Player().enter([
    "wall + wall = 13 1/4",
    "the workroom plus 13 1/4 = 9' 1 1/4",
    "OVERALL - 9' 1 1/4 = 8' 1 1/4",
    "=",
  ])
  expect said(screen)
    == `It's 7' 5 7/8". Line 3 is 2 1/2" over 7' 10 3/4". It looks like you took the smaller inches from the larger in 17' 0" - 9' 1 1/4". It looks like you also forgot the 4 7/8" partition.`
  expect marked(screen) == [3] and flowed(screen).contains("Workroom ▒▒ Galley")
  expect screen.contains("0 of 1 right")
}

test "a line with names is marked and explained just as it is in figures" {
  // A name is redone as figures are, even where an earlier result happens to equal its length.
  lines = each(
    "overall - wall = 16' 3 3/8\r- wall = 16' 8 3/4\r- workroom = 8' 8 3/4",
    "overall - workroom = 9'\r- wall = 9' 6 5/8\r- partition = 9' 1 3/4",
    "overall - workroom = 9'\r- wall = 9'\r+ wall = 10' 1 1/4",
    "half of overall = 8'\roverall - workroom = 9'\r- partition = 8' 7 1/8",
  )
  in_figures = lines
    .replace("overall", "17'")
    .replace("workroom", "8'")
    .replace("wall", "6 5/8")
    .replace("partition", "4 7/8")
  var (named, copied) = (Player(), Player())
  expect named.enter([lines]) == copied.enter([in_figures]) and named.state.lines.size == 3
  for key in [each("=\r", "7' 10 3/4\r", "?"), forward, forward, forward, down] {
    expect named.press(key) == copied.press(key)
  }
}
