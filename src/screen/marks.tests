// How each of her lines is marked, once the question has been answered.
import ../apprentice { lengths_in, read_off }
import ../view { Player, back, down, forward, marked, said, tape_rows }

test "a wrong line is marked after a right answer, and after ?" {
  var player = Player()
  expect marked(player.enter(["17' - 8' = 10'"])) == []
  (keys, opening, score) =
    each(("7' - 5 7/8\"\r", "Right, it's", "1 of 1"), ("?", "It's", "0 of 1"))
  screen = player.press(keys)
  expect said(screen) == "{opening} 7' 5 7/8\". Line 1 is 1' 0\" over 9' 0\"."
  expect marked(screen) == [1] and screen.contains("{score} right")
}

test "smaller from larger is named in a line where only the fraction needs a borrow" {
  var player = Player(11)
  _ = player.enter(["overall - wall = 8' 3 1/4"])
  remark = `Line 1 is 1/2" over 8' 2 3/4". It looks like you took smaller from larger in each column of 8' 10 3/8" - 7 5/8". Borrow an inch for the fraction.`
  expect said(player.press("?")) == "It's 7' 7 1/8\". {remark}"
  expect said(player.press(forward)).ends_with(remark)
}

test "with fractions half an inch apart, smaller from larger is named, and not a kept inch" {
  screen = Player().press("9' 3 - 1/2 = 9' 3 1/2\r?")
  expect said(screen)
    == `It's 7' 5 7/8". Line 1 is 1" over 9' 2 1/2". It looks like you took smaller from larger in each column of 9' 3" - 1/2". Borrow an inch for the fraction.`
}

test "a wrong line's slip is named, even if another line has that sum right" {
  screen = Player().enter(["overall - wall = 16' 3 3/8", "overall - wall = 16' 5 3/8", "7' 5 7/8"])
  expect marked(screen) == [1] and said(screen).contains("borrowed 10 inches for a foot")
}

test "two different bad borrows are each picked out in their own line" {
  screen = Player().enter([
    "17' - 6 5/8 = 16' 3 3/8",
    "- 6 5/8 = 16' 8 3/4",
    "- 8' = 8' 8 3/4",
    "- 4 7/8 = 8' 3 7/8",
    "=",
  ])
  expect said(screen)
    == `It's 7' 5 7/8". Line 1 is 2" short of 16' 5 3/8". It looks like you borrowed 10 inches for a foot in 17' 0" - 6 5/8". Line 2 is 1' 0" over 15' 8 3/4". It looks like you borrowed a foot in 16' 3 3/8" - 6 5/8" but didn't take it off the feet.`
  expect marked(screen) == [1, 2] and not screen.contains("▒")
  expect screen.contains("0 of 1 right") and screen.contains(`10" long: wrong lines`)
}

test "a half that falls between two sixteenths is said to, and isn't marked" {
  var player = Player(4, :sixteenths)
  screen = player.enter([
    "?",
    "20' 2 13/16 - 7' 5 1/16 = 12' 9 3/4",
    "- 13 1/4 = 11' 8 1/2",
    "- 3 1/2 = 11' 5 1/16",
    "half = 5' 8 9/16",
    "=",
  ])

  expect said(screen)
    == `It's 5' 8 1/2". Line 3 is 1/16" over 11' 5". Line 4's half falls between two sixteenths.`
  expect marked(screen) == [3] and not screen.contains("▒") and screen.contains("0 of 2 right")
}

test "with too many wrong lines to describe, the verdict gives their numbers" {
  var player = Player()
  screen = player.enter(["half of 3/16 = 1/8"] + List.filled(11, "17' - 8' = 10'") + ["40'"])
  expect said(screen).starts_with(
    `It's 7' 5 7/8". Lines 2, 3, 4, 5, 6, 7, 8, 9, 10, 11 and 12 are wrong. Line 1's half falls between two sixteenths. Yours isn't`
  )
  expect marked(screen) == [2, 3, 4, 5, 6, 7, 8, 9, 10]
}

test "Left and Right step through her lines, with her result and the right one on the tape" {
  var player = Player()
  _ = player.enter(["17' - 6 5/8 = 16' 3 3/8", "- 8' = 8' 3 3/8", "half of 3/16 = 1/8"])
  verdict_screen = player.press("?")
  expect verdict_screen.contains("←→ your lines") and not verdict_screen.contains("…")

  first = player.press(forward)
  expect said(first)
    == `17' 0" - 6 5/8" = 16' 3 3/8" Line 1 is 2" short of 16' 5 3/8". It looks like you borrowed 10 inches for a foot in 17' 0" - 6 5/8". A foot is 12: 17' 0" is 16' 12".`
  expect read_off(tape_rows(first), 0, '▼') == lengths_in(`16' 5 3/8"`)[0]
  expect read_off(tape_rows(first), 4, '▲') == lengths_in(`16' 3 3/8"`)[0]

  second = player.press(forward)
  expect said(second) == `16' 3 3/8" - 8' 0" = 8' 3 3/8" Line 2 is right.`
  expect read_off(tape_rows(second), 0, '▼') == lengths_in(`8' 3 3/8"`)[0]
  expect not second.contains("▲")

  third = player.press(forward)
  expect said(third)
    == `half of 3/16" = 1/8" Line 3's half falls between two sixteenths. Either will do.`
  expect player.press(forward) == verdict_screen and player.press(back) == third

  working = player.press(down)
  expect said(working) == `Start with 17' 0" (overall).`
    and working.contains(`17'  0"       overall`)
  expect player.press(forward) == first
}

test "with no lines, Left and Right do nothing" {
  var player = Player()
  screen = player.press(each("?", "?{down}"))
  expect player.press(each(forward, back)) == screen
}

test "each of twelve wide lines comes into view with its mark, and all that's said of it fits" {
  var player = Player()
  _ = player.enter(List.filled(12, "131' 10 15/16 - 111' 11 13/16 = 20' 1 1/8"))
  _ = player.press("?")
  for number in 1..=12 {
    screen = player.press(forward)
    expect marked(screen).has(number) and not screen.contains("…")
    expect said(screen).contains("Line {number} is") and said(screen).ends_with(`130' 22 15/16".`)
  }
}
