// What's taken as an answer, and what she's told when one is refused.
import ../view { Player, flowed }

test "typing that isn't a length is refused, and isn't counted" {
  var player = Player()
  screen = player.press("12 cubits\r")
  expect screen.contains("isn't a length") and screen.contains("0 of 0 right")
  expect not player.press("\x7f").contains("isn't a length")
}

test "a dash that only joins the parts of the right answer still does" {
  typed = each(
    `7' - 5 7/8"`,
    "7 ft - 5 7/8",
    "7'-5-7/8",
    "7-5 7/8",
    "89-7/8",
    "89-⅞",
    "eighty-nine and seven-eighths",
  )
  expect flowed(Player().enter([typed])).contains("1 of 1 right")
}

test "typing that's like what's refused, but has one meaning, is still read" {
  (typed, meant) = each(
    ("one oh five", `8' 9"`),
    ("two oh five inches", `17' 1"`),
    ("twelve oh and a half", `12' 0 1/2"`),
    ("5-13/16", `5 13/16"`),
    ("17' - 8", `17' 8"`),
    ("half an inch", `1/2"`),
  )
  expect Player().press(typed).contains("reads as {meant}")
}

test "one length is shown in its usual form, even if that halves or carries" {
  (typed, shown) =
    each(("135/2", `5' 7 1/2"`), ("8' 13 1/4", `9' 1 1/4"`), ("one ten and a half", `1' 10 1/2"`))
  expect Player().press(typed).contains("reads as {shown}")
}

test "a subtraction that reads as feet and inches is scored as that, if it has no =" {
  screen = Player().enter(["17' - 8"])
  expect screen.contains("0 of 1 right") and screen.contains(`Yours is 17' 8", 10' 2 1/8" long`)
}

test "typing that would be misread is refused, at no cost" {
  var player = Player()
  typed = each(
    "90 - 1/8",
    "89 - 7/8",
    `7' 5" - 7/8"`,
    "204 - 114 1/8",
    "17'-13 1/4",
    "exactly -3",
    "7' 5 7/8 -",
    "7' + 5 7/8",
    "half",
    "half of",
    "seven oh five",
  )
  screen = player.enter([typed])
  expect screen.contains("0 of 0 right") and screen.contains("> {typed}")
  expect player.state.complaint is some(reason) and screen.contains(reason.message)
}

test "a plus never joins the parts of an answer" {
  screen = Player().press(each("100 + 6\r", "7'+5 7/8\r", "7' + 5 7/8\r", "6' + 17 7/8\r"))
  expect screen.contains("isn't a length") and screen.contains("0 of 0 right")
  expect not screen.contains("▼")
}

const reminder = "A line needs = and your result."

test "if a refused answer has a sign in it, she's reminded how to finish a line" {
  var player = Player()
  typed = each(
    "90 - 1/8",
    "17'-13 1/4",
    "17' - 8'",
    "8'+13 1/4",
    "-3",
    "7' 5 7/8 -",
    "8' Plus 3",
    "minus 3",
    "overall - wall",
    "7' - 5 1/3",
  )
  expect not player.press(typed).contains(reminder)
  screen = player.press("\r")
  expect screen.contains(reminder) and screen.contains("0 of 0 right")
  expect player.state.complaint is some(reason) and screen.contains(reason.message)
  expect not player.press(" ").contains(reminder)
}

test "she isn't reminded if there's no sign, or if she has typed the =" {
  typed = each("twenty-three cubits", "7'-5 1/3", "seven oh five", "3 surplus", "8' - 17' = 9'")
  expect not flowed(Player().enter([typed])).contains(reminder)
}
