// The mistakes that are picked out from a bare answer.
import ../view { Player, flowed, said, tape_rows }

test "a forgotten wall is picked out on the plan, in the working and on the tape" {
  screen = flowed(Player().enter(["7 10 3/4"]))
  expect screen.contains(`It looks like you forgot the 4 7/8" partition.`)
  expect screen.contains(`▶- 4 7/8" partition`) and screen.count("▶") == 1
  expect screen.contains("Workroom ▒▒ Galley") and not screen.contains("▒▒▒")
  expect screen.contains(`Yours is 7' 10 3/4", 4 7/8" long: forgotten wall`)
  expect flowed(Player().enter(["8 0 1/2"])).contains(`forgot one of the 6 5/8" outside walls.`)
  expect flowed(Player().enter(["9 0"]))
    .contains(`forgot both 6 5/8" outside walls and the 4 7/8" partition.`)
}

test "the walls are called several only if several are shaded" {
  expect flowed(Player().enter(["7 8 3/4"]))
    .contains("forgot the shaded wall, and borrowed 10 inches")
  expect flowed(Player().enter(["8 5 1/8"])).contains("forgot the shaded walls, and")
}

test "a bad borrow is picked out, and done properly" {
  screen = flowed(Player().enter(["7 3 7/8"]))
  expect screen.contains(
    `borrowed 10 inches for a foot in 17' 0" - 6 5/8". A foot is 12: 17' 0" is 16' 12".`
  )
  expect screen.contains(`▶- 6 5/8" west wall`) and not screen.contains("▒")
  expect screen.contains(`2" short: bad borrow`)
  expect flowed(Player().enter(["8 5 7/8"])).contains("didn't take it off the feet")
  expect flowed(Player().enter(["7 8 3/4"])).contains("long: forgotten wall and bad borrow")
}

test "a bad borrow is picked out when the rooms come off first, and then both walls together" {
  var player = Player(4, :sixteenths)
  screen = flowed(player.enter(["7 4 9/16"]))
  expect screen.contains(`took the smaller inches from the larger in 9' 2 7/16" - 1' 3 1/4".`)
  expect screen.contains(`▶- 7 5/8" west wall`) and screen.contains(`▶- 7 5/8" east wall`)
  expect screen.count("▶") == 2 and not screen.contains("▒")
}

test "a bad borrow is picked out when she takes the fractions and the inches as two columns" {
  // She makes 34' 5 15/16" - 6 1/2" into 34' 1 7/16", and does the rest right.
  var player = Player(5, :sixteenths)
  screen = flowed(player.enter(["12 9 15/16"]))
  expect screen.contains(`34' 5 15/16" - 6 1/2"`) and screen.contains("long: bad borrow")
  expect screen.contains(`▶- 6 1/2" west wall`) and screen.count("▶") == 1
}

test "a bad borrow is picked out when it's made at only some of its chances" {
  // She borrows ten inches for the west wall and for the first room, and does the rest right.
  var player = Player(2, :eighths)
  screen = flowed(player.enter(["10 11 1/8"]))
  expect screen.contains("borrowed 10 inches") and screen.contains("The same slip comes again.")
  expect screen.contains(`4" short: bad borrow`) and screen.count("▶") == 2
}

test "taking the smaller from the larger in each column is named where it first goes wrong" {
  var player = Player(11)
  screen = player.enter(["8' 4 3/8"])
  expect said(screen)
    == `It's 7' 7 1/8". It looks like you took smaller from larger in each column of 8' 10 3/8" - 7 5/8". Borrow an inch for the fraction. The same slip comes again.`
  expect screen.contains("0 of 1 right") and not screen.contains("▒")
}

test "smaller from larger comes before walls with a bad borrow, but not before walls alone" {
  var (swapped, forgetful) = (Player(4), Player(9))
  screen = swapped.enter(["9' 3 5/8"])
  expect said(screen).contains("It looks like you took smaller from larger in each column")
  expect not screen.contains("forgot") and not screen.contains("▒")
  expect said(forgetful.enter(["14' 6 5/8"])).ends_with(`forgot both 6 5/8" outside walls.`)
}

test "smaller from larger is named along with a forgotten wall" {
  screen = Player(11).enter(["8' 3 1/4"])
  expect said(screen)
    == `It's 7' 7 1/8". It looks like you forgot the shaded wall, and took smaller from larger in each column of 8' 10 3/8" - 7 5/8". Borrow an inch for the fraction.`
  expect screen.lines().map(row => row.count("▒")).max() == 3  // An outside wall is three wide.
  expect tape_rows(screen)[5].trim().ends_with(`8 1/8" long: forgotten wall and bad borrow`)
}

test "a borrowed inch that's kept is picked out once or at every chance, but not in between" {
  once = `It's 9' 8". It looks like you borrowed an inch for the fraction in 31' 8 3/16" - 7' 5 15/16" but didn't take it off the inches.`
  expect said(Player(1, :sixteenths).enter(["9' 9"])) == once
  expect said(Player(1, :sixteenths).enter(["10' 0"])) == "{once} The same slip comes again."
  expect said(Player(1, :sixteenths).enter(["9' 10"])).contains("isn't one of the usual slips")
}

test "a wild answer isn't blamed on anything" {
  screen = flowed(Player().enter([each("0", "40 feet", "72057594037927935/16")]))
  expect screen.contains("isn't one of the usual slips") and not screen.contains("▶")
}
