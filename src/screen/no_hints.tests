// While a question is open, nothing does a sum for her or gives a length away.
import ../apprentice { lengths_in }
import ../length { Length, written }
import ../puzzles { Level }
import ../view { Player, back, beside_plan, down, forward, up }

test "her sum isn't done for her at any key of a line" {
  var player = Player()
  (typed, right) = each(
    ("8' + 13 1/4 = 3'", `9' 1`),
    ("8' + 4 7/8 = 3'", `8' 4`),
    ("11 + 17/16 = 3'", `1' 0 1/16`),
    ("17' - 6 5/8 = 3'", `16' 5`),
    ("half of 9' = 3'", `4' 6`),
  )
  for char in typed.chars { expect not player.press("{char}").contains(right) }
  expect not player.press("\r").contains(right)
}

test "lengths around a plus aren't added for her at any key, and Enter refuses them" {
  var player = Player()
  typed = each(
    "8' + 13 1/4",
    "8'+13 1/4",
    "8' +13 1/4",
    "8' + 13 1/4 + ",
    "8' + 13 1/4 - ",
    "8' plus 13 1/4",
    "overall - 8'+13 1/4 = 1",
  )
  for char in "{typed}\r".chars { expect not player.press("{char}").contains("9' 1") }
  expect player.state.complaint is not none and player.press("").contains("0 of 0 right")
  expect beside_plan(player.enter(["\x158' + 13 1/4 = 9' 1 1/4"]))
    == `1. 8' 0" + 1' 1 1/4" = 9' 1 1/4"`
}

test "the screen is the same after a wrong line as after a right one, but for her own result" {
  var (right, wrong) = (Player(), Player())
  sum = each("17' - 8'", "4' + 5'", "half of 18'")
  _ = (right.enter(["{sum} = 9'", "1 + 1 = 2"]), wrong.enter(["{sum} = 7'", "1 + 1 = 2"]))
  for key in ["", forward, back, down, up] {
    expect right.press(key).replace("= 9' 0", "= 7' 0") == wrong.press(key)
  }
}

test "no name puts a length on the screen that wasn't there, before Enter or after" {
  var player = Player(2, each(Level.all))
  for _ in 0..9 {
    before = player.press("")
    plan = player.state.question.building
    rooms = plan.rooms.map(room => room.name) + [plan.front_room]
    for name in rooms + ["overall", "window", "wall", "partition"] {
      preview = player.press("half of {name} = 0")
      added = player.press("\r")
      if preview.cut_text("Line 1 reads as") is (_, some(rest)) {
        shown = written(Length(lengths_in(rest)[0]))
        expect before.contains(shown) and beside_plan(added) == "1. half of {shown} = 0\""
      } else {
        expect player.state.lines == [] and added.contains("> half of {name} = 0")
      }

      _ = player.press("{up}\x15")
    }

    _ = player.press("?\r")
  }
}
