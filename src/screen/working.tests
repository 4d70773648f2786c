// The drill's own working, which is shown once the question has been answered.
import ../apprentice { lengths_in, read_off }
import ../length { aligned, written }
import ../puzzles { Level }
import ../view { Player, down, example, said_rows, side_rows, tape_rows, up }

test "the whole working is shown, and the arrows go through it and back to the verdict" {
  var player = Player(3, each(Level.all))
  for _ in 0..25 {
    expect not player.press(down).replace(example, "").contains("= ")
    verdict_screen = player.press("?")
    steps = player.state.question.steps
    expect verdict_screen.contains("= {aligned(player.state.question.answer).trim_end()}")
    for step in steps {
      if step.operation is not :halve {
        expect verdict_screen.contains("{aligned(step.term.length)} {step.term.name}")
      }

      screen = player.press(down)
      expect screen.contains(written(step.total))
        and screen.contains("┏")
        and not screen.contains("…")
    }

    expect player.press(down) == verdict_screen
    _ = player.press(up)
    expect player.state.selected_step() == steps.size - 1
    _ = player.press("\r")
  }
}

test "the working adds up as it's printed, and each step is put in words and on the tape" {
  var player = Player(3, each(Level.all))
  for _ in 0..17 {
    answer = apprentice.answer_from(player.press(""))
    var total = 0
    for row in side_rows(player.press("?")) {
      if row.contains("─") { break }
      total = match row.cut(' ').0 {
        "÷" => total / 2
        "-" => total - lengths_in(row)[0]
        else => total + lengths_in(row)[0]
      }

      screen = player.press(down)
      expect read_off(tape_rows(screen), 0, '▼') == total
      expect lengths_in(said_rows(screen)[1]).last() == total
    }

    expect total == answer

    // The last step's stretch on the plan is the one that was asked for.
    expect apprentice.marked_stretch(player.press("")) == answer
    _ = player.press("\r")
  }
}
