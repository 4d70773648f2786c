// Screens that are small, large or resized.
import extra/term_ui as ui
import ../apprentice
import ../drill { Drill }
import ../explain
import ../length
import ../sums { Entry }
import ../view { Player, down, flowed, forward, said }

test "no question is asked on a screen that's too small to show it" {
  var player = Player(size: each((79, 24), (80, 23)))
  expect player.press("3\r?").contains("at least 80 by 24") and player.state.outcome is none
  _ = player.press("\x1b")
  expect player.session.has_quit()
}

test "every explanation fits on the smallest screen" {
  var player = Player(5, :sixteenths), state = copy player.state
  for _ in 0..each(0..16) { state.next_question() }
  for error in -length.foot..4 * length.foot {
    var answered = copy state
    answered.set_typed("{state.question.answer + error}/16")
    answered.submit()
    found = answered.mistakes() else continue
    screen = player.look_at(answered)
    expect not screen.contains("…") and screen.contains(explain.caption_for_mistakes(found))
  }
}

test "every verdict fits on the smallest screen, with the number of each wrong line" {
  var player = Player(5, :sixteenths), state = copy player.state
  for _ in 0..each(0..8) { state.next_question() }
  for _ in 0..each(2, 12) {
    state.set_typed("half of 131' 10 15/16 = 65' 5 7/16")
    state.submit()
  }

  for error in -length.foot..2 * length.foot by 2 {
    var answered = copy state
    answered.set_typed("{state.question.answer + error}/16")
    answered.submit()
    screen = player.look_at(answered)
    expect not screen.contains("…")
    numbers = if state.lines.size == 2 {
      "1 and 2"
    } else {
      "1, 2, 3, 4, 5, 6, 7, 8, 9, 10, 11 and 12"
    }

    expect said(screen).contains("Lines {numbers} are wrong.")
      or said(screen).contains("Line {state.lines.size} is 6\" short")
  }
}

test "resizing keeps the whole question, her line and her typing in view" {
  var player = Player(size: (120, 40))
  _ = player.press("overall - wall = 16' 5 3/8\r7' 5")
  for size in [(80, 24), (200, 50), (175, 50), (106, 24), (80, 24)] {
    screen = player.resize(size)
    expect flowed(screen).contains(player.state.question.wording)
    expect apprentice.answer_from(screen) == player.state.question.answer
    expect screen.contains(`1. 17' 0" - 6 5/8"`) and screen.contains("> 7' 5")
  }

  expect player.press(" 7/8\r").contains("1 of 1 right")
  _ = player.press("\x1b")
  expect player.session.has_quit()
}

fn work_of(state: Drill) -> (Text, List<Entry>, Text, drill.Score) {
  (state.question.wording, state.lines, state.typed, state.score)
}

test "after any change of size, she has all that she had, drawn as if it had always been that size" (
  changes: List<(u8, u8, u8)>,
) {
  set_time_limit(120s)
  var player = Player(size: (120, 40))
  choices: List<Str> = ["", "wall + wall = 13\r", "\x157' 5", "\x157' 5 7/8\r", "\r", down, forward]
  for (columns, rows, press) in changes.first_items(8) {
    _ = player.press(choices[press % choices.size])
    var unmoved = Player { state: copy player.state, session: ui.Session.new((columns, rows)) }
    expect player.resize((columns, rows)) == unmoved.press("")
    expect work_of(player.state) == work_of(unmoved.state)
  }
}

test "the drill is redrawn between any two sizes that are near its limits" {
  sizes = [(1, 1), (79, 24), (80, 23), (80, 24), (104, 29), (105, 30), (106, 24), (1000, 300)]
  (from, to) = (sizes[each(0..8)], sizes[each(0..8)])
  expect Player(size: from).resize(to) == Player(size: to).press("")
}
