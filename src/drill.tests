fn Drill.answer(edit self, text: Str) {
  @set_typed(text)
  @submit()
}

test "an answer that's a sixteenth out is wrong, and ends a streak" {
  var drill = Drill(1, :sixteenths)
  drill.answer("{drill.question.answer}/16")
  expect drill.outcome == :right and drill.score == Score { right: 1, answered: 1, streak: 1 }

  drill.next_question()
  given = Length(drill.question.answer + each(-1, 1))
  drill.answer(length.written(given))
  expect drill.outcome == :wrong(given, :bare(none))
    and drill.score == Score { right: 1, answered: 2, streak: 0 }
}

test "typing that can't be read may be corrected" {
  var drill = Drill(1, :halves)
  drill.answer("3 1/3")
  expect drill.complaint == :between_ticks and drill.outcome is none and drill.typed == "3 1/3"
  drill.set_typed("3 1/")
  expect drill.complaint is none
}

test "the levels go round, and changing level costs nothing" {
  var drill = Drill(1, :halves)
  for level in [Level.eighths, :sixteenths, :halves] {
    drill.next_level()
    expect drill.level == level and drill.score == Score {}
  }
}

test "all eight kinds come up in each round" {
  var drill = Drill(1, :halves)
  for _ in 0..3 {
    drill.next_question()
    expect Set.of(drill.deck).size == 7
    for left in reverse 0..7 {
      drill.next_question()
      expect drill.deck.size == left
    }
  }
}

test "her lines count for nothing, and = alone answers with her last result" {
  var drill = Drill(1, :eighths)
  drill.answer("17' - 8' = 10'")
  drill.answer("- 1' 6 1/8 = 7' 5 7/8")
  expect drill.lines.size == 2 and drill.typed == ""
  expect drill.outcome is none and drill.score == Score {}

  drill.answer(each("=", " = ", `7' - 5 7/8"`))
  expect drill.outcome == :right and drill.score == Score { right: 1, answered: 1, streak: 1 }
  drill.next_question()
  expect drill.lines == []
}

test "a line that's refused is left for editing" {
  var drill = Drill(1, :eighths)
  (text, reason) = each(("=", Unreadable.no_lines), ("8' - 17' = 9'", :below_zero))
  drill.answer(text)
  expect drill.complaint == reason and drill.typed == text
  expect drill.lines == [] and drill.outcome is none
}

test "she can take her lines back as she typed them, but never over other typing" {
  var drill = Drill(1, :eighths)
  drill.answer("17' - 8' = 10'")
  drill.answer("Half=five feet")
  for _ in 0..2 {
    drill.take_back()
    expect drill.typed == "Half=five feet" and drill.lines.size == 1
  }

  for text in ["17' - 8' = 10'", ""] {
    drill.set_typed("")
    drill.take_back()
    expect drill.typed == text and drill.lines == []
  }
}

// Each of these ways of writing a length can be joined to the next to make a longer one.
const parts: List<Text> = ["8'", "8", "eight feet", "13", "13 1/4", "7/8", "½", "thirteen", "4.5"]

test "once she has typed a plus, the only lengths that she's shown are ones that she wrote" (
  picks: [u8; 6],
) {
  (first, second) = (parts[picks[0] % parts.size], parts[picks[1] % parts.size])
  opening = ["", "half of ", "overall - ", "1 + 1 = "][picks[2] % 4]
  plus = ["+", " +", "+ ", " + ", " plus ", ",+", "-+", "\t+"][picks[3] % 8]
  ending = ["", " + ", " - ", "+", " + 1", " = 1"][picks[4] % 6]
  var drill = Drill(Int(picks[5]), :eighths)
  drill.set_typed("{opening}{first}")
  resting = drill.last_read

  var typed = "{opening}{first}{plus}"
  for char in "{second}{ending}".chars {
    typed.push_char(char)
    drill.set_typed(typed)
    if drill.reading() is :line(line) {
      expect (line.sum.before, line.sum.move.amount) == (reading.read(first), reading.read(second))
    } else {
      expect drill.reading() is :unreadable(_) and drill.last_read == resting
    }
  }
}

test "a line that carries on costs her nothing if she forgets its = and her result" {
  var drill = Drill(1, :eighths)
  drill.answer("17' - 8' = 9'")
  drill.answer(each("half", " Half  of ", "half of 9'", "- 3", "-3", "+ 3", "+3", "minus 3"))
  expect drill.outcome is none and drill.score == Score {} and drill.complaint is not none
}
