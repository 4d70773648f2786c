fn Drill.answer(edit self, text: Str) {
  @set_typed(text)
  @submit()
}

test "an answer that's a sixteenth out is wrong, and ends a streak" {
  var drill = Drill(1, :sixteenths)
  drill.answer("{drill.question.answer}/16")
  expect drill.outcome == :right and drill.score == Score { right: 1, answered: 1, streak: 1 }

  drill.next_question()
  given = Length(drill.question.answer + each(-1, 1))
  drill.answer(length.written(given))
  expect drill.outcome == :wrong(given, none)
    and drill.score == Score { right: 1, answered: 2, streak: 0 }
}

test "typing that can't be read may be corrected" {
  var drill = Drill(1, :halves)
  drill.answer("3 1/3")
  expect drill.complaint == :between_ticks and drill.outcome is none and drill.typed == "3 1/3"
  drill.set_typed("3 1/")
  expect drill.complaint is none
}

test "the levels go round, and changing level costs nothing" {
  var drill = Drill(1, :halves)
  for level in [Level.eighths, :sixteenths, :halves] {
    drill.next_level()
    expect drill.level == level and drill.score == Score {}
  }
}

test "all eight kinds come up in each round" {
  var drill = Drill(1, :halves)
  for _ in 0..3 {
    drill.next_question()
    expect Set.of(drill.deck).size == 7
    for left in reverse 0..7 {
      drill.next_question()
      expect drill.deck.size == left
    }
  }
}
