import ./by_hand { Habit, positions, subsets, wall_subsets, without, worked }
import ./length { foot, inch }
import ./puzzles { Kind, Level }
import ./question { Question }
import ./samples { is_halved_later, questions }
import ./theory { Incident }

// Returns the answer that she'd get if the total after one step were out by this much.
fn carried_through(asked: Question, at: Size, error: Int) -> Length {
  is_halved = asked.steps[at + 1..].any(step => step.operation is :halve)
  Length((2 * asked.answer + if is_halved { error } else { 2 * error }) / 2)
}

fn error_without(step: Step) -> Int {
  if step.operation is :subtract { step.term.length } else { -step.term.length }
}

fn explain(asked: Question, given: Length) -> Diagnosis {
  diagnose(asked.steps, given) else panic("{given} wasn't explained, for {asked.steps}")
}

test "any one forgotten wall is picked out" {
  for asked in questions(each(Kind.all), each(Level.all), 60) {
    for at, step in asked.steps {
      if not step.term.part.is_wall { continue }
      found = explain(asked, carried_through(asked, at, error_without(step)))
      expect found.incidents().is_empty()
      expect found.forgotten.map(wall => asked.steps[wall].term.part) == [step.term.part]
    }
  }
}

test "forgetting every wall is picked out" {
  for asked in questions(each(Kind.inside_width, :overall, :to_partition), each(Level.all), 60) {
    walls = asked.steps.filter(step => step.term.part.is_wall)
    found = explain(asked, Length(asked.answer + walls.sum(error_without)))
    expect found.forgotten.size == walls.size and found.incidents().is_empty()
  }
}

test "any choice of forgotten walls is picked out" {
  for asked in questions(each(Kind.all), each(Level.all), 20) {
    for forgotten in wall_subsets(asked.steps) {
      found = explain(asked, worked(without(asked.steps, forgotten)))
      expect found.forgotten.size > 0 and found.incidents().is_empty()
    }
  }
}

test "a foot that's borrowed as ten inches, or never paid back, is picked out" {
  (slip, error) = each((Slip.borrowed_ten, -2 * inch), (:foot_kept, foot))
  var borrows = 0
  for kind in Kind.all {
    for asked in questions(kind, :sixteenths, 60) + questions(kind, :halves, 60) {
      for at, step in asked.steps {
        // After a borrow, there are more inches than before it.
        if step.operation is not :subtract
            or step.total % foot <= asked.steps[at - 1].total % foot {
          continue
        }

        if step.total % foot + error < 0 { continue }
        borrows += 1
        found = explain(asked, carried_through(asked, at, error))
        expect found.forgotten.is_empty()
          and found.incidents().map(incident => incident.slip) == [slip]
      }
    }
  }

  expect borrows > 300
}

test "a bad borrow is found when everything is taken off at once, even with a wall forgotten" {
  walls_forgotten = each(0, 1)
  for asked in questions(:inside_width, each(Level.all), 60) {
    overall = asked.steps[0].total
    taken = overall - asked.answer - walls_forgotten * asked.building.outside_wall
    if overall % foot >= taken % foot { continue }
    swapped = (overall / foot - taken / foot) * foot + taken % foot - overall % foot
    for given in [swapped, overall - taken + foot] {
      if given != asked.answer { expect diagnose(asked.steps, Length(given)) is not none }
    }
  }
}

test "every mistake that's named is one that the working gives a chance of" {
  for asked in questions(each(Kind.all), :eighths, 3) {
    var explained = 0
    for given in asked.answer - foot..asked.answer + 2 * foot {
      if given == asked.answer { continue }
      found = diagnose(asked.steps, Length(given)) else continue
      explained += 1
      expect found.forgotten.size + found.incidents().size > 0
      expect found.forgotten.all(at => asked.steps[at].term.part.is_wall)
      for incident in found.incidents() {
        if incident.slip.kind is :foot_borrow {
          expect incident.line.steps.all(at => asked.steps[at].operation is :subtract)
        }
      }
    }

    // Most wrong numbers are left unexplained, even by a working that has five walls in it.
    expect explained < 3 * foot / 5
  }
}

test "a forgotten wall is found whichever way she rounds the half sixteenth that it leaves" {
  var odd_walls = 0
  for asked in questions(:centered_window, :sixteenths, 60) {
    wall = asked.building.outside_wall
    if wall % 2 == 0 { continue }
    odd_walls += 1
    for rounded in [(wall - 1) / 2, (wall + 1) / 2] {
      found = explain(asked, Length(asked.answer + rounded))
      expect found.forgotten.size == 1 and found.incidents().is_empty()
    }
  }

  expect odd_walls > 0
}

// Returns how far the mistakes that are named put her out. That's in thirty-seconds, since a
// mistake before the halving only counts for half.
fn error_named(asked: Question, found: Diagnosis) -> Int {
  halving = asked.steps.find_where(step => step.operation is :halve) else 0
  var error =
    found.forgotten.sum(at => error_without(asked.steps[at]) * if at < halving { 1 } else { 2 })
  for Incident { slip, line } in found.incidents() {
    slipped = slip.result(line.before, line.move) else panic("it gives no chance of that slip")
    error += (slipped - line.move.applied_to(line.before))
      * if is_halved_later(found, line) { 1 } else { 2 }
  }

  error
}

// Returns each way in which a diagnosis of a nearby answer has her round, in thirty-seconds.
fn roundings_needed(asked: Question) -> Set<Int> {
  var roundings = Set<Int>()
  for given in asked.answer - foot..asked.answer + 2 * foot {
    found = diagnose(asked.steps, Length(given)) else continue
    roundings.add(2 * (given - asked.answer) - error_named(asked, found))
  }

  roundings
}

// Only a wall with an odd sixteenth can leave her one to halve.
fn may_round(asked: Question) -> Bool {
  asked.steps.any(step => step.operation is :halve) and asked.building.outside_wall % 2 == 1
}

test "the mistakes that are named account for the whole of her error" {
  set_time_limit(120s)
  for asked in questions(each(Kind.all), each(Level.all), 3) {
    if not may_round(asked) { expect roundings_needed(asked) == Set.of([0]) }
  }
}

test "where she has to round, they account for all but that half sixteenth" {
  asked = questions(:centered_window, :sixteenths, 60).filter(may_round)[each(0..4)]
  expect roundings_needed(asked) == Set.of([-1, 0, 1])
}

// Returns the wrong answers that come of falling into this habit in any choice of the steps.
fn answers_by(habit: Habit, asked: Question) -> Set<Length> {
  choices = subsets(positions(asked.steps)[1..])
  answers = choices.map(choice => worked(asked.steps, habit: habit, slipped: choice))
  Set.of(answers.filter(given => given != asked.answer))
}

// Says that she's told of a bad borrow, or else of one other kind of mistake in the order that's
// shown, which gives the very same number.
fn is_picked_out(asked: Question, given: Length) -> Bool {
  found = diagnose(asked.steps, given) else return false
  found.incidents().any(incident => incident.slip.kind is :foot_borrow | :inch_borrow)
    or (found.forgotten.is_empty() != found.incidents().is_empty()
      and found.lines.flat_map(line => line.steps).is_sorted())
}

test "each way of borrowing badly is picked out, in any choice of lines" {
  (habit, level) = (each(Habit.all), each(Level.all))
  var wrong_answers = 0
  for asked in Kind.all.flat_map(kind => questions(kind, level, 20)) {
    for given in answers_by(habit, asked) {
      wrong_answers += 1
      expect is_picked_out(asked, given)
    }
  }

  expect wrong_answers > 40
}

test "if she only takes smaller from larger in each column, she's never told of walls and a slip" {
  for asked in questions(each(Kind.all), each(Level.all), 40) {
    for given in answers_by(:three_columns, asked) {
      found = explain(asked, given)
      expect found.forgotten.is_empty() or found.incidents().is_empty()
    }
  }
}

test "that habit is still explained if she forgets any walls as well" {
  for asked in questions(each(Kind.all), each(Level.all), 10) {
    for forgotten in wall_subsets(asked.steps) {
      kept = without(asked.steps, forgotten)
      given = worked(kept, habit: :three_columns, slipped: positions(kept))
      expect given == asked.answer or diagnose(asked.steps, given) is not none
    }
  }
}

test "a bad borrow is picked out when she takes the wall off the half window" {
  // 4' 7" - 5 1/2" + 1' 2 3/4" needs no borrow, unless she begins with 1' 2 3/4" - 5 1/2".
  asked = questions(:center_from_inside, :eighths, 29)[28]
  found = explain(asked, Length(asked.answer - 2 * inch))
  expect found.incidents().map(incident => (incident.slip, incident.line.before))
    == [(Slip.borrowed_ten, Length(14 * inch + 12))]
}
