// These compare the search with an apprentice who tries every order and grouping, one by one.
import ./by_hand { Habit, positions, subsets, wall_subsets, without, worked }
import ./diagnosis { diagnose }
import ./puzzles { Kind, Level }
import ./question { Question }
import ./samples { questions }
import ./theory { Diagnosis }

// These are the habits that are looked for in any order.
const habits = [Habit.ten_inches, :feet_as_they_were, :two_columns]

type Apprentice { habit: Habit, frequency: Frequency, totals: Set<Int> = Set() }

// Collects each total that she can end with after slipping. `left` has what's still to be added,
// and as negative numbers what's still to come off.
fn Apprentice.try_all(edit self, total: Int, left: [Int], has_slipped: Bool) {
  if left.is_empty() and has_slipped { @totals.add(total) }
  for chosen in subsets(positions(left)) {
    now = chosen.map(at => left[at])
    if now.size > 1 and now.any(term => term > 0) { continue }
    later = without(left, chosen)
    wrong = if now[0] < 0 { @habit.subtract(total, -now.sum()) } else { none }
    always_slips = @frequency is :every_time
    if wrong is none or not always_slips { @try_all(total + now.sum(), later, has_slipped) }
    if wrong is some(slipped) and (always_slips or not has_slipped) {
      @try_all(slipped, later, true)
    }
  }
}

// Returns every wrong answer that comes of this habit.
fn wrong_answers(
  asked: Question,
  habit: Habit,
  forgotten: [Size],
  frequency: Frequency,
) -> Set<Length> {
  var before_halving = List<Int>(), is_halved = false
  for step in without(asked.steps, forgotten) {
    if step.operation is :halve {
      is_halved = true
    } else {
      expect not is_halved
      before_halving.push(step.term.length * if step.operation is :subtract { -1 } else { 1 })
    }
  }

  var she = Apprentice { habit, frequency }, answers = Set<Length>()
  for at, first in before_halving {
    if first > 0 { she.try_all(first, without(before_halving, [at]), false) }
  }

  for total in she.totals {
    for rounded in if is_halved { [total / 2, (total + 1) / 2] } else { [total, total] } {
      if rounded != asked.answer { answers.add(Length(rounded)) }
    }
  }

  answers
}

fn has_bad_borrow(found: Diagnosis) -> Bool {
  found.incidents().any(incident => incident.slip.kind is :foot_borrow)
}

// These are the kinds that have something to subtract.
const subtractions = [Kind.inside_width, :past_partition, :center_from_inside, :centered_window]

test "a bad borrow is picked out in any order and grouping, made once or every time" {
  habit = each(habits)
  (level, frequency) = (each(Level.all), each(Frequency.all))
  var borrows = 0, coincidences = 0
  for asked in subtractions.flat_map(kind => questions(kind, level, 6)) {
    for given in wrong_answers(asked, habit, [], frequency) {
      found = diagnose(asked.steps, given) else panic("{given} wasn't explained, for {asked.steps}")
      if has_bad_borrow(found) {
        borrows += 1
        continue
      }

      // Something else is named only if one kind of mistake, in the order that's shown, gives the
      // very same number.
      coincidences += 1
      expect found.forgotten.is_empty() != found.incidents().is_empty()
      expect found.lines.flat_map(line => line.steps).is_sorted()
    }
  }

  expect borrows > 2 * coincidences
}

test "a bad borrow is picked out if she finds the center from the corner and then takes off one wall" {
  habit = each(habits)
  var borrows = 0, coincidences = 0
  for asked in questions(:centered_window, each(Level.halves, :eighths), 100) {
    wall = asked.building.outside_wall
    given = habit.subtract(asked.answer + wall, wall) else continue
    found = diagnose(asked.steps, Length(given)) else panic("{given} wasn't explained")
    if has_bad_borrow(found) { borrows += 1 } else { coincidences += 1 }
  }

  expect borrows > 2 * coincidences
}

test "any forgotten walls with one bad borrow are explained, in any order and grouping" {
  habit = each(habits)
  all = questions(each(subtractions), :sixteenths, 30)

  // Forgetting a wall that has an odd sixteenth can leave her one to halve.
  odd_walled = all.filter(asked => asked.building.outside_wall % 2 == 1)
  for asked in all[..4] + odd_walled[..3] {
    for forgotten in wall_subsets(asked.steps) {
      for given in wrong_answers(asked, habit, forgotten, :once) {
        expect diagnose(asked.steps, given) is not none
      }
    }
  }
}

test "any forgotten walls with a bad borrow every time are explained, in the order that's shown" {
  habit = each(habits)
  for asked in questions(each(subtractions), :sixteenths, 10) {
    for forgotten in wall_subsets(asked.steps) {
      kept = without(asked.steps, forgotten)
      given = worked(kept, habit: habit, slipped: positions(kept))
      expect diagnose(asked.steps, given) is not none
    }
  }
}
