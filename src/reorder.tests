// These compare the search with an apprentice who tries every order and grouping, one by one.
import ./diagnosis { diagnose }
import ./puzzles { Kind, Level }
import ./question { Question }
import ./samples { questions }
import ./theory { Diagnosis }

// Subtracts in two columns, feet and inches. Returns none if there's no chance of this slip.
fn on_paper(slip: Slip, from: Int, taken: Int) -> Int? {
  (feet, top, bottom) = (from / 192 - taken / 192, from % 192, taken % 192)
  if top >= bottom { return none }
  if slip is :never_borrowed { return feet * 192 + bottom - top }
  if slip is :foot_kept { return feet * 192 + (top + 192 - bottom) }
  if top + 160 >= bottom { (feet - 1) * 192 + (top + 160 - bottom) } else { none }
}

type Apprentice { slip: Slip, frequency: Frequency, totals: Set<Int> = Set() }

// Collects each total that she can end with after slipping. `left` has what's still to be added,
// and as negative numbers what's still to come off.
fn Apprentice.try_all(edit self, total: Int, left: [Int], has_slipped: Bool) {
  if left.is_empty() and has_slipped { @totals.add(total) }
  for chosen in 1..1 << left.size {
    var now = List<Int>(), later = List<Int>()
    for at, term in left {
      if (chosen >> at) % 2 == 1 { now.push(term) } else { later.push(term) }
    }

    if now.size > 1 and now.any(term => term > 0) { continue }
    wrong = if now[0] < 0 { on_paper(@slip, total, -now.sum()) } else { none }
    is_habit = @frequency is :every_time
    if wrong is none or not is_habit { @try_all(total + now.sum(), later, has_slipped) }
    if wrong is some(slipped) and (is_habit or not has_slipped) { @try_all(slipped, later, true) }
  }
}

// Returns every wrong answer that comes of this slip.
fn wrong_answers(
  asked: Question,
  slip: Slip,
  forgotten: [Size],
  frequency: Frequency,
) -> Set<Length> {
  var before_halving = List<Int>(), is_halved = false
  for at, step in asked.steps {
    if forgotten.has(at) { continue }
    if step.operation is :halve {
      is_halved = true
    } else {
      expect not is_halved
      before_halving.push(step.term.length * if step.operation is :subtract { -1 } else { 1 })
    }
  }

  var she = Apprentice { slip, frequency }, answers = Set<Length>()
  for at, first in before_halving {
    if first > 0 {
      she.try_all(first, before_halving[..at] + before_halving[at + 1..], false)
    }
  }

  for total in she.totals {
    for rounded in if is_halved { [total / 2, (total + 1) / 2] } else { [total, total] } {
      if rounded != asked.answer { answers.add(Length(rounded)) }
    }
  }

  answers
}

fn has_bad_borrow(found: Diagnosis) -> Bool {
  found.incidents().any(incident => incident.slip.kind is :foot_borrow)
}

// These are the kinds that have something to subtract.
const subtractions = [Kind.inside_width, :past_partition, :center_from_inside, :centered_window]

test "a bad borrow is picked out in any order and grouping, made once or every time" {
  slip = each(Slip.borrowed_ten, :foot_kept, :never_borrowed)
  (level, frequency) = (each(Level.all), each(Frequency.all))
  var borrows = 0, coincidences = 0
  for asked in subtractions.flat_map(kind => questions(kind, level, 6)) {
    for given in wrong_answers(asked, slip, [], frequency) {
      found = diagnose(asked.steps, given) else panic("{given} wasn't explained, for {asked.steps}")
      if has_bad_borrow(found) {
        borrows += 1
        continue
      }

      // Something else is named only if one kind of mistake, in the order that's shown, gives the
      // very same number.
      coincidences += 1
      expect found.forgotten.is_empty() != found.incidents().is_empty()
      expect found.lines.flat_map(line => line.steps).is_sorted()
    }
  }

  expect borrows > 2 * coincidences
}

test "a bad borrow is picked out if she finds the center from the corner and then takes off one wall" {
  slip = each(Slip.borrowed_ten, :foot_kept, :never_borrowed)
  var borrows = 0, coincidences = 0
  for asked in questions(:centered_window, each(Level.halves, :eighths), 100) {
    wall = asked.building.outside_wall
    given = on_paper(slip, asked.answer + wall, wall) else continue
    found = diagnose(asked.steps, Length(given)) else panic("{given} wasn't explained")
    if has_bad_borrow(found) { borrows += 1 } else { coincidences += 1 }
  }

  expect borrows > 2 * coincidences
}

test "any forgotten walls with one bad borrow are explained, in any order and grouping" {
  slip = each(Slip.borrowed_ten, :foot_kept, :never_borrowed)
  all = questions(each(subtractions), :sixteenths, 30)

  // Forgetting a wall that has an odd sixteenth can leave her one to halve.
  odd_walled = all.filter(asked => asked.building.outside_wall % 2 == 1)
  for asked in all[..4] + odd_walled[..3] {
    for chosen in 1..1 << asked.steps.size {
      forgotten =
        List.filled_by(asked.steps.size, at => Size(at)).filter(at => (chosen >> at) % 2 == 1)
      if not forgotten.all(at => asked.steps[at].term.part.is_wall) { continue }
      for given in wrong_answers(asked, slip, forgotten, :once) {
        expect diagnose(asked.steps, given) is not none
      }
    }
  }
}

test "any forgotten walls with a bad borrow every time are explained, in the order that's shown" {
  slip = each(Slip.borrowed_ten, :foot_kept, :never_borrowed)
  for asked in questions(each(subtractions), :sixteenths, 10) {
    for chosen in 1..1 << asked.steps.size {
      var total = 0, only_walls = true
      for at, Step { operation, term, .. } in asked.steps {
        if (chosen >> at) % 2 == 1 {
          only_walls = only_walls and term.part.is_wall
          continue
        }

        total = match operation {
          :start | :add => total + term.length
          :subtract => on_paper(slip, total, term.length) else (total - term.length)
          :halve => total / 2
        }
      }

      if only_walls { expect diagnose(asked.steps, Length(total)) is not none }
    }
  }
}
