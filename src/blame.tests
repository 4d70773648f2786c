import ./by_hand { without, worked }
import ./length { foot, inch, written }
import ./puzzles { Kind, Level }
import ./reading { read }
import ./samples { galley, questions, working }
import ./sheet { Step }
import ./slips { Slip }

fn slips_in(blame: Blame) -> List<Slip> {
  (blame.mistakes()?.incidents() else []).map(incident => incident.slip)
}

test "of several lines that have her answer as their result, it's the latest that's redone" {
  lines: List<Str> = ["17' - 13 1/4 = 15' 10 3/4", "- 8' = 7' 10 3/4", "- 4 7/8 = 7' 10 3/4"]
  given = read("7' 10 3/4")
  expect assign(galley(), working(lines), given) == :marked_lines
  expect assign(galley(), working(lines + ["1 + 1 = 2"]), given) == :marked_lines
  expect assign(galley(), working(lines[..2]), given).mistakes()?.forgotten.size == 1
}

test "a borrow is guessed at only if she has a length that came from her head" {
  // These lines use only what's shown, and happen to end a foot too long.
  lines: List<Str> = [
    "17' - 8' = 9'",
    "- 6 5/8 = 8' 5 3/8",
    "- 6 5/8 = 7' 10 3/4",
    "- 4 7/8 = 7' 5 7/8",
  ] + ["+ 17' = 24' 5 7/8", "- 8' = 16' 5 7/8", "- 8' = 8' 5 7/8"]
  given = read("8' 5 7/8")
  expect assign(galley(), working(lines), given) == :redone(none)
  for extra in ["1 + 8' = 8' 1", "8' + 1 = 8' 1", "half of 8' 5 7/8 = 3"] {
    expect slips_in(assign(galley(), working([extra] + lines), given)) == [:foot_kept]
  }

  expect assign(galley(), working(["half of 8' = 4'"] + lines), given) == :redone(none)
}

fn names_arithmetic(blame: Blame) -> Bool {
  slips_in(blame).any(slip => slip.kind is :foot_borrow | :inch_borrow | :carry | :halving)
}

test "without slips in arithmetic, any other mistake is still found, and none of those is" {
  for asked in questions(each(Kind.all), :eighths, 2) {
    for given in asked.answer - foot..asked.answer + 2 * foot {
      found = Blame.bare(diagnose_without_arithmetic(asked.steps, Length(given)))
      usual = Blame.bare(diagnose(asked.steps, Length(given)))
      expect not names_arithmetic(found)
      if not names_arithmetic(usual) { expect found == usual }
    }
  }
}

test "lines that would end below zero, or beyond any length, lead nowhere" {
  half = "{Size.largest() / 2}/16"
  lines = each(["1 + 1 = 9", "- 5 = 4"], ["{half} + {half} = 2", "2 + 2 = 4"])
  expect assign(galley(), working(lines), 4 * inch) == :redone(none)
}

test "lines that end half a sixteenth from the answer don't give it" {
  lines = working(["half of 14' 11 13/16 = {each("7' 5 15/16", "7'")}"])
  expect assign(galley(), lines, lines[0].result) == :redone(none)
}

// Writes out these steps a line at a time, with each result out by the next of `errors`.
fn copied(asked: Question, steps: [Step], errors: [Int]) -> List<Entry> {
  var lines = List<Entry>(), total: Int = steps[0].total
  for at, Step { operation, term, .. } in steps[1..] {
    (before, amount) = (written(Length(total)), written(term.length))
    (sum, right) = match operation {
      :start | :add => ("{before} + {amount}", total + term.length)
      :subtract => ("{before} - {amount}", total - term.length)
      :halve => ("half of {before}", total / 2)
    }

    total = right + errors[at % errors.size]
    lines.push(sums.read("{sum} = {written(Length(total))}", lines, asked))
  }

  lines
}

test "if she follows the working, no wall is blamed however she slips" {
  for asked in questions(each(Kind.all), each(Level.all), 10) {
    wall = Int(asked.building.outside_wall)
    for errors in [[1, 0], [-2 * inch, foot], [wall, 0], [2 * wall, 0]] {
      lines = copied(asked, asked.steps, errors)
      given = lines[lines.size - 1].result
      if given != asked.answer { expect assign(asked, lines, given) == :marked_lines }
    }
  }
}

test "if she leaves a wall out, just that wall is blamed however she slips" {
  for asked in questions(each(Kind.all), each(Level.all), 10) {
    for at, step in asked.steps {
      if not step.term.part.is_wall or asked.steps.size < 3 { continue }
      for errors in [[0], [-2 * inch, foot], [5, 0]] {
        lines = copied(asked, without(asked.steps, [at]), errors)
        given = lines[lines.size - 1].result
        if given == asked.answer { continue }
        :redone(some(found)) = assign(asked, lines, given) else panic("{lines} is unexplained")
        expect found.forgotten.map(wall => asked.steps[wall].term.part) == [step.term.part]
        expect found.incidents().is_empty()
      }
    }
  }
}

test "a slip that she makes in her head is explained, and never by a sum that she wrote out right" {
  for asked in questions(each(Kind.all), each(Level.all), 10) {
    right = copied(asked, asked.steps, [0])
    for at, line in right {
      lines = right.filter(other => other != line)
      for total in Slip.all.filter_map(slip => slip.result(line.sum.before, line.sum.move)) {
        given = worked(asked.steps[at + 2..], from: total)
        if given == asked.answer or lines.any(other => other.result == given) { continue }
        found = assign(asked, lines, given).mistakes() else panic("{given} is unexplained")
        for incident in found.incidents().filter(guess => guess.slip.kind.is_in_arithmetic) {
          (before, move) = (incident.line.before, incident.line.move)
          expect not lines.any(other => {
            other.sum.before == before and other.result == move.applied_to(before)
          })
        }
      }
    }
  }
}

test "if she slips in her lines and finishes in her head, nothing else is guessed at" {
  for asked in questions(
    each(Kind.all.filter(kind => kind is not :centered_window)),
    :eighths,
    10,
  ) {
    wall = Int(asked.building.outside_wall)
    for errors in [[-2 * inch, 0], [foot, 1], [wall, 0], [2 * wall, 0]] {
      for last in 1..asked.steps.size {
        lines = copied(asked, asked.steps[..=last], errors)
        given = worked(asked.steps[last + 1..], from: lines[last - 1].result)
        blame = assign(asked, lines, given)
        expect blame is not :bare(_) | :redone(_)
      }
    }
  }
}
