// Explains a wrong answer, by doing the working again with mistakes until it comes out the same.
import ./length { Length }
import ./sheet { Step }
import ./slips { Move, Slip }

// A move, with the positions in the working of the steps that it stands for.
pub data Line { move: Move, steps: List<Size> }

// A line that went wrong, and the total that she had before it.
pub data Incident { slip: Slip, before: Length, line: Line }

// `forgotten` has the positions of the walls that were left out of the working.
pub data Diagnosis { forgotten: List<Size>, incidents: List<Incident>, total: Length }

pub fn Diagnosis.blames(self, step: Size) -> Bool {
  @forgotten.has(step) or @incidents.any(incident => incident.line.steps.has(step))
}

// A guess at what she did. If `only_at` is none, she made the slip wherever she could.
data Theory {
  forgotten: List<Size>,
  is_gathered: Bool = false,
  slip: Slip? = none,
  only_at: Size? = none,
}

// Some people add up all that comes off and subtract once, which moves the borrow.
fn Theory.lines(self, steps: [Step]) -> List<Line> {
  var lines = List<Line>()
  for at, step in steps {
    if @forgotten.has(at) { continue }
    is_gathered = @is_gathered and step.operation is :subtract
    if is_gathered and edit lines.last() is some(last) and last.move.operation is :subtract {
      last.move = Move {
        ..last.move,
        part: :run,
        amount: Length(last.move.amount + step.term.length),
      }

      last.steps.push(at)
    } else {
      move = Move { operation: step.operation, part: step.term.part, amount: step.term.length }
      lines.push(Line { move, steps: [at] })
    }
  }

  lines
}

// Returns none if the total would go below zero. A mistake can leave her an odd sixteenth to halve,
// which she has to round one way or the other.
fn Theory.replay(self, steps: [Step], rounds_up: Bool) -> Diagnosis? {
  var total: Length = 0, incidents = List<Incident>()
  for at, line in @lines(steps) {
    var next = line.move.applied_to(total)
    if @slip is some(slip)
        and (@only_at else at) == at
        and slip.result(total, line.move) is some(wrong) {
      incidents.push(Incident { slip, before: total, line })
      next = wrong
    }

    if rounds_up and line.move.operation is :halve { next += total % 2 }
    total = try Length.of(next)
  }

  Diagnosis { forgotten: @forgotten, incidents, total }
}

// Returns every choice of one or more of the working's walls, the smaller choices first.
fn wall_choices(steps: [Step]) -> List<List<Size>> {
  var choices: List<List<Size>> = [[]]
  for at, step in steps {
    if step.term.part.is_wall { choices.append(choices.map(choice => choice + [at])) }
  }

  choices[1..].sorted_by(choice => choice.size)
}

fn with_slip(forgotten: [Size], slip: Slip, lines: Size) -> List<Theory> {
  var theories = List<Theory>()
  for is_gathered in [false, true] {
    for at in 0..lines {
      theories.push(Theory { forgotten, is_gathered, slip, only_at: at })
    }
  }

  theories + [Theory { forgotten, slip }]
}

// These are likelier than forgetting several walls, and the other slips are less likely.
const commonest_slips = [Slip.borrowed_ten, :foot_kept]

// Returns the theories to try, the simplest first. Only forgotten walls and bad borrows are tried
// together, since with more pairs almost any number would have an explanation.
fn theories(steps: [Step]) -> List<Theory> {
  choices = wall_choices(steps)
  walls_only = choices.map(forgotten => Theory { forgotten })
  var all = walls_only.filter(theory => theory.forgotten.size == 1)
  for slip in commonest_slips { all.append(with_slip([], slip, steps.size)) }
  all.append(walls_only.filter(theory => theory.forgotten.size > 1))
  for slip in Slip.all {
    if not commonest_slips.has(slip) { all.append(with_slip([], slip, steps.size)) }
  }

  for forgotten in choices {
    for slip in Slip.all {
      if slip.is_foot_borrow { all.append(with_slip(forgotten, slip, steps.size)) }
    }
  }

  all
}

// Returns the simplest mistakes that turn this working into `given`, which is a wrong answer.
pub fn diagnose(steps: [Step], given: Length) -> Diagnosis? {
  claim if result is some(found) { found.total == given }

  for theory in theories(steps) {
    for rounds_up in [false, true] {
      if theory.replay(steps, rounds_up) is some(found) and found.total == given { return found }
    }
  }

  none
}
