// What she may have done in place of the working that's shown, and what that comes to.
import ./length { Length }
import ./sheet { Step }
import ./slips { Move, Slip, error_of, is_done_right }

// A line that the drill guesses she worked: a move, the positions of the steps that it stands for,
// and her totals. A line that she really wrote is a sums.Entry.
pub data GuessedLine { move: Move, steps: List<Size>, slip: Slip?, before: Length, after: Length }

// A guessed line that went wrong.
pub data Incident { slip: Slip, line: GuessedLine }

// What she seems to have done. `forgotten` has the positions of the walls that she left out.
pub data Diagnosis { forgotten: List<Size>, lines: List<GuessedLine>, total: Length }

pub fn Diagnosis.incidents(self) -> List<Incident> {
  claim every incident in result {
    incident.line.slip == incident.slip and @lines.has(incident.line)
  }

  claim result.size == @lines.count(line => line.slip is not none)

  @lines.filter_map(line => Incident { slip: try line.slip, line })
}

pub fn Diagnosis.blames(self, step: Size) -> Bool {
  @forgotten.has(step) or @lines.any(line => line.slip is not none and line.steps.has(step))
}

// The steps that go into each guessed line, by their positions.
pub type Order = List<List<Size>>

// A guess at what she did. In each line of `slipped`, she made whichever of `slips` it gave her the
// chance of.
pub data Theory {
  forgotten: List<Size>,
  order: Order,
  slips: List<Slip> = [],
  slipped: List<Size> = [],
}

// Says that a line is out by just what its slip does, and that it's right if it has none.
pub spec fn is_as_named(line: GuessedLine) -> Bool {
  slip = line.slip else return is_done_right(line.before, line.move, line.after)
  error_of(slip, line.before, line.move) is some(error)
    and is_done_right(line.before, line.move, line.after - error)
}

// Says that starting from nothing, and making the named slips and no others, ends in `total`.
pub spec fn comes_to(lines: [GuessedLine], total: Int) -> Bool {
  (every line in lines { is_as_named(line) })
    and (every at in 0..lines.size { lines[at].before == total_after(lines, at) })
    and total == total_after(lines, lines.size)
}

spec fn total_after(lines: [GuessedLine], count: Int) -> Int {
  if 0 < count <= lines.size { lines[count - 1].after } else { 0 }
}

// Returns the one move that does the work of these steps, which have the same operation.
pub fn combined(steps: [Step], group: [Size]) -> Move {
  Step { operation, term, .. } = steps[group[0]]
  part = if group.size == 1 { term.part } else { :run }
  Move { operation, part, amount: Length(group.sum(at => steps[at].term.length)) }
}

// A mistake can leave her an odd sixteenth to halve, which she has to round one way or the other.
fn work_line(
  group: [Size],
  move: Move,
  slips: [Slip],
  before: Length,
  rounds_up: Bool,
) -> GuessedLine? {
  claim if result is some(line) { line.before == before and is_as_named(line) }

  for slip in slips {
    wrong = slip.result(before, move) else continue
    return GuessedLine { move, steps: group, slip, before, after: try Length.of(wrong) }
  }

  rounding = if rounds_up and move.operation is :halve { before % 2 } else { 0 }
  GuessedLine {
    move,
    steps: group,
    slip: none,
    before,
    after: try Length.of(move.applied_to(before) + rounding),
  }
}

// Returns none if the total would go below zero.
pub fn Theory.replay(self, steps: [Step], rounds_up: Bool) -> Diagnosis? {
  claim if result is some(found) { comes_to(found.lines, found.total) }

  var total: Length = 0, lines = List<GuessedLine>(), halving: Size = 0
  for at, group in @order {
    var move = combined(steps, group)
    if move.operation is :halve { halving = group[0] }

    // Steps that she puts off until after the halving count for half.
    if group[0] < halving { move.amount /= 2 }

    slips = if @slipped.has(at) { @slips[..] } else { [] }
    line = try work_line(group, move, slips, total, rounds_up)
    total = line.after
    lines.push(line)
  }

  Diagnosis { forgotten: @forgotten, lines, total }
}

// Says whether these lines would give the right answer but for their slips and the forgotten walls:
// they have every other step just once, with its own operation and length.
pub fn Diagnosis.is_faithful_to(self, steps: [Step]) -> Bool {
  used = @forgotten + @lines.flat_map(line => line.steps)
  if used.sorted() != List.filled_by(steps.size, at => Size(at)) { return false }
  if not @forgotten.all(at => steps[at].term.part.is_wall) { return false }

  halving = steps.find_where(step => step.operation is :halve) else steps.size
  var is_halved = false
  for line in @lines {
    var doubled = 0
    for at in line.steps {
      Step { operation, term, .. } = steps[at]
      if operation != line.move.operation or at > halving and not is_halved { return false }
      if line.move.part != term.part and line.move.part is not :run { return false }
      doubled += if is_halved and at < halving { term.length } else { 2 * term.length }
    }

    if line.steps.is_empty() or doubled != 2 * line.move.amount { return false }
    if line.move.operation is :halve { is_halved = true }
  }

  true
}

// Says that the mistakes that are named, and no others, turn this working into `given`.
pub spec fn explains(found: Diagnosis, steps: [Step], given: Length) -> Bool {
  found.total == given and comes_to(found.lines, given) and found.is_faithful_to(steps)
}
