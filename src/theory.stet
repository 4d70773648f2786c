// What she may have done in place of the working that's shown, and what that comes to.
import ./length { Length }
import ./sheet { Step }
import ./slips { Move, Slip }

// A line of her own working: a move, the positions of the steps that it stands for, and her totals.
pub data Line { move: Move, steps: List<Size>, slip: Slip?, before: Length, after: Length }

// A line that went wrong.
pub data Incident { slip: Slip, line: Line }

// What she seems to have done. `forgotten` has the positions of the walls that she left out.
pub data Diagnosis { forgotten: List<Size>, lines: List<Line>, total: Length }

pub fn Diagnosis.incidents(self) -> List<Incident> {
  @lines.filter_map(line => Incident { slip: try line.slip, line })
}

pub fn Diagnosis.blames(self, step: Size) -> Bool {
  @forgotten.has(step) or @lines.any(line => line.slip is not none and line.steps.has(step))
}

// The steps that go into each line of her working, by their positions.
pub type Order = List<List<Size>>

// A guess at what she did. She made the slip in each line of `slipped` that gave her the chance.
pub data Theory {
  forgotten: List<Size>,
  order: Order,
  slip: Slip? = none,
  slipped: List<Size> = [],
}

// Returns the one move that does the work of these steps, which have the same operation.
pub fn combined(steps: [Step], group: [Size]) -> Move {
  Step { operation, term, .. } = steps[group[0]]
  part = if group.size == 1 { term.part } else { :run }
  Move { operation, part, amount: Length(group.sum(at => steps[at].term.length)) }
}

// Returns none if the total would go below zero. A mistake can leave her an odd sixteenth to halve,
// which she has to round one way or the other.
pub fn Theory.replay(self, steps: [Step], rounds_up: Bool) -> Diagnosis? {
  var total: Length = 0, lines = List<Line>(), halving: Size = 0
  for at, group in @order {
    var move = combined(steps, group)
    if move.operation is :halve { halving = group[0] }

    // Steps that she puts off until after the halving count for half.
    if group[0] < halving { move.amount /= 2 }

    var next = move.applied_to(total), slip: Slip? = none
    if @slip is some(tried) and @slipped.has(at) and tried.result(total, move) is some(wrong) {
      (next, slip) = (wrong, tried)
    }

    if rounds_up and move.operation is :halve { next += total % 2 }
    after = try Length.of(next)
    lines.push(Line { move, steps: group, slip, before: total, after })
    total = after
  }

  Diagnosis { forgotten: @forgotten, lines, total }
}
