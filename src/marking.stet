// Judges a line of her working by the lengths that are written in it, and by nothing else.
import ./length { Length }
import ./slips { Move, Slip, error_of, is_done_right }
import ./sums { Entry }
import ./theory { Diagnosis }

// `right` is the right result. If that's a half that falls between two sixteenths, it's the one
// that's nearer to hers.
pub data Judgment { right: Length, is_between: Bool, is_wrong: Bool, slip: Slip? }

// Says that her result is out by just what this slip does.
spec fn comes_of(line: Entry, slip: Slip) -> Bool {
  error_of(slip, line.sum.before, line.sum.move) is some(error)
    and is_done_right(line.sum.before, line.sum.move, line.result - error)
}

// Says that this line has that very sum, either way around if it's an addition, and is right.
spec fn shows_done_right(line: Entry, before: Int, move: Move) -> Bool {
  (hers, amount) = (line.sum.before, line.sum.move.amount)
  is_same = match move.operation {
    :start | :add =>
      (hers, amount) == (before, move.amount) or (amount, hers) == (before, move.amount)
    :subtract => hers == before and amount == move.amount
    :halve => hers == before
  }

  is_same and line.sum.move.operation == move.operation and is_done_right(before, move, line.result)
}

// Says that no slip is guessed at in a sum that one of her lines shows done right. A wall or a half
// window too many is no slip in that sum, but comes of doing it again.
pub spec fn agrees_with(found: Diagnosis, lines: [Entry]) -> Bool {
  every guess in found.lines {
    guess.slip is none | some(:extra_wall | :whole_window)
      or every line in lines { not shows_done_right(line, guess.before, guess.move) }
  }
}

// Returns the results that are right, which are two if a half falls between sixteenths.
fn right_results(before: Length, move: Move) -> (Int, Int) {
  low = move.applied_to(before)
  (low, if move.operation is :halve { low + before % 2 } else { low })
}

pub fn judge(line: Entry) -> Judgment {
  claim result.is_wrong == not is_done_right(line.sum.before, line.sum.move, line.result)
  claim is_done_right(line.sum.before, line.sum.move, result.right)
  claim result.is_wrong == (result.right != line.result)
  claim result.is_between == (line.sum.move.operation is :halve and line.sum.before % 2 == 1)

  // A slip is named exactly when one gives her result, and never in a line that's right.
  claim if result.slip is some(slip) { result.is_wrong and comes_of(line, slip) }
  claim if result.slip is none {
    every slip: Slip { not comes_of(line, slip) }
  }

  (before, move) = (line.sum.before, line.sum.move)
  (low, high) = right_results(before, move)
  right = Length(if line.result <= low { low } else { high })
  slip = Slip.all.first_where(slip => {
    slip.result(before, move) is some(got) and got <= line.result <= got + (high - low)
  })

  Judgment { right, is_between: low != high, is_wrong: right != line.result, slip }
}

// Says whether she can't have made this slip in this sum, since she has shown it done right.
pub fn rules_out(lines: [Entry], slip: Slip, before: Length, move: Move) -> Bool {
  claim result
    == (slip is not :extra_wall | :whole_window
      and any line in lines { shows_done_right(line, before, move) })

  if slip.kind is :repeated_sum { return false }
  lines.any(line => line.sum.is_same_as(before, move) and not judge(line).is_wrong)
}

// Returns the numbers of her wrong lines, which count from 1.
pub fn wrong_numbers(lines: [Entry]) -> List<Int> {
  claim every at, line in lines {
    result.has(at + 1) == not is_done_right(line.sum.before, line.sum.move, line.result)
  }

  var numbers = List<Int>()
  for at, line in lines {
    if judge(line).is_wrong { numbers.push(at + 1) }
  }

  numbers
}
