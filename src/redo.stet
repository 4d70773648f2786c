// Does her lines again with right arithmetic, to see where they would have led.
import ./length { Length }
import ./sums { Entry, max_lines }

// Redone results are in this many parts of a sixteenth, so even twelve halvings are exact.
pub const fineness = 1 << max_lines

// A length that equals an earlier line's result stands for the latest such line, put right.
fn put_right(length: Length, earlier: [Entry], redone: [i128]) -> i128 {
  at = earlier.find_last_where(line => line.result == length) else return i128(length) * fineness
  redone[at]
}

// Says that a line is right, with nothing rounded.
pub spec fn is_exact(line: Entry) -> Bool {
  (before, move) = (line.sum.before, line.sum.move)
  match move.operation {
    :start | :add => line.result == before + move.amount
    :subtract => line.result == before - move.amount
    :halve => 2 * line.result == before
  }
}

// Returns what each line comes to. That may be below zero, or between two sixteenths.
pub fn results(lines: [Entry]) -> List<i128> {
  require lines.size <= max_lines
  claim result.size == lines.size

  // If there's nothing to put right, her own results stand.
  claim if (every line in lines { is_exact(line) }) {
    every at in 0..lines.size { result[at] == lines[at].result * fineness }
  }

  var redone = List<i128>()
  for at, line in lines {
    before = put_right(line.sum.before, lines[..at], redone)
    amount = put_right(line.sum.move.amount, lines[..at], redone)
    redone.push(match line.sum.move.operation {
      :start | :add => before + amount
      :subtract => before - amount
      :halve => before / 2
    })
  }

  redone
}
