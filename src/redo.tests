import ./samples { working }

fn inches_redone(pieces: [Str]) -> List<F64> {
  results(working(pieces)).map(parts => F64(Int(parts)) / F64(16 * fineness))
}

test "a length that equals an earlier result stands for that line, put right" {
  expect inches_redone(["6 + 6 = 13", "100 - 13 = 87", "13 + 87 = 0", "half of 87 = 1"])
    == [12.0, 88.0, 100.0, 44.0]
}

test "it stands for the latest such line, and never for its own or a later one" {
  expect inches_redone(["9 + 1 = 9", "2 + 2 = 9", "9 + 9 = 5"]) == [10.0, 4.0, 8.0]
}

test "her lines are redone exactly, through a half sixteenth or a total below zero" {
  expect inches_redone(["half of 3/16 = 1/8", "+ 1/8 = 1/4"]) == [0.09375, 0.1875]
  expect inches_redone(["1 + 1 = 9", "- 5 = 4", "half = 2", "+ 10 = 12"]) == [2.0, -3.0, -1.5, 8.5]
  expect results(working(["half of 1/16 = 0"] + List.filled(11, "half = 0"))).last() == 1
}

test "the largest lengths can be doubled in every line" {
  half = "{Size.largest() / 2}/16"
  lines = working(List.filled(12, "{half} + {half} = {half}"))
  expect results(lines).last() == i128(Size.largest() / 2) * 4096 * fineness
}

// Works backward from one line, by README.md's rule. Such small numbers are exact as floats.
fn slowly_redone(lines: [Entry], at: Int) -> F64 {
  var lengths = [F64(lines[at].sum.before), F64(lines[at].sum.move.amount)]
  for side, length in [lines[at].sum.before, lines[at].sum.move.amount] {
    for earlier in reverse 0..at {
      if lines[earlier].result != length { continue }
      lengths[side] = slowly_redone(lines, earlier)
      break
    }
  }

  match lines[at].sum.move.operation {
    :start | :add => lengths[0] + lengths[1]
    :subtract => lengths[0] - lengths[1]
    :halve => lengths[0] / 2.0
  }
}

test "any lines are redone as a slow model does them" (picks: List<(u8, u8, u8, u8)>) {
  pieces = picks.first_items(max_lines).map(((kind, a, b, hers)) => {
    (larger, smaller) = ("{max(a % 6, b % 6)}/16", "{min(a % 6, b % 6)}/16")
    sums = ["{larger} - {smaller}", "{smaller} + {larger}", "half of {larger}"]
    "{sums[kind % 3]} = {hers % 6}/16"
  })

  lines = working(pieces.map(piece => piece[..]))
  for at, parts in results(lines) {
    expect F64(Int(parts)) == slowly_redone(lines, at) * F64(fineness)
  }
}
