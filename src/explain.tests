import ./building { outside }
import ./reading { read }
import ./sheet { Dimension, Operation }

fn line(operation: Operation, name: Str, amount: Str, total: Str) -> Step {
  term = Dimension { part: :run, name, span: outside, length: read(amount) }
  Step { operation, term, span: outside, total: read(total) }
}

test "each step says where a foot is borrowed or carried" {
  steps = [
    line(:start, "overall", "12 3", "12 3"),
    line(:subtract, "west wall", "6 1/2", "11 8 1/2"),
    line(:subtract, "east wall", "6 1/2", "11 2"),
    line(:halve, "halved", "5 7", "5 7"),
    line(:add, "west wall", "6 1/2", "6 1 1/2"),
  ]
  expect step(steps, 0) == `Start with 12' 3" (overall).`
  expect step(steps, 1).lines() == [
    `Take 6 1/2" (west wall) from 12' 3", which leaves 11' 8 1/2".`,
    `Borrow a foot first: 12' 3" is 11' 15".`,
  ]
  expect step(steps, 2) == `Take 6 1/2" (east wall) from 11' 8 1/2", which leaves 11' 2".`
  expect step(steps, 3).ends_with(`Make the feet even first: 11' 2" is 10' 14".`)
  expect step(steps, 4).ends_with(`Carry a foot: 13 1/2" is 1' 1 1/2".`)
}
