import ./puzzles { Kind }
import ./samples { questions }

// The steps are the overall length, four things that come off it, the halving and a wall to add.
fn two_room_center() -> List<Step> {
  asked = questions(Kind.centered_window, :sixteenths, 1)[0]
  expect asked.steps.map(step => step.operation)
    == [:start, :subtract, :subtract, :subtract, :subtract, :halve]
  wall = asked.steps[1]
  asked.steps + [Step { ..wall, operation: :add, total: Length(asked.answer + wall.term.length) }]
}

fn replayed(forgotten: [Size], order: Order) -> Diagnosis {
  Theory { forgotten, order }.replay(two_room_center(), false) else panic("it went below zero")
}

fn is_faithful(forgotten: [Size], order: Order) -> Bool {
  replayed(forgotten, order).is_faithful_to(two_room_center())
}

test "a working may be rearranged, and may lack the walls that are named" {
  expect is_faithful([], [[0], [1], [2], [3], [4], [5], [6]])
  expect is_faithful([], [[0], [4, 2], [3], [1], [5], [6]])
  expect is_faithful([1, 6], [[0], [2, 3, 4], [5]])
}

test "a working that has a mistake which isn't named is turned down" {
  expect not is_faithful([], [[0], [2, 3, 4], [5], [6]])  // a wall is missing
  expect not is_faithful([], [[0], [1], [1, 2, 3, 4], [5], [6]])  // a wall comes off twice
  expect not is_faithful([1], [[0], [1, 2, 3, 4], [5], [6]])  // a wall wasn't forgotten after all
  expect not is_faithful([5, 6], [[0], [1, 2, 3, 4]])  // the halving isn't a wall
  expect not is_faithful([], [[0], [1, 2, 3, 4], [6], [5]])  // the last wall is halved
  expect not is_faithful([], [[0], [5], [1, 2, 3, 4, 6]])  // the last wall comes off
}

test "a line with the wrong length or the wrong name is turned down" {
  var found = replayed([], [[0], [1], [2, 3, 4], [5], [6]])
  edit move = found.lines[1].move
  if each(false, true) { move.amount += 1 } else { move.part = :half }
  expect not found.is_faithful_to(two_room_center())
}
