// Explains a wrong answer, by doing the working again with mistakes until it comes out the same.
import ./length { Length }
import ./marking { agrees_with }
import ./reorder { Frequency }
import ./sheet { Step }
import ./slips { Slip, habit_of }
import ./sums { Entry }
import ./theory { Diagnosis, Order, Theory, explains }

fn as_shown(steps: [Step], forgotten: [Size]) -> Order {
  var order = Order()
  for at in 0..steps.size {
    if not forgotten.has(at) { order.push([at]) }
  }

  order
}

// Some people add up all that comes off and subtract once, which moves the borrow.
fn gathered(steps: [Step], forgotten: [Size]) -> Order {
  var order = Order()
  for at, step in steps {
    if forgotten.has(at) { continue }
    if step.operation is :subtract
        and edit order.last() is some(last)
        and steps[last[0]].operation is :subtract {
      last.push(at)
    } else {
      order.push([at])
    }
  }

  order
}

// Returns every choice of one or more of the steps that qualify, the smaller choices first.
fn choices_of(steps: [Step], qualifies: fn(Step) -> Bool) -> List<List<Size>> {
  var choices: List<List<Size>> = [[]]
  for at, step in steps {
    if qualifies(step) { choices.append(choices.map(choice => choice + [at])) }
  }

  choices[1..].sorted_by(choice => choice.size)
}

// A search that blames no wall has just one choice of walls to try, which is none of them.
const no_wall_forgotten: List<List<Size>> = [[]]

fn wall_choices(steps: [Step]) -> List<List<Size>> {
  choices_of(steps, step => step.term.part.is_wall)
}

// Returns theories that she made this slip in any one line, and then that she made it throughout.
fn with_slip(steps: [Step], forgotten: [Size], slip: Slip) -> List<Theory> {
  var theories = List<Theory>()
  shown = as_shown(steps, forgotten)
  for order in [shown, gathered(steps, forgotten)] {
    for at in 0..order.size {
      theories.push(Theory { forgotten, order, slips: [slip], slipped: [at] })
    }
  }

  every_line = List.filled_by(shown.size, at => Size(at))
  theories + [Theory { forgotten, order: shown, slips: habit_of(slip), slipped: every_line }]
}

// These are likelier than forgetting several walls, and the other slips are less likely.
const commonest_slips = [Slip.borrowed_ten, :foot_kept]

const foot_borrows = Slip.all.filter(slip => slip.kind is :foot_borrow)

// Returns the theories that have one kind of mistake, the simplest first.
fn lone_mistakes(steps: [Step]) -> List<Theory> {
  walls_only =
    wall_choices(steps).map(forgotten => Theory { forgotten, order: as_shown(steps, forgotten) })
  var all = walls_only.filter(theory => theory.forgotten.size == 1)
  for slip in commonest_slips { all.append(with_slip(steps, [], slip)) }
  all.append(walls_only.filter(theory => theory.forgotten.size > 1))
  for slip in Slip.all {
    if not commonest_slips.has(slip) { all.append(with_slip(steps, [], slip)) }
  }

  all
}

// She can also find a room's center from the corner, by leaving the outside walls in when she
// halves, and then take off one wall.
fn halved_first(steps: [Step]) -> List<Theory> {
  if not steps.any(step => step.operation is :halve) { return [] }
  walls =
    List.filled_by(steps.size, at => Size(at)).filter(at => steps[at].term.part is :outside_wall)
  order = as_shown(steps, walls) + [walls]
  foot_borrows.map(slip => Theory {
    forgotten: [],
    order,
    slips: [slip],
    slipped: [order.size - 1],
  })
}

// Only forgotten walls and bad borrows are tried together, since with more pairs almost any number
// would have an explanation.
fn walls_and_borrows(steps: [Step], borrows: [Slip]) -> List<Theory> {
  var all = List<Theory>()
  for forgotten in wall_choices(steps) {
    for slip in borrows { all.append(with_slip(steps, forgotten, slip)) }
  }

  all
}

// Returns theories that she fell into one of these habits in some lines, and got the others right.
fn occasional_borrows(steps: [Step], borrows: [Slip]) -> List<Theory> {
  var all = List<Theory>()
  for slipped in choices_of(steps, step => step.operation is :subtract) {
    for slip in borrows {
      all.push(Theory { forgotten: [], order: as_shown(steps, []), slips: habit_of(slip), slipped })
    }
  }

  all
}

// What has to be explained: a working, her answer to it, and the lines that she wrote.
type Evidence { steps: [Step], given: Length, hers: [Entry] }

fn Evidence.first_that_fits(self, theories: [Theory]) -> Diagnosis? {
  claim if result is some(found) {
    explains(found, @steps, @given) and agrees_with(found, @hers)
  }

  for theory in theories {
    for rounds_up in [false, true] {
      found = theory.replay(@steps, rounds_up) else continue
      if found.total != @given or @rules_out(found) { continue }
      if not found.is_faithful_to(@steps) { panic("a theory only rearranges the working") }
      return found
    }
  }

  none
}

fn Evidence.rules_out(self, found: Diagnosis) -> Bool {
  found.lines.any(line => {
    line.slip is some(slip) and marking.rules_out(@hers, slip, line.before, line.move)
  })
}

fn Evidence.borrow_in_any_order(self, walls: [List<Size>], frequency: Frequency) -> Diagnosis? {
  @first_that_fits([try reorder.find(@steps, @given, @hers, walls, frequency)])
}

// Returns the simplest mistakes that turn this working into `given`, which is a wrong answer. Many
// answers fit several guesses, and she's told the first, so their order decides what she hears.
pub fn diagnose(steps: [Step], given: Length, hers: [Entry] = []) -> Diagnosis? {
  claim if result is some(found) { explains(found, steps, given) and agrees_with(found, hers) }

  evidence = Evidence { steps, given, hers }

  // One kind of mistake, in the working that she's shown, assumes the least.
  evidence.first_that_fits(lone_mistakes(steps))
    // One bad borrow is still one mistake, though it assumes another order.
    else evidence.borrow_in_any_order(no_wall_forgotten, :once)
    // So is one on the way from the corner, which that search misses as it never moves the halving.
    else evidence.first_that_fits(halved_first(steps))
    // Swapping each column often gives the same number as walls with a bad borrow. It comes before
    // them, so that she isn't blamed for walls that she remembered.
    else evidence.first_that_fits(occasional_borrows(steps, [:fractions_swapped]))
    // Next are two kinds of mistake together. As above, the order that's shown comes first.
    else evidence.first_that_fits(walls_and_borrows(steps, foot_borrows))
    // Then any other order, with just one bad borrow, or too many numbers would be explained.
    else evidence.borrow_in_any_order(wall_choices(steps), :once)
    // This assumes both another order and several slips, so it waits for the guesses with one.
    else evidence.borrow_in_any_order(no_wall_forgotten, :every_time)
    // Borrowing badly in some lines and properly in others is neither a lone slip nor a habit.
    else evidence.first_that_fits(occasional_borrows(steps, foot_borrows))
    // A small error on top of walls fits many numbers, so it only explains those that are left.
    else evidence.first_that_fits(walls_and_borrows(steps, [:fractions_swapped]))
}

// The same, for an answer that had no borrowing, carrying or halving in it to go wrong.
pub fn diagnose_without_arithmetic(steps: [Step], given: Length, hers: [Entry] = []) -> Diagnosis? {
  claim if result is some(found) { explains(found, steps, given) and agrees_with(found, hers) }

  theories =
    lone_mistakes(steps).filter(theory => not theory.slips.any(slip => slip.kind.is_in_arithmetic))
  Evidence { steps, given, hers }.first_that_fits(theories)
}
