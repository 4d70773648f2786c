// Looks for bad borrows in every order and grouping that she might have done a working in.
import ./length { Length }
import ./marking
import ./sheet { Step }
import ./slips { Move, Slip }
import ./sums { Entry }
import ./theory { Theory, combined }

// A set of steps, with a bit for each position. A working has seven steps at most.
type StepSet = u32

fn step_set(positions: [Size]) -> StepSet { u32(positions.sum(at => 1 << at)) }

// Steps that she could do as one line, once those in `needs` are done.
type Group { steps: List<Size>, members: StepSet, needs: StepSet, move: Move }

// The halving stays where it is, and the other steps go in any order.
fn prerequisites(steps: [Step], at: Size) -> StepSet {
  var needs: StepSet = 0
  for earlier in 0..at {
    if steps[at].operation is :halve or steps[earlier].operation is :halve {
      needs |= step_set([earlier])
    }
  }

  needs
}

// Returns each step alone, and each set of steps that can come off together. Several groupings
// often give the same answer, so the likelier come first: like with like, and large before small.
fn groups(steps: [Step]) -> List<Group> {
  var choices = List<List<Size>>()
  for at, step in steps {
    joinable = choices.filter(choice => {
      step.operation is :subtract
        and steps[choice[0]].operation is :subtract
        and prerequisites(steps, choice[0]) == prerequisites(steps, at)
    })

    choices.push([at])
    choices.append(joinable.map(choice => choice + [at]))
  }

  choices
    .map(choice => Group {
      steps: choice,
      members: step_set(choice),
      needs: prerequisites(steps, choice[0]),
      move: combined(steps, choice),
    })
    .sorted_by(
      group => (Set.of(group.steps.map(at => steps[at].term.part)).size, -group.move.amount)
    )
}

// A slip is either made once, or is a habit that she falls into whenever there's the chance. With
// anything in between, in every order, too many stray numbers would have an explanation.
pub type Frequency = once | every_time

// How far she has got: the steps that are left, her total, and whether she has a slip still to
// make.
data Progress { left: StepSet, total: Int, may_slip: Bool }

// The lines that finish a working, last first, and whether she slips in each.
type Ending = List<(List<Size>, Bool)>

type Search {
  groups: [Group],
  slip: Slip,
  frequency: Frequency,
  given: Length,
  hers: [Entry],
  tried: Set<Progress> = Set(),
}

// Returns a way to get from here to her answer. Many orders reach the same point, which is why
// there are only thousands to try.
fn Search.finish(edit self, progress: Progress) -> Ending? {
  Progress { left, may_slip, .. } = progress
  total = try Length.of(progress.total)
  if left == 0 {
    return if total == @given { Ending() } else { none }
  }

  if @tried.has(progress) { return none }
  @tried.add(progress)

  all_groups = @groups
  for group in all_groups {
    if (group.members & ~left) != 0 or (group.needs & left) != 0 { continue }

    // She can begin with any length that's added, but not by taking something from nothing.
    if group.move.operation is :subtract and group.move.amount > total { continue }
    next = Progress { left: left & ~group.members, total: group.move.applied_to(total), may_slip }
    if may_slip and @slip.result(total, group.move) is some(wrong) {
      is_habit = @frequency is :every_time
      if not marking.rules_out(@hers, @slip, total, group.move)
          and @finish(Progress { ..next, total: wrong, may_slip: is_habit }) is some(rest) {
        return rest + [(group.steps, true)]
      }

      if is_habit { continue }
    }

    rounding = if group.move.operation is :halve { total % 2 } else { 0 }
    for rounded in next.total..=next.total + rounding {
      if @finish(Progress { ..next, total: rounded }) is some(rest) {
        return rest + [(group.steps, false)]
      }
    }
  }

  none
}

// Swapping each column is left out. In any order, it would explain too many stray numbers.
const searched_slips = [Slip.borrowed_ten, :foot_kept, :never_borrowed]

// Returns a theory that ends in `given`, if there's one that leaves out one of these choices of
// walls, and makes one kind of bad borrow, in no sum that her lines show done right.
pub fn find(
  steps: [Step],
  given: Length,
  hers: [Entry],
  wall_choices: [List<Size>],
  frequency: Frequency,
) -> Theory? {
  all_groups = groups(steps)
  every_step = (u32(1) << steps.size) - 1
  for slip in searched_slips {
    var search = Search { groups: all_groups, slip, frequency, given, hers }
    for forgotten in wall_choices {
      start = Progress { left: every_step & ~step_set(forgotten), total: 0, may_slip: true }
      ending = search.finish(start) else continue
      var theory = Theory { forgotten, order: [], slips: [slip] }
      for (group, is_slipped) in ending.reversed() {
        if is_slipped { theory.slipped.push(theory.order.size) }
        theory.order.push(group)
      }

      return theory
    }
  }

  none
}
