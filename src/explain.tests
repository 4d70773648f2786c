import ./apprentice { lengths_in }
import ./building { outside }
import ./by_hand { Habit, subsets, wall_subsets, without, worked }
import ./diagnosis { diagnose }
import ./puzzles { Kind, Level }
import ./question { Question }
import ./reading { read }
import ./samples { is_halved_later, questions, working }
import ./sheet { Dimension, Operation }
import ./slips { Move, Slip }

fn line(operation: Operation, name: Str, amount: Str, total: Str) -> Step {
  term = Dimension { part: :run, name, span: outside, length: read(amount) }
  Step { operation, term, span: outside, total: read(total) }
}

test "each step says where a foot is borrowed or carried" {
  steps = [
    line(:start, "overall", "12 3", "12 3"),
    line(:subtract, "west wall", "6 1/2", "11 8 1/2"),
    line(:subtract, "east wall", "6 1/2", "11 2"),
    line(:halve, "halved", "5 7", "5 7"),
    line(:add, "west wall", "6 1/2", "6 1 1/2"),
  ]
  expect step(steps, 0) == `Start with 12' 3" (overall).`
  expect step(steps, 1).lines() == [
    `Take 6 1/2" (west wall) from 12' 3", which leaves 11' 8 1/2".`,
    `Borrow a foot first: 12' 3" is 11' 15".`,
  ]
  expect step(steps, 2) == `Take 6 1/2" (east wall) from 11' 8 1/2", which leaves 11' 2".`
  expect step(steps, 3).ends_with(`Make the feet even first: 11' 2" is 10' 14".`)
  expect step(steps, 4).ends_with(`Carry a foot: 13 1/2" is 1' 1 1/2".`)
}

test "the sum that each step describes is true, and so is its borrow or carry" {
  for asked in questions(each(Kind.all), each(Level.all), 30) {
    var total = 0
    for at in 0..asked.steps.size {
      (sum, advice) = step(asked.steps, at).cut('\n')
      (figures, hint) = (lengths_in(sum), lengths_in(advice else ""))
      (before, after) = (total, figures[figures.size - 1])
      if sum.starts_with("Start") {
        expect at == 0 and hint == []
      } else if sum.starts_with("Add") {
        expect figures == [after - before, before, after]
        carried = after % foot + foot
        expect hint == if after % foot < before % foot { [carried, carried][..] } else { [] }
      } else if sum.starts_with("Take") {
        expect figures == [before - after, before, after]
        expect hint == if after % foot > before % foot { [before, before][..] } else { [] }
      } else {
        expect sum.contains("halve") and figures == [2 * after, after] and before == 2 * after
        expect hint == if before / foot % 2 == 1 { [before, before][..] } else { [] }
      }

      total = after
    }

    expect total == asked.answer
  }
}

// Returns what she's told if she makes one slip in the second line of a working.
fn told(before: Str, operation: Operation, part: Part, amount: Str, given: Str) -> Text {
  var second = line(operation, "west wall", amount, "0")
  second.term.part = part
  steps = [line(:start, "overall", before, before), second]
  found = diagnose(steps, read(given)) else panic("{given} wasn't explained")
  "{caption_for_mistakes(found)}: {verdict_on_mistakes(steps, found).trim_prefix("It looks like you ")}"
}

test "each slip is put into words that fit it" {
  expect told("12 3", :subtract, :room, "4 7 1/2", "7 5 1/2")
    == `bad borrow: borrowed 10 inches for a foot in 12' 3" - 4' 7 1/2". A foot is 12: 12' 3" is 11' 15".`
  expect told("12 3", :subtract, :room, "4 7 1/2", "8 7 1/2")
    == `bad borrow: borrowed a foot in 12' 3" - 4' 7 1/2" but didn't take it off the feet: 12' 3" is 11' 15".`
  expect told("12 3", :subtract, :room, "4 7 1/2", "8 4 1/2")
    == `bad borrow: took the smaller inches from the larger in 12' 3" - 4' 7 1/2". Borrow a foot: 12' 3" is 11' 15".`
  expect told("12 3 3/4", :subtract, :room, "4 7 1/2", "8 4 1/4")
    == `bad borrow: took smaller from larger in each column of 12' 3 3/4" - 4' 7 1/2". Borrow a foot: 12' 3 3/4" is 11' 15 3/4".`
  expect told("12 3", :subtract, :room, "4 7 1/2", "7 8 1/2")
    == `bad borrow: borrowed an inch for the fraction in 12' 3" - 4' 7 1/2" but didn't take it off the inches.`
  expect told("5 8", :add, :room, "3 7", "8 3")
    == `bad carry: didn't carry the foot in 5' 8" + 3' 7": 15" is 1' 3".`
  expect told("5 8", :add, :room, "3 7", "9 5")
    == `bad carry: carried 10 inches as a foot in 5' 8" + 3' 7". A foot is 12: 15" is 1' 3".`
  expect told("5 1 3/4", :add, :room, "3 1 1/2", "8 2 1/4")
    == `bad carry: didn't carry the inch that the fractions make in 5' 1 3/4" + 3' 1 1/2".`
  expect told("5 1", :add, :half, "1 6", "5 1")
    == `window edge: stopped at the window's edge. Its center is another 1' 6" along.`
  expect told("5 1", :add, :half, "1 6", "8 1")
    == `whole window: went across the whole window. Its center is only 1' 6" from its edge.`
  expect told("5 11", :subtract, :outside_wall, "5 1/2", "5 11")
    == `forgotten wall: forgot the 5 1/2" west wall.`
  expect told("5 11", :subtract, :outside_wall, "5 1/2", "5 0")
    == `extra wall: counted a 5 1/2" wall too many. Check where each dimension starts and ends.`
  expect told("5 6", :subtract, :outside_wall, "5 1/2", "5 11 1/2")
    == `wrong way: added a 5 1/2" wall that has to come off.`
  expect told("5 6", :add, :outside_wall, "5 1/2", "5 0 1/2")
    == `wrong way: took off a 5 1/2" wall that has to be added.`
  expect told("11 4", :halve, :half, "5 8", "5 2")
    == `lost a foot: lost the odd foot in halving. Make the feet even first: 11' 4" is 10' 16".`
}

fn error_by(habit: Habit, from: Int, taken: Int) -> Int {
  hers = habit.subtract(from, taken) else panic("{from} - {taken} gives no chance of {habit}")
  hers - (from - taken)
}

// Does what a sentence says that she did, and returns how far out that leaves her. It goes by the
// words alone, except that "a wall too many" doesn't say whether the wall was added.
fn error_described(sentence: Str, is_added: Bool) -> Int {
  match lengths_in(sentence) {
    [from, taken, borrowed, changed] if sentence.contains(" - ") => {
      expect from % foot < taken % foot and borrowed == from and changed == from
      if sentence.contains("smaller inches from the larger") {
        error_by(:two_columns, from, taken)
      } else if sentence.contains("smaller from larger in each column") {
        error_by(:three_columns, from, taken)
      } else if sentence.contains("borrowed 10 inches") {
        error_by(:ten_inches, from, taken)
      } else {
        expect sentence.contains("didn't take it off the feet")
        error_by(:feet_as_they_were, from, taken)
      }
    }
    [a, b, inches, carried] => {
      expect inches == a % foot + b % foot and inches >= foot and carried == inches
      if sentence.contains("carried 10 inches") { 2 * inch } else { -foot }
    }
    [from, taken] if sentence.contains("didn't take it off the inches") => {
      expect from % inch < taken % inch
      inch
    }
    [from, taken] if sentence.contains("smaller from larger in each column") => {
      (a, b) = (columns(Length(from)), columns(Length(taken)))
      expect a.inches > b.inches and a.sixteenths < b.sixteenths
      error_by(:three_columns, from, taken)
    }
    [a, b] if sentence.contains("didn't carry the inch") => {
      expect a % inch + b % inch >= inch
      -inch
    }
    [halved, changed] if sentence.contains("lost the odd foot") => {
      expect halved / foot % 2 == 1 and changed == halved
      -6 * inch
    }
    [half] if sentence.contains("stopped at the window's edge") => -half
    [half] if sentence.contains("across the whole window") => half
    [wall] if sentence.contains("too many") => if is_added { wall } else { -wall }
    [wall] if sentence.starts_with("took off") and sentence.ends_with("be added.") => -2 * wall
    [wall] if sentence.starts_with("added") and sentence.ends_with("come off.") => 2 * wall
    else => panic("this describes no slip: {sentence}")
  }
}

// Returns the answers that come of at most one slip, with at most one wall left out after it.
fn slipped_answers(asked: Question) -> Set<Length> {
  var answers = Set<Length>()
  for at, step in asked.steps {
    if at == 0 { continue }
    move = Move { operation: step.operation, part: step.term.part, amount: step.term.length }
    later = asked.steps[at + 1..]
    for slipped in Slip.all.filter_map(kind => kind.result(asked.steps[at - 1].total, move)) {
      for left_out in wall_subsets(later).filter(walls => walls.size == 1) + [[]] {
        given = worked(without(later, left_out), from: slipped)
        if given != asked.answer { answers.add(given) }
      }
    }
  }

  answers
}

test "doing what she's told that she did gives the answer that she typed" {
  var named = Set<Slip>()
  for asked in Kind.all.flat_map(kind => questions(kind, :sixteenths, 6)) {
    halving = asked.steps.find_where(step => step.operation is :halve) else 0
    for given in slipped_answers(asked) {
      found = diagnose(asked.steps, given) else continue

      // This is in thirty-seconds, since a mistake before the halving only counts for half.
      var error = 0
      for at in found.forgotten {
        Step { operation, term, .. } = asked.steps[at]
        error += term.length * (if operation is :add { -1 } else { 1 })
          * if at < halving { 1 } else { 2 }
      }

      for incident in found.incidents() {
        named.add(incident.slip)
        is_added = asked.steps[incident.line.steps[0]].operation is :add
        error += error_described(slip(incident), is_added)
          * if is_halved_later(found, incident.line) { 1 } else { 2 }
      }

      // Half a sixteenth has to be rounded, which is the only way for them to differ.
      expect (error - 2 * (given - asked.answer)).abs() <= error.abs() % 2

      words = verdict_on_mistakes(asked.steps, found)
      expect words.contains("forgot") == (found.forgotten.size > 0)
      expect caption_for_mistakes(found).contains("forgotten") == (found.forgotten.size > 0)
      expect caption_for_mistakes(found).contains("walls") == (found.forgotten.size > 1)
      expect words.contains("comes again") == (found.incidents().size > 1)
      if found.incidents().first() is some(first) { expect words.contains(slip(first)) }
    }
  }

  expect named == Set.of(Slip.all)
}

test "the forgotten walls that she's told of add up to her error" {
  for asked in questions(
    each(Kind.all.filter(kind => kind is not :centered_window)),
    :sixteenths,
    20,
  ) {
    plan = asked.building
    for outside_walls in 0..=asked.steps.count(step => step.term.part is :outside_wall) {
      for partitions in 0..=asked.steps.count(step => step.term.part is :partition) {
        error = outside_walls * plan.outside_wall + partitions * plan.partition
        if error == 0 { continue }
        is_long = asked.steps.any(step => step.operation is :subtract)
        given = Length(asked.answer + if is_long { error } else { -error })
        words = verdict_on_mistakes(
          asked.steps,
          diagnose(asked.steps, given) else panic("it's unexplained"),
        )
        var total = 0
        for walls in words.split_text(" and ") {
          thickness = if walls.contains("partition") { plan.partition } else { plan.outside_wall }
          expect lengths_in(walls) == [thickness]
          total += if walls.contains("both") { 2 * thickness } else { thickness }
        }

        expect words.starts_with("It looks like you forgot") and total == error
      }
    }
  }
}

test "with two rooms, forgetting both outside walls gives the center that she's told it does" {
  asked = questions(:centered_window, :sixteenths, 1)[0]
  plan = asked.building
  other_room = plan.rooms[1 - plan.window.room].width
  given = Length((asked.steps[0].total - other_room - plan.partition) / 2)
  expect given != asked.answer

  found = diagnose(asked.steps, given) else panic("it's unexplained")
  expect verdict_on_mistakes(asked.steps, found)
    == "It looks like you forgot both {written(plan.outside_wall)} outside walls."
}

test "overlooking any of the building's walls gives a wrong answer, and she's told just which" {
  for asked in questions(each(Kind.all), each(Level.all), 20) {
    walls = Set.of(asked.steps.map(step => step.term).filter(term => term.part.is_wall)).keys()
    for choice in subsets(walls) {
      spans = choice.map(wall => wall.span)
      given = worked(asked.steps.filter(step => not spans.has(step.term.span)))
      expect given != asked.answer

      words = verdict_on_mistakes(
        asked.steps,
        diagnose(asked.steps, given) else panic("it's unexplained"),
      )
      expect words.starts_with("It looks like you forgot")
      named = words.split_text(" and ").flat_map(phrase => {
        List.filled(if phrase.contains("both") { 2 } else { 1 }, lengths_in(phrase)[0])
      })

      expect named.sorted() == choice.map(wall => Int(wall.length)).sorted()
    }
  }
}

test "a line that's done column by column is named so, with the borrow that it needed" (
  a: u16,
  b: u16,
) {
  (from, taken) = (Length(max(a, b)), Length(min(a, b)))
  hers = Habit.three_columns.subtract(from, taken) else return

  // Where the two give the same result, not taking a borrowed foot off is named first.
  if hers == from - taken + foot { return }
  words = her_line(working(["{from}/16 - {taken}/16 = {hers}/16"]), 0)
  (top, bottom) = (columns(from), columns(taken))
  needs_a_foot = (top.inches, top.sixteenths) < (bottom.inches, bottom.sixteenths)
  expect words.contains("smaller") and words.contains("larger")
  expect words.contains("Borrow a foot") == needs_a_foot
  expect words.contains("Borrow an inch") == not needs_a_foot
}
