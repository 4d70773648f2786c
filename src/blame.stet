// Decides what a wrong answer is put down to, given the lines of working that she wrote.
import ./diagnosis { diagnose, diagnose_without_arithmetic }
import ./length { Length }
import ./marking
import ./question { Question }
import ./redo { fineness }
import ./sums { Entry, max_lines }
import ./theory { Diagnosis, explains }

pub type Blame =
  | bare(Diagnosis?)    // Her answer isn't a line's result, so it's explained by itself.
  | carried_forward     // It isn't one, but it's out by just as much as her last result is.
  | marked_lines        // With right arithmetic, her lines give the right answer.
  | redone(Diagnosis?)  // They give something else, and it's that which is explained.

pub fn Blame.mistakes(self) -> Diagnosis? {
  match self {
    :bare(found) | :redone(found) => found
    :carried_forward | :marked_lines => none
  }
}

// Says that the mistakes that are guessed at are in this question's working, and come to her answer
// unless that's the result of one of her lines.
pub spec fn is_fair(blame: Blame, question: Question, given: Length) -> Bool {
  match blame {
    :bare(some(found)) => explains(found, question.steps, given)
    :redone(some(found)) =>
      explains(found, question.steps, found.total) and found.total != question.answer
    else => true
  }
}

// Says whether every length in her sums is on the plan, in its notes or an earlier result.
fn uses_only_known_lengths(question: Question, lines: [Entry]) -> Bool {
  var known = question.sheet.dimensions.map(shown => shown.length)
  for line in lines {
    if not known.has(line.sum.before) { return false }
    if line.sum.move.operation is not :halve and not known.has(line.sum.move.amount) {
      return false
    }

    known.push(line.result)
  }

  true
}

// A redone result that falls between two sixteenths is taken as the one that's nearer to hers.
fn toward(given: Length, redone: i128) -> Length? {
  if redone < 0 { return none }
  low = redone / fineness
  Length.of(if redone % fineness != 0 and given > low { low + 1 } else { low })
}

// Returns how far her last result is over what it's redone as, in parts of a sixteenth.
fn last_error(lines: [Entry]) -> i128? {
  require lines.size <= max_lines

  last = try lines.last()
  i128(last.result) * fineness - redo.results(lines)[lines.size - 1]
}

// `given` is a wrong answer.
pub fn assign(question: Question, lines: [Entry], given: Length) -> Blame {
  require lines.size <= max_lines
  claim is_fair(result, question, given)
  claim if lines.is_empty() { result is :bare(_) }
  claim if result is :bare(found) { found == diagnose(question.steps, given, lines) }

  // Her lines alone are blamed exactly when they would have given the right answer. Otherwise the
  // mistakes come to what they would have given, or to a sixteenth that it falls beside.
  claim if lines.find_last_where(line => line.result == given) is some(at) {
    result is :marked_lines | :redone(_)
      and (result is :marked_lines) == (redo.results(lines)[at] == question.answer * fineness)
      and if result is :redone(some(found)) {
        (found.total * fineness - redo.results(lines)[at]).abs() < fineness
      }
  }

  // No guess goes against a line that she got right.
  claim if result.mistakes() is some(found) { marking.agrees_with(found, lines) }

  // Nothing is guessed at if her answer is out by just what redoing changes her last result by.
  claim if lines.last() is some(last) and every line in lines { line.result != given } {
    result is :bare(_) | :carried_forward
      and (result is :carried_forward)
        == ((given - question.answer) * fineness
          == last.result * fineness - redo.results(lines)[lines.size - 1])
  }

  // If her arithmetic was right, she's only told of mistakes that give exactly her answer.
  claim if (every line in lines { redo.is_exact(line) }) and result.mistakes() is some(found) {
    found.total == given
  }

  at = lines.find_last_where(line => line.result == given) else {
    if last_error(lines) == (i128(given) - question.answer) * fineness { return :carried_forward }
    return :bare(diagnose(question.steps, given, lines))
  }

  redone = redo.results(lines)[at]
  if redone == i128(question.answer) * fineness { return :marked_lines }
  reached = toward(given, redone) else return :redone(none)
  if reached == question.answer { return :redone(none) }
  if uses_only_known_lengths(question, lines) {
    :redone(diagnose_without_arithmetic(question.steps, reached, lines))
  } else {
    :redone(diagnose(question.steps, reached, lines))
  }
}
