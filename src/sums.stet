// Reads a line of her own working, which is one sum and her result. Nothing here says if it's
// right.
import ./length { Length, written }
import ./names
import ./question { Question }
import ./reading
import ./refusal { Unreadable }
import ./sheet { Operation }
import ./slips { Move }
import ./tokens

pub const max_lines = 12

// If the sum carries on, `before` is her last result. A halving has no amount. None of her lengths
// is taken for a wall or a window, even by its name, so names and figures are marked alike.
pub data Sum { before: Length, move: Move, carries_on: Bool }
  where move.part is :run and 0 <= move.applied_to(before) <= Size.largest()

// An addition is the same sum either way around.
pub fn Sum.is_same_as(self, before: Length, move: Move) -> Bool {
  if @move.operation != move.operation { return false }
  if @before == before {
    return move.operation is :halve or @move.amount == move.amount
  }

  move.operation is :start | :add and @before == move.amount and @move.amount == before
}

// A line that she wrote.
pub data Entry { sum: Sum, result: Length, typed: Text }

// A sign, and the bytes that it takes up.
data Sign { operation: Operation, start: Size, end: Size }

fn is_letter_at(text: Str, at: Int) -> Bool { text.get(at) is some('a'..='z') }

// Finds each plus or minus that's a word, and each + or - that has a space on each side.
fn signs_in(text: Str) -> List<Sign> {
  var signs = List<Sign>()
  for at in 0..text.size {
    for (operation, word, mark) in [(Operation.add, "plus", " + "), (:subtract, "minus", " - ")] {
      rest = text.bytes[at..]
      end = at + word.size
      if rest.starts_with(mark) {
        signs.push(Sign { operation, start: at + 1, end: at + 2 })
      } else if rest.starts_with(word)
          and not (is_letter_at(text, at - 1) or is_letter_at(text, end)) {
        signs.push(Sign { operation, start: at, end })
      }
    }
  }

  signs
}

// Gives a + or - that begins a line the spaces that make it a sign.
fn with_first_sign_spaced(text: Str) -> Text {
  start = text.trim_start()
  if start.get(0) is some('+' | '-') { " {start[..1]} {start[1..]}" } else { start }
}

// Says whether this typing has a sign, or a + or - that's only short of a space to be one.
pub fn has_sign(typed: Str) -> Bool {
  padded = " {tokens.tidied(typed)} "
  padded.has('+') or padded.contains(" -") or padded.contains("- ") or signs_in(padded).size > 0
}

fn after_half_of(text: Str) -> Str? {
  rest = try (try text.trim_start().strip_prefix("half ")).trim_start().strip_prefix("of")
  if is_letter_at(rest, 0) { none } else { rest }
}

fn length_in(text: Str, slot: names.Slot) -> Length {
  if text.is_blank() { fail Unreadable.missing_length }
  if not signs_in(text).is_empty() { fail Unreadable.two_sums }

  // "Half of an inch" is a length, but "half of 2 feet" is another sum.
  reading.read(text) catch :not_a_length {
    if after_half_of(text) is not none { fail Unreadable.two_sums }
    fail names.why_not_a_length(text, slot)
  }
}

// Reads one of the lengths in a sum, where a name may stand for it.
fn term_in(text: Str, question: Question) -> Length {
  // It's either the length that she wrote out, or one that she was given.
  claim if succeeds {
    (reading.read(text) returns hers and result == hers) or question.sheet.gives(result)
  }

  name = names.read(text) else return length_in(text, :term)
  names.length_of(name, question)
}

fn result_in(text: Str) -> Length { length_in(text, :result) }

pub fn last_result(lines: [Entry]) -> Length {
  claim fails == lines.is_empty()
  claim if succeeds { result == lines[lines.size - 1].result }

  lines.last()?.result else fail Unreadable.no_lines
}

// Reads what comes before the "=".
fn read_sum(text: Str, earlier: [Entry], question: Question) -> Sum {
  claim if succeeds and result.carries_on { earlier.last()?.result == result.before }

  spaced = with_first_sign_spaced(text)
  (first, operation, amount) = match signs_in(spaced) {
    [] if spaced.trim() == "half" => ("", Operation.halve, Length(0))
    [] => {
      halved = after_half_of(spaced) else fail Unreadable.no_sum
      if halved.is_blank() { fail Unreadable.missing_length }
      (halved, Operation.halve, 0)
    }
    [sign] => (spaced[..sign.start], sign.operation, term_in(spaced[sign.end..], question))
    else => fail Unreadable.two_sums
  }

  carries_on = first.is_blank()
  before = if carries_on { last_result(earlier) } else { term_in(first, question) }
  move = Move { operation, part: :run, amount }
  if move.applied_to(before) < 0 { fail Unreadable.below_zero }
  if move.applied_to(before) > Size.largest() { fail Unreadable.too_long }
  Sum { before, move, carries_on }
}

// Returns what comes before the "=", and what comes after it.
fn sides(typed: Str) -> (Text, Text) {
  plain = tokens.tidied(typed)
  [sum, outcome] = plain.split('=').list() else fail Unreadable.two_sums
  (sum, outcome)
}

// Reads typing that has an "=" in it, as the line that comes after `earlier`.
pub fn read(typed: Str, earlier: [Entry], question: Question) -> Entry {
  claim if succeeds { earlier.size < max_lines and result.typed == typed }

  // Each side is read by itself, so a line is taken as it's written, whether or not it's right.
  claim if earlier.size < max_lines and sides(typed) returns (left, right) {
    if read_sum(left, earlier, question) returns sum and result_in(right) returns hers {
      succeeds and result.sum == sum and result.result == hers
    }
  }

  if earlier.size >= max_lines { fail Unreadable.too_many_lines }
  (left, right) = sides(typed)
  Entry { sum: read_sum(left, earlier, question), result: result_in(right), typed }
}

// Writes a line out, in the parts that it may be broken into. Unless it's `in_full`, one that
// carries on leaves out the result that it carries on from, as she did.
pub fn Entry.parts(self, in_full: Bool) -> List<Text> {
  Sum { before, move, carries_on } = @sum
  first: List<Text> = if carries_on and not in_full { [] } else { [written(before)] }
  sum: List<Text> = match move.operation {
    :start | :add => first + ["+ {written(move.amount)}"]
    :subtract => first + ["- {written(move.amount)}"]
    :halve => [if first is [halved] { "half of {halved}" } else { "half" }]
  }

  sum + ["= {written(@result)}"]
}

pub fn Entry.text(self) -> Text { @parts(in_full: true).join(" ") }
