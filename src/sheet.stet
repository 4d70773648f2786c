// What a drawing tells her, and how to work out a missing length from that alone. Nothing here can
// see the building, so an answer can't depend on anything that she isn't shown.
import ./building { Mark, Span }
import ./length { Length }

pub table Part | is_wall: Bool {
  outside_wall | true
  partition    | true
  room         | false
  run          | false  // any other stretch along the building
  window       | false
  half         | false  // worked out from another dimension
}

pub data Dimension { part: Part, name: Text, span: Span, length: Length }

// Says that `mark` is halfway across `span`.
pub data Middle { span: Span, mark: Mark }

pub data Sheet { dimensions: List<Dimension>, middles: List<Middle>, asked: Span }

pub type Operation = start | add | subtract | halve

// One line of the working. Its total is always the length of a real stretch of the building, which
// is `span`. When the total is halved, `term` is the half that's dropped.
pub data Step { operation: Operation, term: Dimension, span: Span, total: Length }

pub spec fn distance(positions: Map<Mark, Int>, span: Span) -> Int {
  (positions.get(span.east) else 0) - (positions.get(span.west) else 0)
}

// Says that a building whose marks are at these positions agrees with everything on the sheet.
pub spec fn fits(positions: Map<Mark, Int>, sheet: Sheet) -> Bool {
  (every shown in sheet.dimensions { distance(positions, shown.span) == shown.length })
    and every middle in sheet.middles {
      2 * distance(positions, Span { west: middle.span.west, east: middle.mark })
        == distance(positions, middle.span)
    }
}

pub spec fn Sheet.gives(self, length: Int) -> Bool {
  any shown in @dimensions { shown.length == length }
}

pub fn measure(positions: Map<Mark, Int>, span: Span) -> Int {
  claim result == distance(positions, span)

  west = positions.get(span.west) else panic("a span's marks are in its building")
  east = positions.get(span.east) else panic("a span's marks are in its building")
  east - west
}

pub fn Sheet.is_true_of(self, positions: Map<Mark, Int>) -> Bool {
  claim if result { fits(positions, self) }

  for shown in @dimensions {
    if measure(positions, shown.span) != shown.length { return false }
  }

  for middle in @middles {
    to_middle = measure(positions, Span { ..middle.span, east: middle.mark })
    if 2 * to_middle != measure(positions, middle.span) { return false }
  }

  true
}

// Says that `span` has this length in every building that agrees with the sheet.
pub spec fn follows(sheet: Sheet, span: Span, length: Int) -> Bool {
  every positions: Map<Mark, Int> {
    if fits(positions, sheet) { distance(positions, span) == length }
  }
}

// Returns both halves of a known stretch, if the sheet marks its middle.
fn Sheet.halves(self, name: Str, span: Span, length: Length) -> List<Dimension> {
  proved require follows(self, span, length)
  claim every half in result { follows(self, half.span, half.length) }

  middle = @middles.first_where(middle => middle.span == span) else return []
  if length % 2 != 0 { return [] }
  [
    Dimension { part: :half, name, span: Span { ..span, east: middle.mark }, length: length / 2 },
    Dimension { part: :half, name, span: Span { ..span, west: middle.mark }, length: length / 2 },
  ]
}

// Returns the figures that can go into a sum.
fn Sheet.terms(self) -> List<Dimension> {
  claim every term in result { follows(self, term.span, term.length) }

  var terms = @dimensions
  for shown in @dimensions {
    terms.append(@halves("half {shown.name}", shown.span, shown.length))
  }

  terms
}

// Says that a step's sum is right as it's written, given the total before it.
pub spec fn adds_up(before: Int, step: Step) -> Bool {
  match step.operation {
    :start => before == 0 and step.total == step.term.length
    :add => step.total == before + step.term.length
    :subtract => step.total == before - step.term.length
    :halve => 2 * step.total == before
  }
}

// Adds a term that adjoins the stretch so far, or subtracts one that's at either end of it.
fn Sheet.combine(self, last: Step, term: Dimension) -> Step? {
  proved require follows(self, last.span, last.total) and follows(self, term.span, term.length)
  claim if result is some(step) { follows(self, step.span, step.total) }
  claim if result is some(step) { step.term == term and adds_up(last.total, step) }

  Span { west, east } = last.span
  if term.span.west == east or term.span.east == west {
    span = if term.span.west == east {
      Span { west, east: term.span.east }
    } else {
      Span { west: term.span.west, east }
    }

    return Step { operation: :add, term, span, total: Length(last.total + term.length) }
  }

  if term.length >= last.total or term.span.west != west and term.span.east != east { return none }
  span = if term.span.west == west {
    Span { west: term.span.east, east }
  } else {
    Span { west, east: term.span.west }
  }

  Step { operation: :subtract, term, span, total: last.total - term.length }
}

fn Sheet.next_steps(self, last: Step) -> List<Step> {
  proved require follows(self, last.span, last.total)
  claim every step in result { follows(self, step.span, step.total) }
  claim every step in result {
    follows(self, step.term.span, step.term.length) and adds_up(last.total, step)
  }

  var steps = List<Step>()
  if @halves("halved", last.span, last.total) is [west, east] {
    steps.push(Step { operation: :halve, term: east, span: west.span, total: west.length })
    steps.push(Step { operation: :halve, term: west, span: east.span, total: east.length })
  }

  for term in @terms() {
    if @combine(last, term) is some(step) { steps.push(step) }
  }

  steps
}

// Says that there's at least one step, that each figure and each running total follows from the
// sheet, and that each line's sum is right.
pub spec fn is_sound(sheet: Sheet, steps: [Step]) -> Bool {
  steps.size > 0
    and (every step in steps { follows(sheet, step.span, step.total) })
    and (every step in steps { follows(sheet, step.term.span, step.term.length) })
    and adds_up(0, steps[0])
    and every at in 1..steps.size { adds_up(steps[at - 1].total, steps[at]) }
}

// Returns the shortest working for the length that's asked, or none if it finds none. Of those that
// are as short, it's the one that uses the sheet's earlier dimensions first.
pub fn Sheet.work_out(self) -> List<Step>? {
  claim if result is some(steps) {
    is_sound(self, steps) and steps[steps.size - 1].span == @asked
  }

  var workings = List<List<Step>>(), reached = Set<Span>()
  for term in @dimensions {
    workings.push([Step { operation: :start, term, span: term.span, total: term.length }])
    reached.add(term.span)
  }

  // The search is breadth first, and `workings` is its queue.
  var next = 0
  while next < workings.size {
    invariant every working in workings { is_sound(self, working) }

    steps = workings[next]
    last = steps[steps.size - 1]
    if last.span == @asked { return steps }
    for step in @next_steps(last) {
      if reached.has(step.span) { continue }
      reached.add(step.span)
      workings.push(steps + [step])
    }

    next += 1
  }

  none
}
