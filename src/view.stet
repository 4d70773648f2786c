// What the screen shows, and what each key does.
import extra/term_ui as ui
import extra/tui { Frame, Run, Style }
import ./drill { Drill, Outcome }
import ./explain
import ./length { Length, aligned, written }
import ./line_list
import ./marking
import ./plan { Emphasis }
import ./refusal
import ./sums { Entry }
import ./tape { Pointer }

// On a smaller screen, some dimensions would be cut off.
const min_columns = 80
const min_rows = 24

// A larger screen gets a larger plan, up to this size.
const max_columns = 104
const max_rows = 29

const side_columns = min_columns - plan.min_columns
const note_rows = 3
const talk_rows = 3

const faint = Style { dim: true }
const strong = Style { bold: true }
const chosen = Style { color: :cyan, bold: true }
const good = Style { color: :green, bold: true }
const bad = Style { color: :red, bold: true }

// This runs again after every key, so the drill changes only in answer to one.
pub fn show(edit state: Drill) {
  ui.with_size((columns, rows) => {
    if columns < min_columns or rows < min_rows {
      ui.text("Make the terminal at least {min_columns} by {min_rows}, or press Esc to quit.")
      return
    }

    // Just after a resize, `columns` is still the old width. So the margins are spacers, which give
    // way, and not padding, which would squeeze the plan below its smallest size.
    margin = max(columns - max_columns, 0) / 2
    width = Size(columns - 2 * margin)
    ui.row(height: :fixed(min(rows, max_rows)), () => {
      ui.spacer()
      ui.column(width: :fixed(width), () => page(edit state, width))
      ui.spacer()
    })
  })

  if ui.is_pressed(:escape) { ui.quit() }
}

fn page(edit state: Drill, columns: Size) {
  header(state)
  ui.row(height: :fill, () => {
    ui.canvas((edit frame) => draw_plan(edit frame, state))
    ui.canvas(width: :fixed(side_columns), (edit frame) => draw_side(edit frame, state))
  })

  ui.column(height: :fixed(1 + talk_rows), () => {
    if state.outcome is some(outcome) { tell(state, outcome, columns) } else { ask(edit state) }
  })

  ui.canvas(height: :fixed(tape.rows), (edit frame) => draw_tape(edit frame, state))
  keys(edit state)
}

fn header(state: Drill) {
  score = state.score
  ui.row(style: Style { reverse: true }, () => {
    ui.label(" Tape Measure Arithmetic, in {state.level.name}", style: Style {
      reverse: true,
      bold: true,
    })

    ui.spacer()
    streak = if score.streak > 1 { ", {score.streak} in a row" } else { "" }
    ui.label("{score.right} of {score.answered} right{streak} ", style: Style { reverse: true })
  })
}

fn draw_plan(edit frame: Frame, state: Drill) {
  emphasis = Emphasis {
    shows_answer: state.outcome is not none,
    stretch: state.selected_step().map(at => state.question.steps[at].span),
    forgotten: (state.mistakes()?.forgotten else []).map(at => state.question.steps[at].term.span),
  }

  frame.put_frame(0, 0, plan.draw(state.question, (frame.columns, frame.rows), emphasis))
}

fn draw_side(edit frame: Frame, state: Drill) {
  for row, note in plan.notes(state.question) { frame.put(2, row, note, strong) }
  if state.outcome is none or not state.lines.is_empty() and state.selected_step() is none {
    draw_lines(edit frame, state)
  } else {
    draw_working(edit frame, state)
  }
}

// The example has no result, since that would be a sum done for her. Every question gives `wall`.
const invitation = [
  "You may write your working.",
  "Type a sum, an equals sign",
  "and your result, then Enter.",
  "",
  "You may name a given length:",
  "wall + wall = your result",
]

fn draw_lines(edit frame: Frame, state: Drill) {
  if state.lines.is_empty() {
    for row, text in invitation { frame.put(2, note_rows + 1 + row, text, faint) }
  } else {
    size = (frame.columns, frame.rows - note_rows)
    list = line_list.draw(state.lines, size, state.wrong_line_numbers(), state.selected_line())
    frame.put_frame(0, note_rows, list)
  }
}

fn draw_working(edit frame: Frame, state: Drill) {
  steps = state.question.steps
  for at, step in steps {
    line = match step.operation {
      :start => "  {aligned(step.term.length)} {step.term.name}"
      :add => "+ {aligned(step.term.length)} {step.term.name}"
      :subtract => "- {aligned(step.term.length)} {step.term.name}"
      :halve => "÷ 2, to the center"
    }

    is_blamed = state.mistakes() is some(found) and found.blames(at)
    if is_blamed { frame.put(1, note_rows + at, "▶", bad) }
    style = if state.selected_step() == at {
      Style { ..chosen, reverse: true }
    } else if is_blamed {
      bad
    } else {
      Style {}
    }

    frame.put(2, note_rows + at, line, style)
  }

  frame.put(2, note_rows + steps.size, "─".repeat(15), faint)
  frame.put(2, note_rows + steps.size + 1, "= {aligned(state.question.answer)}", good)
}

// The tape leaves its last two rows free while a question is open.
fn put_below_tape(edit frame: Frame, text: Str) {
  for row, runs in tui.wrap([Run { text }], Size(frame.columns - 2)) {
    frame.put_row(2, tape.rows - 2 + row, runs)
  }
}

// While she types, the tape shows how her answer or her line is being read.
fn draw_typed(edit frame: Frame, state: Drill) {
  caption = match state.reading() {
    :length(given) => "reads as {written(given)}"
    :line(line) => {
      put_below_tape(edit frame, "Line {state.lines.size + 1} reads as {line.text()}")
      "your result, {written(line.result)}"
    }
    :unreadable(_) => ""
  }

  tape.draw(edit frame, Pointer { at: state.last_read, caption })
  if state.complaint is some(reason) { frame.put(2, 0, reason.message, bad) }
  if state.lacks_equals() { put_below_tape(edit frame, refusal.reminder) }
}

fn beside_right(given: Length, right: Length, cause: Text?) -> Pointer {
  error = "{written((given - right).abs())} {if given > right { "long" } else { "short" }}"
  ending = if cause is some(words) { ": {words}" } else { "" }
  Pointer { at: given, caption: "Yours is {written(given)}, {error}{ending}", style: bad }
}

fn draw_marked_line(edit frame: Frame, line: Entry) {
  judgment = marking.judge(line)
  cause = judgment.slip.map(slip => "{slip.label}")
  wrong: Pointer? = if judgment.is_wrong {
    beside_right(line.result, judgment.right, cause)
  } else {
    none
  }

  tape.draw(
    edit frame,
    Pointer { at: judgment.right, caption: written(judgment.right), style: good },
    wrong,
  )
}

fn draw_tape(edit frame: Frame, state: Drill) {
  outcome = state.outcome else return draw_typed(edit frame, state)
  if state.selected_line() is some(at) { return draw_marked_line(edit frame, state.lines[at]) }
  if state.selected_step() is some(at) {
    total = state.question.steps[at].total
    return tape.draw(edit frame, Pointer { at: total, caption: written(total), style: chosen })
  }

  answer = state.question.answer
  wrong: Pointer? = if outcome is :wrong(given, blame) {
    beside_right(given, answer, explain.caption_for_blame(state.lines, blame, given))
  } else {
    none
  }

  tape.draw(edit frame, Pointer { at: answer, caption: written(answer), style: good }, wrong)
}

fn ask(edit state: Drill) {
  ui.label("North is up. Not to scale.  ", style: faint, align: :right)
  ui.text(state.question.wording)
  ui.row(() => {
    ui.label("> ", style: strong)
    var typed = copy state.typed
    placeholder = if state.lines.is_empty() {
      `like 12' 3 1/2"   or   12 3 1/2   or   twelve foot three and a half`
    } else {
      "+, - or half carries on from your last result, and = alone answers with it"
    }

    is_entered = ui.text_input("answer", edit typed, placeholder: placeholder)
    state.set_typed(typed)
    if is_entered { state.submit() }
  })
}

// Says as much about her lines as there's room for.
fn verdict(state: Drill, outcome: Outcome, columns: Size) -> List<Run> {
  answer = written(state.question.answer)
  opening = match outcome {
    :right => Run { text: "Right, it's {answer}.", style: good }
    :wrong(..) => Run { text: "It's {answer}.", style: bad }
    :gave_up => Run { text: "It's {answer}.", style: strong }
  }

  reason: Text? = if outcome is :wrong(_, blame) {
    explain.verdict_on_answer(state.question.steps, state.lines, blame)
  } else {
    none
  }

  ending = if reason is some(sentence) { " {sentence}" } else { "" }
  wordings = explain.verdicts_on_lines(state.lines).map(sentences => {
    [opening, Run { text: "{sentences.map(sentence => " {sentence}").join("")}{ending}" }]
  })

  wordings.first_where(runs => tui.wrap(runs, columns).size <= 1 + talk_rows)
    else wordings[wordings.size - 1]
}

fn tell(state: Drill, outcome: Outcome, columns: Size) {
  runs: List<Run> = match state.selected {
    some(:step(at)) => [Run { text: explain.step(state.question.steps, at) }]
    some(:line(at)) => [Run { text: explain.her_line(state.lines, at) }]
    none => verdict(state, outcome, columns)
  }

  // The row below the plan is left blank unless it's needed.
  if tui.wrap(runs, columns).size <= talk_rows { ui.label("") }
  ui.styled_text(runs)
}

// Returns the keys that do something just now, and what each does.
fn help(state: Drill) -> List<(Str, Str)> {
  if state.outcome is not none {
    if state.lines.is_empty() { return [("Enter", "next"), ("↑↓", "step through the sum")] }
    return [("Enter", "next"), ("←→", "your lines"), ("↑↓", "the working")]
  }

  enter = ("Enter", if state.is_writing_line() { "add line" } else { "check" })
  if state.lines.is_empty() { return [enter, ("?", "show me")] }
  [enter, ("↑", "edit line"), ("?", "show me")]
}

fn keys(edit state: Drill) {
  // These are taken before the answer's field can take them.
  ui.intercept_keys(event => {
    match event {
      :key(:tab, :plain) => state.next_level()
      :key(:char('?'), :plain) if state.outcome is none => state.give_up()
      :key(:enter | :char(' '), :plain) if state.outcome is not none => state.next_question()
      :key(:down, :plain) if state.outcome is not none => state.move_through_steps(1)
      :key(:up, :plain) if state.outcome is not none => state.move_through_steps(-1)
      :key(:right, :plain) if state.outcome is not none => state.move_through_lines(1)
      :key(:left, :plain) if state.outcome is not none => state.move_through_lines(-1)
      :key(:up, :plain) if state.outcome is none => state.take_back()
      else => return false
    }

    true
  })

  ui.styled_text(
    (help(state) + [("Tab", "change fractions"), ("Esc", "quit")]).flat_map(((key, action)) => {
      [Run { text: key, style: strong }, Run { text: " {action}   ", style: faint }]
    }),
    wraps: false,
  )
}
