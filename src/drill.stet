// The state of a practice session, and what she can do to it. It knows nothing about the screen.
import random { Rng }
import ./blame { Blame }
import ./length { Length }
import ./marking
import ./names
import ./puzzles { Kind, Level }
import ./question { Question }
import ./reading
import ./refusal { Unreadable }
import ./sums { Entry }
import ./theory { Diagnosis }
import ./tokens

// What her typing is taken for: an answer, a line of working, or neither.
pub type Reading = length(Length) | line(Entry) | unreadable(Unreadable)

pub type Outcome = right | wrong(given: Length, Blame) | gave_up

// A step of the drill's own working, or one of her lines, by its position.
pub type Selection = step(Size) | line(Size)

pub data Score { right: Size = 0, answered: Size = 0, streak: Size = 0 }

pub type Drill {
  rng: Rng,
  // The kinds of question that are left in this round, so that none goes unpracticed.
  deck: List<Kind>,
  pub readonly level: Level,
  pub readonly question: Question,
  pub readonly lines: List<Entry> = [],
  pub readonly typed: Text = "",
  // The last length that her typing spelled, where the tape rests while a word is half typed.
  pub readonly last_read: Length = 0,
  // Why Enter was refused. It's cleared by the next edit.
  pub readonly complaint: Unreadable? = none,
  // This is none until the question has been answered.
  pub readonly outcome: Outcome? = none,
  // What she's looking at in place of the verdict, once the question has been answered.
  pub readonly selected: Selection? = none,
  pub readonly score: Score = Score {},
}
  claim @lines.size <= sums.max_lines
  claim if @outcome is some(outcome) { is_fair(outcome, @question) }

// Says that an answer that's called wrong is wrong, and that what it's put down to is fair.
spec fn is_fair(outcome: Outcome, question: Question) -> Bool {
  :wrong(given, cause) = outcome else return true
  given != question.answer and blame.is_fair(cause, question, given)
}

pub fn Drill.new(seed: Int, level: Level) -> Drill {
  var rng = random.new(seed)
  question = puzzles.generate(edit rng, :inside_width, level)
  Drill { rng, deck: [], level, question }
}

// What she means her typing as, whether or not it can be read.
type Intent = answer | last_result | line

fn is_bare_equals(typed: Str) -> Bool { tokens.tidied(typed).trim() == "=" }

fn intent_of(typed: Str) -> Intent {
  if not typed.has('=') { :answer } else if is_bare_equals(typed) { :last_result } else { :line }
}

pub fn Drill.reading(self) -> Reading {
  // What's marked is what she has typed now, and not an earlier reading.
  claim if not @typed.has('=') {
    if reading.read_answer(@typed) returns given {
      result == :length(given)
    } else {
      result is :unreadable(_)
    }
  }

  // An "=" alone is her last result, and any other typing that has one is never an answer.
  claim if @typed.has('=') and is_bare_equals(@typed) {
    if @lines.last() is some(last) {
      result == :length(last.result)
    } else {
      result is :unreadable(_)
    }
  }

  claim if @typed.has('=') and not is_bare_equals(@typed) {
    if sums.read(@typed, @lines, @question) returns line {
      result == :line(line)
    } else {
      result is :unreadable(_)
    }
  }

  {
    match intent_of(@typed) {
      :answer => Reading.length(reading.read_answer(@typed))
      :last_result => Reading.length(sums.last_result(@lines))
      :line => Reading.line(sums.read(@typed, @lines, @question))
    }
  } catch e {
    // Only an answer fails that way, since a line gives the reason for each of its own lengths.
    :unreadable(if e is :not_a_length { names.why_not_a_length(@typed, :answer) } else { e })
  }
}

pub fn Drill.is_writing_line(self) -> Bool { intent_of(@typed) is :line }

// Says whether the answer that has just been refused looks like a line that she didn't finish.
pub fn Drill.lacks_equals(self) -> Bool {
  reason = @complaint else return false
  intent_of(@typed) is :answer and (reason is :stray_dash or sums.has_sign(@typed))
}

pub fn Drill.set_typed(edit self, text: Str) {
  // Typing counts for nothing until she presses Enter.
  claim @typed == text and @score == old @score and @outcome == old @outcome
  claim @lines == old @lines

  if text == @typed { return }
  @typed = text
  @complaint = none
  match @reading() {
    :length(given) => @last_read = given
    :line(line) => @last_read = line.result
    :unreadable(_) => {}
  }
}

// With nothing typed, takes her last line back for editing.
pub fn Drill.take_back(edit self) {
  require @outcome is none
  claim @outcome is none and @score == old @score

  if @typed.is_blank() and @lines.pop() is some(line) { @set_typed(line.typed) }
}

fn Drill.finish(edit self, outcome: Outcome) {
  proved require is_fair(outcome, @question)

  @outcome = outcome
  @score.answered += 1
  if outcome is :right {
    @score.right += 1
    @score.streak += 1
  } else {
    @score.streak = 0
  }
}

pub fn Drill.submit(edit self) {
  require @outcome is none

  // An answer is right exactly when it's the same length.
  claim (@outcome is some(:right)) == ((old self).reading() == :length(@question.answer))

  // Any other length is wrong, and it's that length that is explained.
  claim if (old self).reading() is :length(given) and given != @question.answer {
    @outcome is some(:wrong(explained, cause))
      and explained == given
      and cause == blame.assign(@question, @lines, given)
  }

  // Either way it counts once, and the lines that are marked are the ones that she wrote.
  claim if (old self).reading() is :length(_) { @lines == old @lines }
  claim if (old self).reading() is :length(given) {
    @score.answered == old @score.answered + 1
      and @score.right == old @score.right + if given == @question.answer { 1 } else { 0 }
  }

  // Typing that can't be read leaves the question open and the score alone.
  claim if (old self).reading() is :unreadable(_) {
    @outcome is none and @score == old @score and @lines == old @lines and @typed == old @typed
  }

  // So does a line of working, which is added whether or not it's right.
  claim if (old self).reading() is :line(line) {
    @outcome is none and @score == old @score and @lines == old @lines + [line]
  }

  match @reading() {
    :length(given) if given == @question.answer => @finish(:right)
    :length(given) => @finish(:wrong(given, blame.assign(@question, @lines, given)))
    :line(line) => {
      @lines.push(line)
      @set_typed("")
    }
    :unreadable(reason) => @complaint = reason
  }
}

// Returns what went wrong, if her answer was wrong in a way that can be explained.
pub fn Drill.mistakes(self) -> Diagnosis? {
  some(:wrong(_, cause)) = @outcome else return none
  cause.mistakes()
}

// Returns the numbers of the lines that are marked wrong.
pub fn Drill.wrong_line_numbers(self) -> List<Int> {
  claim if @outcome is none { result.is_empty() }

  if @outcome is none { [] } else { marking.wrong_numbers(@lines) }
}

pub fn Drill.give_up(edit self) {
  require @outcome is none

  @finish(:gave_up)
}

pub fn Drill.selected_step(self) -> Size? {
  if @selected is some(:step(at)) { at } else { none }
}

pub fn Drill.selected_line(self) -> Size? {
  if @selected is some(:line(at)) { at } else { none }
}

// Moves through `count` things, and back to the verdict, which is none, from either end of them.
fn moved(from: Size?, by: i8, count: Size) -> Size? {
  next = ((from else count) + by).floor_mod(count + 1)
  if next == count { none } else { Size(next) }
}

pub fn Drill.move_through_steps(edit self, by: i8) {
  require @outcome is not none

  @selected = moved(@selected_step(), by, @question.steps.size).map(at => Selection.step(at))
}

pub fn Drill.move_through_lines(edit self, by: i8) {
  require @outcome is not none

  if @lines.is_empty() { return }
  @selected = moved(@selected_line(), by, @lines.size).map(at => Selection.line(at))
}

pub fn Drill.next_question(edit self) {
  if @deck.is_empty() { @deck = @rng.sample(Kind.all, Kind.all.size) }
  kind = @deck.pop() else panic("the deck was just filled")
  @question = puzzles.generate(edit @rng, kind, @level)
  @lines.clear()
  (@typed, @last_read, @complaint, @outcome, @selected) = ("", 0, none, none, none)
}

// A question that's still open is dropped, and isn't counted.
pub fn Drill.next_level(edit self) {
  @level = Level.all[(Int(@level) + 1) % Level.all.size]
  @next_question()
}
