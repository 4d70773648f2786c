// The state of a practice session, and what she can do to it. It knows nothing about the screen.
import random { Rng }
import ./diagnosis { diagnose }
import ./length { Length }
import ./puzzles { Kind, Level }
import ./question { Question }
import ./reading
import ./theory { Diagnosis, explains }
import ./tokens { Unreadable }

pub type Reading = length(Length) | unreadable(Unreadable)

pub type Outcome = right | wrong(given: Length, Diagnosis?) | gave_up

pub data Score { right: Size = 0, answered: Size = 0, streak: Size = 0 }

pub type Drill {
  rng: Rng,
  // The kinds of question that are left in this round, so that none goes unpracticed.
  deck: List<Kind>,
  pub readonly level: Level,
  pub readonly question: Question,
  pub readonly typed: Text = "",
  // The last length that her typing spelled, where the tape rests while a word is half typed.
  pub readonly last_read: Length = 0,
  // Why Enter was refused. It's cleared by the next edit.
  pub readonly complaint: Unreadable? = none,
  // This is none until the question has been answered.
  pub readonly outcome: Outcome? = none,
  // The line of the working that she's looking at, once the question has been answered.
  pub readonly selected: Size? = none,
  pub readonly score: Score = Score {},
}
  claim if @outcome is some(outcome) { is_fair(outcome, @question) }

// Says that an answer that's called wrong is wrong, and that the mistakes that she's told of are in
// this question's working and come to that answer.
spec fn is_fair(outcome: Outcome, question: Question) -> Bool {
  :wrong(given, found) = outcome else return true
  given != question.answer
    and if found is some(mistakes) { explains(mistakes, question.steps, given) }
}

pub fn Drill.new(seed: Int, level: Level) -> Drill {
  var rng = random.new(seed)
  question = puzzles.generate(edit rng, :inside_width, level)
  Drill { rng, deck: [], level, question }
}

pub fn Drill.reading(self) -> Reading {
  // What's marked is what she has typed now, and not an earlier reading.
  claim if reading.read(@typed) returns given {
    result == :length(given)
  } else {
    result is :unreadable(_)
  }

  :length(reading.read(@typed) catch e { return :unreadable(e) })
}

pub fn Drill.set_typed(edit self, text: Str) {
  // Typing counts for nothing until she presses Enter.
  claim @typed == text and @score == old @score and @outcome == old @outcome

  if text == @typed { return }
  @typed = text
  @complaint = none
  if @reading() is :length(given) { @last_read = given }
}

fn Drill.finish(edit self, outcome: Outcome) {
  proved require is_fair(outcome, @question)

  @outcome = outcome
  @score.answered += 1
  if outcome is :right {
    @score.right += 1
    @score.streak += 1
  } else {
    @score.streak = 0
  }
}

pub fn Drill.submit(edit self) {
  require @outcome is none

  // An answer is right exactly when it's the same length.
  claim (@outcome is some(:right)) == ((old self).reading() == :length(@question.answer))

  // Any other length is wrong, and it's that length that is explained.
  claim if (old self).reading() is :length(given) and given != @question.answer {
    @outcome is some(:wrong(explained, _)) and explained == given
  }

  // Either way it counts once.
  claim if (old self).reading() is :length(given) {
    @score.answered == old @score.answered + 1
      and @score.right == old @score.right + if given == @question.answer { 1 } else { 0 }
  }

  // Typing that can't be read leaves the question open and the score alone.
  claim if (old self).reading() is :unreadable(_) { @outcome is none and @score == old @score }

  match @reading() {
    :length(given) if given == @question.answer => @finish(:right)
    :length(given) => @finish(:wrong(given, diagnose(@question.steps, given)))
    :unreadable(reason) => @complaint = reason
  }
}

// Returns what went wrong, if her answer was wrong in a way that can be explained.
pub fn Drill.mistakes(self) -> Diagnosis? {
  some(:wrong(_, found)) = @outcome else return none
  found
}

pub fn Drill.give_up(edit self) {
  require @outcome is none

  @finish(:gave_up)
}

// Moves through the working, and back to the verdict from either end of it.
pub fn Drill.move_selection(edit self, by: i8) {
  require @outcome is not none

  count = @question.steps.size
  next = ((@selected else count) + by).floor_mod(count + 1)
  @selected = if next == count { none } else { Size(next) }
}

pub fn Drill.next_question(edit self) {
  if @deck.is_empty() { @deck = @rng.sample(Kind.all, Kind.all.size) }
  kind = @deck.pop() else panic("the deck was just filled")
  @question = puzzles.generate(edit @rng, kind, @level)
  (@typed, @last_read, @complaint, @outcome, @selected) = ("", 0, none, none, none)
}

// A question that's still open is dropped, and isn't counted.
pub fn Drill.next_level(edit self) {
  @level = Level.all[(Int(@level) + 1) % Level.all.size]
  @next_question()
}
