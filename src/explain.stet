// Puts the working, and the mistakes in it, into words. The verdict is the sentences below the
// plan, and a caption is the few words below the tape.
import ./blame { Blame }
import ./length { Columns, Length, columns, foot, inch, with_foot_borrowed, written }
import ./marking { judge }
import ./sheet { Part, Step }
import ./slips { Move, Slip, needs_foot }
import ./sums { Entry }
import ./theory { Diagnosis, Incident }

fn borrowing(length: Length) -> Text { "{written(length)} is {with_foot_borrowed(length).text()}" }

fn carrying(a: Length, b: Length) -> Text {
  sum = a % foot + b % foot
  inches = Columns { feet: 0, inches: sum / inch, sixteenths: sum % inch }
  "{inches.text()} is {written(sum)}"
}

// Says what one step of a working does, with the borrow or carry that it needs.
pub fn step(steps: [Step], at: Size) -> Text {
  Step { operation, term, total, .. } = steps[at]
  before = if at == 0 { 0 } else { steps[at - 1].total }
  (was, amount, now) = (written(before), written(term.length), written(total))
  sum = match operation {
    :start => "Start with {amount} ({term.name})."
    :add => "Add {amount} ({term.name}) to {was}, which makes {now}."
    :subtract => "Take {amount} ({term.name}) from {was}, which leaves {now}."
    :halve => "The window is centered, so halve {was}, which gives {now}."
  }

  match operation {
    :add if before % foot + term.length % foot >= foot =>
      "{sum}\nCarry a foot: {carrying(before, term.length)}."
    :subtract if needs_foot(before, term.length) =>
      "{sum}\nBorrow a foot first: {borrowing(before)}."
    :halve if columns(before).feet % 2 == 1 =>
      "{sum}\nMake the feet even first: {borrowing(before)}."
    else => sum
  }
}

// Walls of one kind are equally thick, so her answer can't show which of two she left out.
fn forgotten_walls(steps: [Step], forgotten: [Size], part: Part) -> Text? {
  left_out = forgotten.map(at => steps[at].term).filter(wall => wall.part == part)
  wall = try left_out.first()
  plural = if part is :partition { "partitions" } else { "outside walls" }
  thickness = written(wall.length)
  if left_out.size > 1 { return "both {thickness} {plural}" }
  has_twin = steps.any(other => other.term.part == part and other.term.span != wall.span)
  if has_twin { "one of the {thickness} {plural}" } else { "the {thickness} {wall.name}" }
}

// `deed` follows "It looks like you", and `advice` says how it's done properly. To save room, what
// the verdict says of a line leaves the advice out, unless it's brief.
data SlipWords { deed: Text, advice: Text = "", is_advice_brief: Bool = false }

fn SlipWords.text(self, in_full: Bool) -> Text {
  if in_full or @is_advice_brief { "{@deed}{@advice}." } else { "{@deed}." }
}

fn slip_words(slip: Slip, before: Length, move: Move) -> SlipWords {
  amount = move.amount
  difference = "{written(before)} - {written(amount)}"
  sum = "{written(before)} + {written(amount)}"
  match slip {
    :borrowed_ten => SlipWords {
      deed: "borrowed 10 inches for a foot in {difference}",
      advice: ". A foot is 12: {borrowing(before)}",
    }
    :foot_kept => SlipWords {
      deed: "borrowed a foot in {difference} but didn't take it off the feet",
      advice: ": {borrowing(before)}",
    }
    :never_borrowed => SlipWords {
      deed: "took the smaller inches from the larger in {difference}",
      advice: ". Borrow a foot: {borrowing(before)}",
    }
    :columns_swapped => SlipWords {
      deed: "took smaller from larger in each column of {difference}",
      advice: ". Borrow a foot: {borrowing(before)}",
    }
    :fractions_swapped => SlipWords {
      deed: "took smaller from larger in each column of {difference}",
      advice: ". Borrow an inch for the fraction",
      is_advice_brief: true,
    }
    :foot_not_carried => SlipWords {
      deed: "didn't carry the foot in {sum}",
      advice: ": {carrying(before, amount)}",
    }
    :carried_ten => SlipWords {
      deed: "carried 10 inches as a foot in {sum}",
      advice: ". A foot is 12: {carrying(before, amount)}",
    }
    :stopped_at_edge => SlipWords {
      deed: "stopped at the window's edge",
      advice: ". Its center is another {written(amount)} along",
    }
    :whole_window => SlipWords {
      deed: "went across the whole window",
      advice: ". Its center is only {written(amount)} from its edge",
    }
    :extra_wall => SlipWords {
      deed: "counted a {written(amount)} wall too many",
      advice: ". Check where each dimension starts and ends",
    }
    :wall_reversed if move.operation is :add => SlipWords {
      deed: "took off a {written(amount)} wall that has to be added",
    }
    :wall_reversed => SlipWords { deed: "added a {written(amount)} wall that has to come off" }
    :odd_foot_dropped => SlipWords {
      deed: "lost the odd foot in halving",
      advice: ". Make the feet even first: {borrowing(before)}",
    }
    :inch_kept => SlipWords {
      deed: "borrowed an inch for the fraction in {difference} but didn't take it off the inches",
    }
    :inch_not_carried => SlipWords {
      deed: "didn't carry the inch that the fractions make in {sum}",
    }
  }
}

fn slip(incident: Incident) -> Text {
  slip_words(incident.slip, incident.line.before, incident.line.move).text(in_full: true)
}

pub fn verdict_on_mistakes(
  steps: [Step],
  found: Diagnosis,
  opening: Str = "It looks like you",
) -> Text {
  incident = found.incidents().first() else {
    walls = [Part.outside_wall, :partition].filter_map(
      part => forgotten_walls(steps, found.forgotten, part)
    )
    return "{opening} forgot {walls.join(" and ")}."
  }

  // There isn't room to name the walls as well as explain a slip.
  forgot = if found.forgotten.is_empty() {
    ""
  } else {
    "forgot the shaded {wall_noun(found)}, and "
  }

  again = if found.incidents().size > 1 { " The same slip comes again." } else { "" }
  "{opening} {forgot}{slip(incident)}{again}"
}

fn wall_noun(found: Diagnosis) -> Str {
  if found.forgotten.size == 1 { "wall" } else { "walls" }
}

// Says how far out a line is and what slip that looks like, and if its half is between sixteenths.
fn sentences_on_line(line: Entry, number: Int, in_full: Bool) -> List<Text> {
  found = judge(line)
  var sentences = List<Text>()
  if found.is_wrong {
    error = written((line.result - found.right).abs())
    direction = if line.result > found.right { "over" } else { "short of" }
    sentences.push("Line {number} is {error} {direction} {written(found.right)}.")
  }

  if found.slip is some(named) {
    words = slip_words(named, line.sum.before, line.sum.move)
    sentences.push("It looks like you {words.text(in_full)}")
  }

  if found.is_between { sentences.push(half_between(number)) }
  sentences
}

// Says all that there is to say about one of her lines.
pub fn her_line(lines: [Entry], at: Size) -> Text {
  found = judge(lines[at])
  var sentences = sentences_on_line(lines[at], at + 1, in_full: true)
  if not found.is_wrong {
    sentences.push(if found.is_between { "Either will do." } else { "Line {at + 1} is right." })
  }

  "{lines[at].text()}\n{sentences.join(" ")}"
}

fn half_between(number: Int) -> Text { "Line {number}'s half falls between two sixteenths." }

fn verdict_on_line_numbers(lines: [Entry]) -> List<Text> {
  numbers = marking.wrong_numbers(lines).map(number => "{number}")
  match numbers {
    [] => []
    [only] => ["Line {only} is wrong."]
    else => {
      last = numbers.size - 1
      ["Lines {numbers[..last].join(", ")} and {numbers[last]} are wrong."]
    }
  }
}

// Returns the sentences that the verdict can have about her lines, in full and then ever shorter.
pub fn verdicts_on_lines(lines: [Entry]) -> List<List<Text>> {
  var described = List<Text>(), halves = List<Text>()
  for at, line in lines {
    described.append(sentences_on_line(line, at + 1, in_full: false))
    if judge(line).is_between { halves.push(half_between(at + 1)) }
  }

  [described, verdict_on_line_numbers(lines) + halves, verdict_on_line_numbers(lines)]
}

// Says what a wrong answer is put down to, unless the marks on her lines say it all.
pub fn verdict_on_answer(steps: [Step], lines: [Entry], blame: Blame) -> Text? {
  has_wrong_line = not marking.wrong_numbers(lines).is_empty()
  advice = "Press ↓ to check each step against your own."
  match blame {
    :redone(some(found)) if has_wrong_line =>
      verdict_on_mistakes(steps, found, "It looks like you also")
    :bare(some(found)) | :redone(some(found)) => verdict_on_mistakes(steps, found)
    :bare(none) => "Yours isn't one of the usual slips. {advice}"
    :redone(none) => "Your lines don't lead to what was asked. {advice}"
    :carried_forward | :marked_lines if has_wrong_line => none
    :carried_forward => "Only rounding a half put you out."
    :marked_lines => "With no rounding, your lines give the answer."
  }
}

// Returns a few words for why `given` is as far out as it is, if that's known.
pub fn caption_for_blame(lines: [Entry], blame: Blame, given: Length) -> Text? {
  if blame.mistakes() is some(found) and found.total == given { return caption_for_mistakes(found) }
  count = marking.wrong_numbers(lines).size
  if count == 0 or blame is :bare(_) { return none }
  wrong = if count == 1 { "wrong line" } else { "wrong lines" }
  "{wrong}{if blame is :carried_forward | :marked_lines { "" } else { " and more" }}"
}

pub fn caption_for_mistakes(found: Diagnosis) -> Text {
  var labels = List<Text>()
  if not found.forgotten.is_empty() { labels.push("forgotten {wall_noun(found)}") }
  if found.incidents().first() is some(incident) { labels.push(incident.slip.label) }
  labels.join(" and ")
}
