// Puts the working, and the mistakes in it, into words.
import ./length { Columns, Length, columns, foot, inch, with_foot_borrowed, written }
import ./sheet { Part, Step }
import ./slips { needs_foot }
import ./theory { Diagnosis, Incident }

fn borrowing(length: Length) -> Text { "{written(length)} is {with_foot_borrowed(length).text()}" }

fn carrying(a: Length, b: Length) -> Text {
  sum = a % foot + b % foot
  inches = Columns { feet: 0, inches: sum / inch, sixteenths: sum % inch }
  "{inches.text()} is {written(sum)}"
}

// Says what one step of a working does, with the borrow or carry that it needs.
pub fn step(steps: [Step], at: Size) -> Text {
  Step { operation, term, total, .. } = steps[at]
  before = if at == 0 { 0 } else { steps[at - 1].total }
  (was, amount, now) = (written(before), written(term.length), written(total))
  sum = match operation {
    :start => "Start with {amount} ({term.name})."
    :add => "Add {amount} ({term.name}) to {was}, which makes {now}."
    :subtract => "Take {amount} ({term.name}) from {was}, which leaves {now}."
    :halve => "The window is centered, so halve {was}, which gives {now}."
  }

  match operation {
    :add if before % foot + term.length % foot >= foot =>
      "{sum}\nCarry a foot: {carrying(before, term.length)}."
    :subtract if needs_foot(before, term.length) =>
      "{sum}\nBorrow a foot first: {borrowing(before)}."
    :halve if columns(before).feet % 2 == 1 =>
      "{sum}\nMake the feet even first: {borrowing(before)}."
    else => sum
  }
}

// Walls of one kind are equally thick, so her answer can't show which of two she left out.
fn forgotten_walls(steps: [Step], forgotten: [Size], part: Part) -> Text? {
  left_out = forgotten.map(at => steps[at].term).filter(wall => wall.part == part)
  wall = try left_out.first()
  plural = if part is :partition { "partitions" } else { "outside walls" }
  thickness = written(wall.length)
  if left_out.size > 1 { return "both {thickness} {plural}" }
  has_twin = steps.any(other => other.term.part == part and other.term.span != wall.span)
  if has_twin { "one of the {thickness} {plural}" } else { "the {thickness} {wall.name}" }
}

// Returns words that follow "It looks like you".
fn slip(incident: Incident) -> Text {
  (before, amount) = (incident.line.before, incident.line.move.amount)
  difference = "{written(before)} - {written(amount)}"
  sum = "{written(before)} + {written(amount)}"
  match incident.slip {
    :borrowed_ten =>
      "borrowed 10 inches for a foot in {difference}. A foot is 12: {borrowing(before)}."
    :foot_kept =>
      "borrowed a foot in {difference} but didn't take it off the feet: {borrowing(before)}."
    :never_borrowed =>
      "took the smaller inches from the larger in {difference}. Borrow a foot: {borrowing(before)}."
    :columns_swapped =>
      "took smaller from larger in each column of {difference}. Borrow a foot: {borrowing(before)}."
    :foot_not_carried => "didn't carry the foot in {sum}: {carrying(before, amount)}."
    :carried_ten =>
      "carried 10 inches as a foot in {sum}. A foot is 12: {carrying(before, amount)}."
    :stopped_at_edge =>
      "stopped at the window's edge. Its center is another {written(amount)} along."
    :whole_window =>
      "went across the whole window. Its center is only {written(amount)} from its edge."
    :extra_wall =>
      "counted a {written(amount)} wall too many. Check where each dimension starts and ends."
    :wall_reversed if incident.line.move.operation is :add =>
      "took off a {written(amount)} wall that has to be added."
    :wall_reversed => "added a {written(amount)} wall that has to come off."
    :odd_foot_dropped =>
      "lost the odd foot in halving. Make the feet even first: {borrowing(before)}."
    :inch_kept =>
      "borrowed an inch for the fraction in {difference} but didn't take it off the inches."
    :inch_not_carried => "didn't carry the inch that the fractions make in {sum}."
  }
}

pub fn mistakes(steps: [Step], found: Diagnosis) -> Text {
  incident = found.incidents().first() else {
    walls = [Part.outside_wall, :partition].filter_map(
      part => forgotten_walls(steps, found.forgotten, part)
    )
    return "It looks like you forgot {walls.join(" and ")}."
  }

  // There isn't room to name the walls as well as explain a slip.
  forgot = if found.forgotten.is_empty() {
    ""
  } else {
    "forgot the shaded {wall_noun(found)}, and "
  }

  again = if found.incidents().size > 1 { " The same slip comes again." } else { "" }
  "It looks like you {forgot}{slip(incident)}{again}"
}

fn wall_noun(found: Diagnosis) -> Str {
  if found.forgotten.size == 1 { "wall" } else { "walls" }
}

// Returns a few words for the caption on the tape.
pub fn headline(found: Diagnosis) -> Text {
  var labels = List<Text>()
  if not found.forgotten.is_empty() { labels.push("forgotten {wall_noun(found)}") }
  if found.incidents().first() is some(incident) { labels.push(incident.slip.label) }
  labels.join(" and ")
}
