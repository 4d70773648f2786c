// Puts the working into words.
import ./length { Columns, Length, columns, foot, inch, with_foot_borrowed, written }
import ./sheet { Step }
import ./slips { needs_foot }

fn borrowing(length: Length) -> Text { "{written(length)} is {with_foot_borrowed(length).text()}" }

fn carrying(a: Length, b: Length) -> Text {
  sum = a % foot + b % foot
  inches = Columns { feet: 0, inches: sum / inch, sixteenths: sum % inch }
  "{inches.text()} is {written(sum)}"
}

// Says what one step of a working does, with the borrow or carry that it needs.
pub fn step(steps: [Step], at: Size) -> Text {
  Step { operation, term, total, .. } = steps[at]
  before = if at == 0 { 0 } else { steps[at - 1].total }
  (was, amount, now) = (written(before), written(term.length), written(total))
  sum = match operation {
    :start => "Start with {amount} ({term.name})."
    :add => "Add {amount} ({term.name}) to {was}, which makes {now}."
    :subtract => "Take {amount} ({term.name}) from {was}, which leaves {now}."
    :halve => "The window is centered, so halve {was}, which gives {now}."
  }

  match operation {
    :add if before % foot + term.length % foot >= foot =>
      "{sum}\nCarry a foot: {carrying(before, term.length)}."
    :subtract if needs_foot(before, term.length) =>
      "{sum}\nBorrow a foot first: {borrowing(before)}."
    :halve if columns(before).feet % 2 == 1 =>
      "{sum}\nMake the feet even first: {borrowing(before)}."
    else => sum
  }
}
