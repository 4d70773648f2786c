// All that she's told when her typing is refused.

// Why her typing can't be taken as an answer, or as her next line of working.
pub table Unreadable | message: Str {
  not_a_length       | `That isn't a length yet. Try 12' 3 1/2" or 12 3 1/2.`
  between_ticks      | "That falls between two sixteenths."
  too_long           | "That number is too large."
  stray_dash         | `That dash could be a minus. Write a length as 12'-3 1/2" or 147 1/2.`
  doubtful_oh        | "That could be feet and inches, or hundreds. Say the feet, or end with inches."
  bare_half          | "Half begins a line, which needs = and your result. Or say half an inch."
  no_sum             | "There's no sum before the =. Use half of, or + or - with a space each side."
  two_sums           | "That's more than one sum. Give each its own line, with one result."
  missing_length     | "A length is missing. A line needs its whole sum, and your own result."
  garbled_length     | `Part of that line isn't a length. Try 12' 3 1/2" or 12 3 1/2.`
  below_zero         | "That takes a larger length from a smaller one."
  no_lines           | "You have no lines yet, so there's no last result to use."
  too_many_lines     | "Twelve lines is the most. Give your answer, or take a line back."
  no_such_room       | "This building has no room of that name."
  no_partition       | "This building has no partition."
  not_given          | "The plan doesn't give that length, so you can't call it by its name."
  name_not_alone     | "A name is one whole length, so it goes by itself beside a sign."
  name_outside_sum   | "A name only goes in a sum, before an =. A result or answer can't be one."
}

// This is added to the reason if a refused answer looks like a line that she didn't finish.
pub const reminder = "A line needs = and your result."
