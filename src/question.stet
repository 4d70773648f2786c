// A question about a building, with the working that answers it.
import ./building { Building, Mark }
import ./length { Length }
import ./sheet { Sheet, Step, distance, fits, follows, is_sound }

pub type Question {
  pub readonly building: Building,
  pub readonly positions: Map<Mark, Int>,
  pub readonly sheet: Sheet,
  pub readonly wording: Text,
  pub readonly steps: List<Step>,
  pub readonly answer: Length,
}
  // The dimensions shown allow only one answer, and it's the length in the building that's drawn.
  claim follows(@sheet, @sheet.asked, @answer)
  claim fits(@positions, @sheet) and distance(@positions, @sheet.asked) == @answer

  // The working is right at every line, and ends in the answer.
  claim is_sound(@sheet, @steps) and @steps[@steps.size - 1].total == @answer

pub fn Question.new(take building: Building, take sheet: Sheet, wording: Str) -> Question {
  positions = building.positions()
  if not sheet.is_true_of(positions) { panic("a sheet is measured from its building") }
  steps = sheet.work_out() else panic("every kind of question shows enough to answer it")
  Question { building, positions, sheet, wording, answer: steps[steps.size - 1].total, steps }
}
