// What an apprentice does on paper, for the tests to compare the drill with. It mustn't call the
// drill's own slips or searches, or one mistake would be in both.
import ./length { Length }
import ./sheet { Step }

// What someone who doesn't borrow properly does, with the lengths written one above the other.
pub type Habit = ten_inches | feet_as_they_were | two_columns | three_columns

// Returns none if her way gives the right difference, or if she would see that it doesn't work.
pub fn Habit.subtract(self, from: Int, taken: Int) -> Int? {
  feet = from / 192 - taken / 192
  inches = from % 192 / 16 - taken % 192 / 16
  sixteenths = from % 16 - taken % 16
  rest = 16 * inches + sixteenths
  if rest >= 0 and not (self is :three_columns and sixteenths < 0) { return none }
  match self {
    :ten_inches => if rest + 160 >= 0 { 192 * (feet - 1) + rest + 160 } else { none }
    :feet_as_they_were => 192 * feet + rest + 192
    :two_columns => 192 * feet + rest.abs()
    :three_columns => 192 * feet + 16 * inches.abs() + sixteenths.abs()
  }
}

// Does these steps in order, beginning with the total `from`. At the positions in `slipped`, she
// subtracts by her habit if that gives her the chance.
pub fn worked(steps: [Step], from: Int = 0, habit: Habit? = none, slipped: [Size] = []) -> Length {
  var total = from
  for at, Step { operation, term, .. } in steps {
    wrong = if slipped.has(at) { habit?.subtract(total, term.length) } else { none }
    total = match operation {
      :start | :add => total + term.length
      :subtract => wrong else (total - term.length)
      :halve => total / 2
    }
  }

  Length(total)
}

pub fn positions<T>(items: [T]) -> List<Size> { List.filled_by(items.size, at => Size(at)) }

// Returns the items that aren't at these positions.
pub fn without<T: Copy>(items: [T], left_out: [Size]) -> List<T> {
  positions(items).filter(at => not left_out.has(at)).map(at => items[at])
}

// Returns every choice of one or more of these items.
pub fn subsets<T: Copy>(items: [T]) -> List<List<T>> {
  if items.is_empty() { return [] }
  others = subsets(items[1..])
  others + [[items[0]]] + others.map(choice => [items[0]] + choice)
}

// Returns every choice of one or more of a working's walls, by their positions.
pub fn wall_subsets(steps: [Step]) -> List<List<Size>> {
  subsets(positions(steps).filter(at => steps[at].term.part.is_wall))
}

expect subsets([1, 2, 3]).sorted() == [[1], [1, 2], [1, 2, 3], [1, 3], [2], [2, 3], [3]]
