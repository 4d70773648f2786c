// The ways in which one line of a working goes wrong.
import ./length { Length, columns, foot, inch }
import ./sheet { Operation, Part }

// A slip is either in doing a sum, which is arithmetic, or in choosing what goes into one.
pub table SlipKind | is_in_arithmetic: Bool {
  foot_borrow      | true
  inch_borrow      | true
  carry            | true
  halving          | true
  misused_length   | false  // left a length out, or gave it the wrong sign
  repeated_sum     | false  // did a sum right, and then did it again
}

// The likelier slips come first. `label` is for the caption on the tape.
pub table Slip      | kind: SlipKind  | label: Str {
  borrowed_ten      | :foot_borrow    | "bad borrow"  // took the borrowed foot to be ten inches
  foot_kept         | :foot_borrow    | "bad borrow"  // borrowed twelve inches, and left the feet as they were
  never_borrowed    | :foot_borrow    | "bad borrow"  // took the smaller inches from the larger
  columns_swapped   | :foot_borrow    | "bad borrow"  // the same, with the fractions as a column of their own
  fractions_swapped | :inch_borrow    | "bad borrow"  // the same again, where only the fraction needs a borrow
  foot_not_carried  | :carry          | "bad carry"
  carried_ten       | :carry          | "bad carry"
  stopped_at_edge   | :misused_length | "window edge"  // left out half the window
  whole_window      | :repeated_sum   | "whole window"
  extra_wall        | :repeated_sum   | "extra wall"
  wall_reversed     | :misused_length | "wrong way"  // added a wall that comes off, or the other way around
  odd_foot_dropped  | :halving        | "lost a foot"
  inch_kept         | :inch_borrow    | "bad borrow"
  inch_not_carried  | :carry          | "bad carry"
}

// Returns the slips that she makes if this one is her habit. Someone who swaps the fractions
// whenever she can swaps the inches too, where a foot is needed.
pub table habit_of(slip: Slip) -> List<Slip> {
  :fractions_swapped => [:columns_swapped, :fractions_swapped]
  else               => [slip]
}

// One thing that's done to the running total.
pub data Move { operation: Operation, part: Part, amount: Length }

pub fn Move.applied_to(self, before: Length) -> Int {
  match @operation {
    :start | :add => before + @amount
    :subtract => before - @amount
    :halve => before / 2
  }
}

// Says whether the inches that are taken away are more than the inches that there are.
pub fn needs_foot(before: Length, taken: Length) -> Bool { before % foot < taken % foot }

// Subtracts as it's done on a scrap of wood, with the feet and the inches in separate columns.
fn bad_borrow(slip: Slip, before: Length, taken: Length) -> Int? {
  if not needs_foot(before, taken) { return none }
  feet = before / foot - taken / foot
  (top, bottom) = (before % foot, taken % foot)
  match slip {
    :borrowed_ten if top + 10 * inch >= bottom => (feet - 1) * foot + (top + 10 * inch - bottom)
    :foot_kept => feet * foot + (top + foot - bottom)
    :never_borrowed => feet * foot + (bottom - top)
    :columns_swapped =>
      feet * foot + (bottom / inch - top / inch) * inch + (bottom % inch - top % inch).abs()
    else => none
  }
}

// How far a slip throws the total out, in sixteenths, or none if the move gives no chance of it.
// This is what each slip means. It's only for claims, so it shares no helper with the code.
pub spec fn error_of(slip: Slip, before: Int, move: Move) -> Int? {
  (adds, subtracts) = (move.operation is :add, move.operation is :subtract)
  (top, bottom) = (before % 192, move.amount % 192)
  (borrows, carries) = (subtracts and top < bottom, adds and top + bottom >= 192)
  change = if adds { move.amount } else { -move.amount }
  is_wall = (adds or subtracts) and move.part is :outside_wall | :partition
  is_half_window = (adds or subtracts) and move.part is :half
  match slip {
    :borrowed_ten if borrows and bottom - top <= 10 * 16 => -2 * 16
    :foot_kept if borrows => 192
    :never_borrowed if borrows => 2 * (bottom - top)
    :columns_swapped if borrows => 2 * (bottom - top) + 2 * max(top % 16 - bottom % 16, 0)
    :fractions_swapped if subtracts and not borrows and top % 16 < bottom % 16 =>
      2 * (bottom % 16 - top % 16)
    :foot_not_carried if carries => -192
    :carried_ten if carries => 2 * 16
    :stopped_at_edge if is_half_window => -change
    :whole_window if is_half_window => change
    :extra_wall if is_wall => change
    :wall_reversed if is_wall => -2 * change
    :odd_foot_dropped if move.operation is :halve and before % 384 >= 192 => -6 * 16
    :inch_kept if subtracts and before % 16 < move.amount % 16 => 16
    :inch_not_carried if adds and before % 16 + move.amount % 16 >= 16 => -16
    else => none
  }
}

// Says that `after` is what a move makes of `before`. Half of a sixteenth is rounded either way.
pub spec fn is_done_right(before: Int, move: Move, after: Int) -> Bool {
  match move.operation {
    :start | :add => after == before + move.amount
    :subtract => after == before - move.amount
    :halve => before - 1 <= 2 * after <= before + 1
  }
}

// Returns the total after a move that's made with this slip, or none if it gives no chance of it.
pub fn Slip.result(self, before: Length, move: Move) -> Int? {
  claim (result is none) == (error_of(self, before, move) is none)
  claim if result is some(got) {
    error_of(self, before, move) is some(error) and is_done_right(before, move, got - error)
  }

  // A line that she got right is never called a slip.
  claim if result is some(got) and move.amount > 0 { not is_done_right(before, move, got) }

  right = move.applied_to(before)
  change = right - before
  (adds, subtracts) = (move.operation is :add, move.operation is :subtract)
  carries_foot = adds and before % foot + move.amount % foot >= foot
  borrows_inch = subtracts and before % inch < move.amount % inch
  is_half_window = move.part is :half and (adds or subtracts)
  is_wall = move.part.is_wall and (adds or subtracts)
  match self {
    :borrowed_ten | :foot_kept | :never_borrowed | :columns_swapped if subtracts =>
      bad_borrow(self, before, move.amount)
    :fractions_swapped if borrows_inch and not needs_foot(before, move.amount) =>
      (before / inch - move.amount / inch) * inch + (move.amount % inch - before % inch)
    :foot_not_carried if carries_foot => right - foot
    :carried_ten if carries_foot => right + 2 * inch
    :stopped_at_edge if is_half_window => before
    :whole_window if is_half_window => right + change
    :extra_wall if is_wall => right + change
    :wall_reversed if is_wall => before - change
    :odd_foot_dropped if move.operation is :halve and columns(before).feet % 2 == 1 =>
      right - 6 * inch
    :inch_kept if borrows_inch => right + inch
    :inch_not_carried if adds and before % inch + move.amount % inch >= inch => right - inch
    else => none
  }
}
