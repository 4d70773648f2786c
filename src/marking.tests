import ./length { written }
import ./reading
import ./samples { working }

// Returns what the line should have come to, and the slip that's named, if it's wrong.
fn fault(typed: Str) -> (Text, Slip?)? {
  found = judge(working([typed])[0])
  if found.is_wrong { (written(found.right), found.slip) } else { none }
}

test "a slip in borrowing, carrying or halving is named if it gives exactly her result" {
  (sum, right, hers, slip) = each(
    ("12 3 - 4 7 1/2", `7' 7 1/2"`, "7 5 1/2", Slip.borrowed_ten),
    ("12 3 - 4 7 1/2", `7' 7 1/2"`, "8 7 1/2", :foot_kept),
    ("12 3 - 4 7 1/2", `7' 7 1/2"`, "8 4 1/2", :never_borrowed),
    ("12 3 3/4 - 4 7 1/2", `7' 8 1/4"`, "8 4 1/4", :columns_swapped),
    ("12 3 - 4 7 1/2", `7' 7 1/2"`, "7 8 1/2", :inch_kept),
    ("5 8 + 3 7", `9' 3"`, "8 3", :foot_not_carried),
    ("5 8 + 3 7", `9' 3"`, "9 5", :carried_ten),
    ("5 1 3/4 + 3 1 1/2", `8' 3 1/4"`, "8 2 1/4", :inch_not_carried),
    ("half of 11 4", `5' 8"`, "5 2", :odd_foot_dropped),
  )
  expect fault("{sum} = {right}") is none
  expect fault("{sum} = {hers}") == (right, slip)
  expect fault("{sum} = {reading.read(hers) + each(-1, 1)}/16") == (right, none)
}

test "no slip is named where the sum gives no chance of it, and none about walls or windows" {
  expect fault("17' - 8' = {each("10'", "8' 10", "17'", "25'", "1'")}") == (`9' 0"`, none)
}

test "neither neighbor of a half that falls between two sixteenths is wrong" {
  sum = "half of 11' 5 1/16"
  expect judge(working(["{sum} = 1"])[0]).is_between
  expect fault("{sum} = {each("5' 8 1/2", "5' 8 9/16")}") is none
  expect fault("{sum} = 5' 8 7/16") == (`5' 8 1/2"`, none)
  expect fault("{sum} = 5' 8 5/8") == (`5' 8 9/16"`, none)
  expect fault("{sum} = {each("5' 2 1/2", "5' 2 9/16")}") == (`5' 8 1/2"`, :odd_foot_dropped)
}

test "an error that's carried forward is blamed once" {
  lines = working(["17' - 8' = 10'", "- 6 = 9' 6", "9' 6 - 6 = 9'", "half = 4'", "+ 1 = 4' 1"])
  expect wrong_numbers(lines) == [1, 4]
}

test "only a right line rules a slip out, and only in its own sum" {
  (before, amount) = (reading.read("5 8"), reading.read("3 7"))
  (typed, is_ruled_out) = each(
    ("5 8 + 3 7 = 9 3", true),
    ("3 7 + 5 8 = 9 3", true),
    ("5 8 + 3 7 = 9 4", false),
    ("5 8 - 3 7 = 2 1", false),
    ("5 9 + 3 6 = 9 3", false),
  )
  move = Move { operation: :add, part: :room, amount }
  expect rules_out(working([typed]), :foot_not_carried, before, move) == is_ruled_out
}
