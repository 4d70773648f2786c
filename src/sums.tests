import ./samples { galley, working }

// Returns how a line is read when her last result is 10' 0".
fn read_as(typed: Str) -> Text { working(["4' + 4' = 10'", typed])[1].text() }

test "a line is one sum, with her own result" {
  expect read_as("17' - 6 5/8 = 16' 5 3/8") == `17' 0" - 6 5/8" = 16' 5 3/8"`
  expect read_as("6 5/8 + 6 5/8=13 1/4") == `6 5/8" + 6 5/8" = 1' 1 1/4"`
  expect read_as(`half of 2' 2" = 13`) == `half of 2' 2" = 1' 1"`
  expect read_as("8' - 8' = 1") == `8' 0" - 8' 0" = 1"`
}

test "a line that begins with a sign, or is a bare half, carries on from her last result" {
  expect read_as(each("- 8' = 3", "-8' = 3", "  -8'=3", "–8' = 3", "Minus 8' = 3", "minus8' = 3"))
    == `10' 0" - 8' 0" = 3"`
  expect read_as(each("+ 8' = 3", "+8' = 3", "plus eight feet = three")) == `10' 0" + 8' 0" = 3"`
  expect read_as(each("half = 3", " HALF=3")) == `half of 10' 0" = 3"`
}

test "a sign may be a word, or have any kind of space on each side" {
  expect read_as(each("17' minus 8' = 3", "17'minus 8' = 3", "17'\t–\u{a0}8' = 3"))
    == `17' 0" - 8' 0" = 3"`
}

test "each length may be written in any other way that an answer may" {
  text = each(
    `1'-3 1/2"`,
    `1' -3-1/2"`,
    `1'- 3-1/2"`,
    "15-½",
    "15.5",
    "1 3 1/2",
    "1’ 3½”",
    "one foot three and a half",
    "fifteen and one-half inches",
  )
  expect read_as("{text} - {text} = {text}") == `1' 3 1/2" - 1' 3 1/2" = 1' 3 1/2"`
  expect read_as("+{text}={text}") == `10' 0" + 1' 3 1/2" = 1' 3 1/2"`
  expect read_as("half of {text} = {text}") == `half of 1' 3 1/2" = 1' 3 1/2"`
}

test "half is still a fraction where it's part of a length" {
  half = each("half", "a half", "half an inch", "half of an inch")
  expect read_as("{half} + {half} = {half}") == `1/2" + 1/2" = 1/2"`
  expect read_as("half of {half} = 1/4") == `half of 1/2" = 1/4"`
}

test "a name is a length on either side of a sign, or after half of" {
  expect read_as("overall - wall = 3") == `17' 0" - 6 5/8" = 3"`
  expect read_as("The Workroom plus 13 1/4 = 3") == `8' 0" + 1' 1 1/4" = 3"`
  expect read_as("nine feet minus the outside wall=3") == `9' 0" - 6 5/8" = 3"`
  expect read_as(each("-partition = 3", "minus the partition = 3")) == `10' 0" - 4 7/8" = 3"`
  expect read_as(each("half of overall = 3", "half of the overall = 3")) == `half of 17' 0" = 3"`
}

test "a name that can't be used is refused wherever it's put, whatever the sum would come to" {
  (name, reason) = each(("galley", Unreadable.not_given), ("kitchen", :no_such_room))
  sum = each("{name} - 1", "{name} - 99'", "1 - {name}", "+ {name}", "half of {name}")
  expect (read_as("{sum} = 3") catch e { "{e.message}" }) == reason.message
}

test "a name is one whole length, and is never her result" {
  term = each("2 wall", "wall 2", "1' and the wall", "wall partition")
  expect read_as(each("overall - {term} = 3", "{term} + 1 = 3")) fails :name_not_alone
  expect read_as("17' - 9' = {each("workroom", "The Galley", "2 wall")}") fails :name_outside_sum
  expect read_as(each("overall - walls = 3", "overall - the = 3")) fails :garbled_length
}

test "a line with names is refused where it would be in figures" {
  expect read_as(each("overall-wall = 3", "wall = 3", "half the overall = 3")) fails :no_sum
  expect read_as(
    each("overall - wall - wall = 3", "overall - half of workroom = 3")
  ) fails :two_sums
  expect read_as("wall - overall = 1") fails :below_zero
}

test "a line with no sum or two is refused" {
  expect read_as(
    each("17'-8'=9'", "17' -8' = 9'", "9' = 9'", "= 9'", "9' = 17' - 8'", "half an inch = 1/2")
  ) fails :no_sum
  expect read_as(each("3 surplus 2 = 5", "half often = 5")) fails :no_sum
}

test "a sum on either side of a sum is a second one" {
  text = each(
    "17' - 8' - 4 7/8 = 8' 7 1/8",
    "- 8' plus 3 = 2' 3",
    "17' - - 8' = 9'",
    "17' - 6 = 16' - 6",
    "17' - 8' = 9' = 108",
    "half of 8' + 3 = 4' 3",
    "17' - half of 8' = 13'",
    "half of half of 8' = 2'",
    "2' + 2' = half of 8'",
  )
  expect read_as(text) fails :two_sums
}

test "a length that's missing or can't be read is refused" {
  expect read_as(
    each("17' - 8' =", "17' - = 9'", "- = 9'", "half of = 3", "half = ")
  ) fails :missing_length
  expect read_as(each("17 cubits - 8' = 9'", "- -8' = 9'", "17' - 8' = -9'")) fails :garbled_length
  expect read_as(each("17' - 8' = 9' 1/3\"", "3.3 + 1 = 4")) fails :between_ticks
}

test "a sum has to come to a length" {
  expect read_as(each("8' - 17' = 9'", "- 10' 1/16 = 0")) fails :below_zero
  expect read_as("+ {Size.largest()}/16 = 1") fails :too_long
}

test "she can't carry on from nothing, or write a thirteenth line" {
  expect read(each("- 8' = 9'", "plus 1 = 1", "half = 3"), [], galley()) fails :no_lines
  line = read("1 + 1 = 2", [], galley())
  expect read("1 + 1 = 2", List.filled(11, line), galley()) == line
  expect read("1 + 1 = 2", List.filled(12, line), galley()) fails :too_many_lines
}

test "every line reads back as it's written, whatever its result" (a: u32, b: u32, hers: Length) {
  (larger, smaller) = (written(max(a, b)), written(min(a, b)))
  sum = each("{larger} - {smaller}", "{smaller} + {larger}", "half of {larger}")
  expect read_as("{sum} = {written(hers)}") == "{sum} = {written(hers)}"
}

test "no line makes it panic" (text: Text, picks: List<u8>) {
  names: List<Str> = ["the", "wall", "galley"]
  words = names + ["+", "-", " ", " ", "plus", "minus", "half", "of", "3", "'", "½", "é", "=", text]
  _ = read_as("{picks.map(pick => words[pick % words.size]).join("")}= 3") catch _ { "" }
}
