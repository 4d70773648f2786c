import ./reading { read }

fn after(slip: Slip, before: Str, operation: Operation, part: Part, amount: Str) -> Text? {
  total = try slip.result(read(before), Move { operation, part, amount: read(amount) })
  length.written(Length(total))
}

test "each bad borrow gives what it would on paper" {
  expect after(:borrowed_ten, "12 3", :subtract, :room, "4 7 1/2") == `7' 5 1/2"`
  expect after(:foot_kept, "12 3", :subtract, :room, "4 7 1/2") == `8' 7 1/2"`
  expect after(:never_borrowed, "12 3", :subtract, :room, "4 7 1/2") == `8' 4 1/2"`
  expect after(:inch_kept, "12 3", :subtract, :room, "4 7 1/2") == `7' 8 1/2"`
}

test "a fraction alone can make a borrow from the feet necessary" {
  expect after(:foot_kept, "12 6 1/4", :subtract, :outside_wall, "6 1/2") == `12' 11 3/4"`
}

test "nobody borrows ten inches where ten wouldn't be enough" {
  expect after(:borrowed_ten, "12 0", :subtract, :room, "4 11") is none
}

test "the other slips give what they would on paper" {
  expect after(:foot_not_carried, "5 8", :add, :room, "3 7") == `8' 3"`
  expect after(:carried_ten, "5 8", :add, :room, "3 7") == `9' 5"`
  expect after(:inch_not_carried, "5 1 3/4", :add, :room, "3 1 1/2") == `8' 2 1/4"`
  expect after(:stopped_at_edge, "5 1", :add, :half, "1 6") == `5' 1"`
  expect after(:whole_window, "5 1", :add, :half, "1 6") == `8' 1"`
  expect after(:extra_wall, "5 11", :subtract, :partition, "4 1/2") == `5' 2"`
  expect after(:wall_reversed, "5 6", :subtract, :partition, "4 1/2") == `5' 10 1/2"`
  expect after(:odd_foot_dropped, "11 4", :halve, :half, "5 8") == `5' 2"`
}

test "a sum with nothing to borrow or carry has no slips" {
  slip = each(Slip.all)
  expect after(slip, "12 7 1/2", :subtract, :room, "4 7 1/2") is none
  expect after(slip, "12 7 1/2", :add, :room, "4 4 7/16") is none
  expect after(slip, "12 7", :halve, :half, "6 3 1/2") is none
}

test "a borrow, a carry and a lost foot are captioned as their kind, and no other slip is" {
  slip = each(Slip.all)
  expect (slip.label == "bad borrow") == (slip.kind is :foot_borrow | :inch_borrow)
  expect (slip.label == "bad carry") == (slip.kind is :carry)
  expect (slip.label == "lost a foot") == (slip.kind is :halving)
}
