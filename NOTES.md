# Notes

## Open questions about the spec
- Some ways of saying a length have two meanings. The program picks one, and shows how it reads the
  answer before she presses Enter:
  - A number alone is inches, so `12 1/2` is 12 1/2". Two whole numbers are feet and inches, so
    `12 6` and `twelve six` are 12' 6", but `twenty three` is 23".
  - In words, `one forty-seven` is 147" and `one oh five` is 105", but `two ten` and `two eleven`
    are feet and inches.
  - A fraction straight after the feet is of an inch, so `12' 1/2` is 12' 0 1/2". The exception is
    the spoken `12 feet and a half`, which is 12' 6" as in everyday English.
- A wrong number can't show what she was thinking. The program names the simplest slip that gives
  exactly her number, and says only that it looks like that slip.
- Rule 4 can't be met for every way of going wrong, since each one that's added lets more stray
  numbers be blamed on a slip. README.md lists those that are found. In the longest workings, they
  account for about one in five of the numbers from a foot short to two feet long. Should more be
  found, at the cost of more wrong guesses? The chief ones that are missed:
  - Two different bad borrows in one answer. About two in three of these get no explanation.
  - Taking the smaller from the larger in three columns, in another order than the one that's shown.
    Finding it would raise that one in five to over one in four.
- Should more ways of speaking be read? `twelve point five`, `twelve and six`, `5 over 8`,
  `seven foot inch and a half` and `two thirty-seconds` are refused, and don't count as a miss.

## Rules that must always hold
1. I can work out every length that I'm asked for from what's on the screen.
2. A right answer is accepted however I write it, and a wrong one never is.
3. The program's own arithmetic is exact to the sixteenth. Nothing is ever rounded.
4. If I forget a wall or borrow badly from the feet, it's picked out.
5. I'm only told of a slip that would give exactly the answer I typed.
6. Typing that can't be read as a length never counts against me.

## Other rules
- Every question is measured from west to east, and has at least one wall in its working. Wall
  thicknesses are given in the notes beside the plan, which isn't to scale.
- A centered window is always measured from the inside of the wall, so that the outside walls count.
- The first question is a room's inside width. After that, all eight kinds come up in each round.
- A length that falls between two sixteenths, such as 3 1/3", is refused and doesn't count as a
  miss. So is a negative one, one with a comma between digits, or one with more than sixteen decimal
  places before its trailing zeros.
- A number word just before a fraction's name is the top of that fraction, so `twenty five eighths`
  is 20 5/8".
- A dash or a plus only joins the parts of a length, and no sum is worked out, so `100 + 6` is
  100' 6".
- A level gives the finest fractions on the plan. Halving may leave a finer one in the answer.
- Once a question is answered, Space goes on to the next, as Enter does.
- There's one try at each question. Tab drops an open question without counting it.
- If several orders give her answer, the one that's shown is named first, then all that comes off
  added up first, and then like with like, the largest first. So the subtraction that's quoted may
  not be the one that she wrote.
- Two walls of the same thickness can't be told apart by her answer, so it says "one of" them and
  shades either.
- If her mistake leaves an odd sixteenth to halve, it's recognized whichever way she rounded.
- On a terminal smaller than 80 by 24, the drill waits and shows no question.
