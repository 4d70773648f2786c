# Notes

## Rules that must always hold
1. I can work out every length that I'm asked for from what's on the screen.
2. A right answer is accepted however I write it, and a wrong one never is. Typing that can't be read
   as a length, which README.md lists, never counts against me.
3. The program's own arithmetic is exact to the sixteenth. Nothing is ever rounded.
4. If I forget a wall or borrow badly from the feet, it's picked out, within README.md's limits.
5. I'm only told of slips that give exactly what I typed, in that line or as my answer.
6. No slip is guessed at in a sum that one of my lines shows done right. A wrong line is no guess, so
   it's marked and its slip is named, even if another line has that sum right.
7. While a question is open, the drill never does a sum for me, such as adding the lengths around a
   plus, or hints whether a line is right. Showing one length in its usual form isn't a sum.
8. A line with names in it is marked and explained just as it would be in figures.
9. Resizing never loses my question, lines, typing or score.

## Other rules

### Questions
- Every question is measured from west to east, and has at least one wall in its working. Wall
  thicknesses are given in the notes beside the plan, which isn't to scale.
- A centered window is always measured from the inside of the wall, so that the outside walls count.
- The first question is a room's inside width. After that, all eight kinds come up in each round.
- A level gives the finest fractions on the plan. Halving may leave a finer one in the answer.
- There's one try at each question. Tab drops an open question without counting it.
- On a terminal smaller than 80 by 24, the drill waits and shows no question.

### Reading a length
- A length is refused if it falls between two sixteenths, as 3 1/3" does, or if it's negative, has a
  comma between digits, or has more than sixteen decimal places before its trailing zeros. So is a
  length that's too large, or a sum that would come to one.
- A number word just before a fraction's name is the top of that fraction, so `twenty five eighths`
  is 20 5/8".
- The inches after a dash count with their fraction. So `100-6` is 100' 6", but `7'-25/2` is refused
  as twelve or more.
- `zero` is the same as `oh`, and `one hundred oh five` is the same as `one oh five`.
- The reminder about `=` also comes for a `+` or `-` that's short of a space, as in `8'+13` or `17'-13`.

### Guesses at her mistakes
- If several orders give her answer, the one that's shown is named first, then all that comes off
  added up first, and then like with like, the largest first. So the subtraction that's quoted may
  not be the one that she wrote.
- If two fractions are half an inch apart, taking the smaller from the larger gives the same result as
  borrowing an inch and not taking it off. The first is named, unless a foot is needed too.
- Two walls of the same thickness can't be told apart by her answer, so it says "one of" them and
  shades either.
- If she has an odd sixteenth to halve, her mistake is recognized whichever way she rounded, in a bare
  answer or in a line.
- A right addition rules out a guess at that sum either way around.

### Her lines of working
- A sign after the `=` is a second sum, so `17' - 6 = 16' - 6` is refused. So is a second `=`.
- Halving is `half of` a length, or `half` with nothing else before the `=`. Anywhere else, `half` is
  the fraction, so `half + 3` and `half of an inch + 3` both add 1/2" to 3".
- The long room in front has no dimension of its own. So its name can only be used where there's just
  one room behind it, which is as wide, and that room's width is given.
- The example of a name is the same in every question, and has no result.
- Once the question is answered, her lines are shown beside the plan, from the first that's wrong if
  they don't all fit. The drill's own working takes their place while she steps through it.
- The verdict says what's wrong with each line if there's room, and otherwise gives just their
  numbers. It leaves out the halves between sixteenths last. Stepping to a line always says it all.
- If a half falls between two sixteenths and her result is neither, it's measured from the nearer.
- Her lines are redone exactly, even through a half sixteenth or a total below zero. If they end
  between two sixteenths, that isn't the right answer, and the one nearer to hers is explained.
  If that one is the answer, she's told that her lines don't lead to it.
- If no line is wrong, and only rounding a half put her out, she's told so.
