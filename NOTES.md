# Notes

## Open questions about the spec
- Some ways of saying a length have two meanings. The program picks one, and shows how it reads the
  answer before she presses Enter:
  - A number alone is inches, so `12 1/2` is 12 1/2". Two whole numbers are feet and inches, so
    `12 6` and `twelve six` are 12' 6", but `twenty three` is 23".
  - A fraction straight after the feet is of an inch, so `12' 1/2` is 12' 0 1/2". The exception is
    the spoken `12 feet and a half`, which is 12' 6" as in everyday English.
- A wrong number can't show what she was thinking. The program names the simplest slip that gives
  exactly her number, and says only that it looks like that slip.

## Rules that must always hold
1. I can work out every length that I'm asked for from what's on the screen.
2. A right answer is accepted however I write it, and a wrong one never is.
3. The program's own arithmetic is exact to the sixteenth. Nothing is ever rounded.
4. If I forget a wall or borrow badly from the feet, it's picked out.
5. I'm only told of a slip that would give exactly the answer I typed.
6. Typing that can't be read as a length never counts against me.

## Other rules
- Every question is measured from west to east, and has at least one wall in its working. Wall
  thicknesses are given in the notes beside the plan, which isn't to scale.
- The first question is a room's inside width. After that, all eight kinds come up in each round.
- A length that falls between two sixteenths, such as 3 1/3", is refused and doesn't count as a
  miss. So is a negative one, or one with a comma between digits.
- A number word just before a fraction's name is the top of that fraction, so `twenty five eighths`
  is 20 5/8".
- There's one try at each question. Tab drops an open question without counting it.
- A bad borrow from the feet is looked for in every order and grouping of the working's steps, and
  for the center of a building's only room, in half the overall length less one wall. Other slips
  are looked for in the order that's shown, and with all that comes off added up first.
- Forgotten walls are found together with a bad borrow from the feet, but other slips only alone.
- Two walls of the same thickness can't be told apart by her answer, so it says "one of" them and
  shades either.
- If her mistake leaves an odd sixteenth to halve, it's recognized whichever way she rounded.
- On a terminal smaller than 80 by 24, the drill waits and shows no question.
