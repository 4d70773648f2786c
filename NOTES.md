# Notes

## Open questions about the spec
- Some ways of saying a length have two meanings. The program picks one, and shows how it reads the
  answer before she presses Enter:
  - A number alone is inches, so `12 1/2` is 12 1/2". Two whole numbers are feet and inches, so
    `12 6` and `twelve six` are 12' 6", but `twenty three` is 23".
  - A fraction straight after the feet is of an inch, so `12' 1/2` is 12' 0 1/2". The exception is
    the spoken `12 feet and a half`, which is 12' 6" as in everyday English.
- A wrong number can't show what she was thinking. The program names the simplest slip that gives
  exactly her number, and says only that it looks like that slip.

## Rules that must always hold
1. I can work out every length that I'm asked for from what's on the screen.
2. A right answer is accepted however I write it, and a wrong one never is.
3. The program's own arithmetic is exact to the sixteenth. Nothing is ever rounded.
4. If I forget a wall or borrow badly from the feet, it's picked out.
5. I'm only told of a slip that would give exactly the answer I typed.
6. Typing that can't be read as a length never counts against me.
