# Tape Measure Arithmetic

A feet-and-inches drill for an apprentice carpenter. It draws a small building with some dimensions
marked, and asks for a missing one or for the center of a window. The answer appears on an enlarged
tape, beside its working, with any forgotten wall or bad borrow picked out.

    stet build
    tmp/main
    tmp/main --level sixteenths --seed 4

It needs a terminal of at least 80 by 24. `--level` is `halves`, `eighths` or `sixteenths`, and the
same `--seed` and level ask the same questions. Nothing is saved.

Type a length as you would write it or say it. These are all the same:

    12' 3 1/2"      12 3 1/2      12 ft 3 8/16 in      147.5      twelve foot three and a half

| Key | What it does |
|-|-|
| Enter | Checks the answer, and then goes on to the next question |
| ? | Shows the answer, which counts as a miss |
| Up, Down | Steps through the working, on the plan and on the tape |
| Tab | Changes to halves, eighths or sixteenths, with a new question |
| Esc | Quits |

## What's proved
- A question's answer follows from its dimensions and notes: every building that agrees with them
  has that length there. The same goes for each running total in the working, so none is rounded.
- Once typing has been read as a length, it's marked right exactly when it equals the answer.
  Typing that can't be read leaves the question open and the score alone.
- A number of feet or inches, with its fraction, is turned into sixteenths exactly. It's refused
  only if it falls between two sixteenths, is too large or divides by zero.
- Splitting a length into feet, inches and a fraction, putting the fraction in lowest terms, and
  borrowing a foot all leave it the same length.

## What's checked as it runs
- Each question's dimensions are checked against its building, and a question is only asked once
  its working has been found. Tests of every kind of question at every level show that one is.
- A slip is only named if doing the working again with that slip gives the answer that was typed.

## What's only tested
- That the screen shows those dimensions in the right places. A test answers thousands of questions
  from the drawn characters alone, and another reads the tape by counting its ticks.
- Finding the numbers and units in what's typed and adding its feet to its inches, and the text that
  a length is written as.
- That forgotten walls and bad borrows are found, and what's said about them.
