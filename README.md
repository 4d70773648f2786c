# Tape Measure Arithmetic

This drill helps an apprentice carpenter to work in feet and inches without a calculator. It draws a
small building with some dimensions marked, and asks for a missing one or for the center of a window.
Then it shows the answer on an enlarged tape, and picks out any wall that you forgot or any bad borrow.

## Running it
You need a terminal of at least 80 by 24, which you may resize at any time. Build the drill and start
it from the top of this project:

    stet build
    tmp/main --level eighths --seed 1

Both options may be left out. The level is `halves`, `eighths` or `sixteenths`, and the same seed and
level always ask the same questions. Nothing is saved.

## One question, from start to verdict
That command asks, "How wide is the galley inside, from wall face to wall face?" The plan shows a
building that's 17' 0" overall, with an 8' 0" workroom beside the galley. Its notes say that the
outside walls are 6 5/8" thick, and that the partitions are 4 7/8".

You could type the answer straight away, but you may write your working first. Take off the workroom
and both outside walls, pressing Enter after each line:

    17' - 8' = 9'
    9' - 6 5/8 = 8' 5 3/8
    - 6 5/8 = 7' 10 3/4

Now type `7' 10 3/4` as your answer, and press Enter to get the verdict:

     Tape Measure Arithmetic, in eighths                               0 of 1 right
                                                        Outside walls 6 5/8" thick
    ├──────────────────── 17' 0" ────────────────────┤  Partitions 4 7/8" thick
    │ ├─────── 8' 0" ───────┤├───── 7' 5 7/8" ─────┤ │
    │ │                     ││                     │ │  1. 17' 0" - 8' 0" = 9' 0"
    ▐██████████████████████████████████▌═══╪═══▐█████▌  2. 9' 0" - 6 5/8"
    ▐█▌                     ▒▒                     ▐█▌     = 8' 5 3/8"
    ▐█▌      Workroom       ▒▒       Galley        ▐█▌  3. - 6 5/8" = 7' 10 3/4"
    ▐█▌                     ▒▒                     ▐█▌
    ▐█▙▄▄▄▄▄▄▄▄    ▄▄▄▄▄▄▄▄▄▟▙▄▄▄▄▄▄▄▄    ▄▄▄▄▄▄▄▄▄▟█▌
    ▐█▌                                            ▐█▌
    ▐█▌                  Boat bay                  ▐█▌
    ▐████████████████████████████████▌_____▐█████████▌

    It's 7' 5 7/8". It looks like you forgot the 4 7/8" partition.


                                    ▼ 7' 5 7/8"
    │ ╵ ┃ ╵ │ ╵ │ ╵ │ ╵ │ ╵ │ ╵ │ ╵ │ ╵ ┃  ≈≈ ╵ │ ╵ ┃ ╵ │ ╵ │ ╵ │ ╵ │ ╵ │ ╵ │ ╵ │ ╵
        ┃       ╵       │       ╵       ┃  ≈≈       ┃       ╵       │       ╵
      7' 5"    1/4     1/2     3/4         ≈≈     7' 10"   1/4     1/2     3/4
                                    ┗━━━━━━━━━━━━━━━━━━━━━━━━━━━━━━━━━━━━━━━▲
                                Yours is 7' 10 3/4", 4 7/8" long: forgotten wall
    Enter next   ←→ your lines   ↑↓ the working   Tab change fractions   Esc quit

Each of your sums was right, so none has a ✗. But you left out the partition, which is now shaded, and
the tape shows how far that put you out. Press Down to step through the drill's own working, or Enter
to go on to the next question.

## Using it
| Key | What it does |
|-|-|
| Enter | Adds a line of working, or checks the answer and then goes on to the next question |
| Space | After the answer, goes on to the next question too |
| ? | Shows the answer at once, whatever you've typed, which counts as a miss |
| Up | With nothing typed, takes your last line back for editing |
| Up, Down | After the answer, steps through the drill's working, on the plan and on the tape |
| Left, Right | After the answer, steps through your lines, with your result and the right one |
| Tab | Changes to halves, eighths or sixteenths, with a new question |
| Esc | Quits |

Type a length as you would write it or say it. The tape shows how it's read before you press Enter,
and typing that can't be read is refused without counting as a miss. These are all the same:

    12' 3 1/2"      12 3 1/2      12 ft 3 8/16 in      147.5      twelve foot three and a half

Typing that has an `=` in it is a line of working, which is one sum and your own result. You may write
up to twelve. A line can add, subtract or take `half of` a length, and one that begins with a sign, or
is a bare `half`, carries on from your last result. Typing `=` alone gives that result as your answer.

Your answer alone decides the score, and no line is judged until you give it or press `?`. A wrong line
then gets a ✗, and you're told how far out it is.

In a line's sum, you may call a length that you're given by its name, as in
`overall - wall = 16' 5 3/8`.

| Name | Stands for |
|-|-|
| A room's name, as it's written on the plan | That room's inside width |
| `overall` | The building's length, from outside corner to outside corner |
| `window` | The window's width |
| `wall` or `outside wall` | One outside wall's thickness |
| `partition` | One partition's thickness |

## What's proved
These proofs start once your typing has been cut into numbers, units, names and signs, and they stop
short of the screen. Cutting it up, what each key does, and all that's drawn or said are only tested.

### Questions
- The answer follows from the question's dimensions, its wall thicknesses and any note that the window
  is centered. So does each figure in the drill's own working, and each of its lines adds up exactly.
- Splitting a length into feet, inches and a fraction, putting the fraction in lowest terms, and
  borrowing a foot all leave it the same length.

### Your answer
- In the usual forms in figures, such as `12' 3 1/2"`, `12 3 1/2`, `12'` and `147.5`, each number is
  taken as the feet, inches or fraction that it stands for.
- A dash is dropped without changing the rest, and one with a space beside it is only taken straight
  after the mark or word for feet. The other rules below for dashes, and the one for `oh`, are only
  tested.
- `half` by itself is never taken as an answer.
- Your feet and inches are added exactly. That fails only if they come to a length that's between two
  sixteenths or too large, or if a fraction divides by zero.
- The length that's read is marked right exactly when it equals the answer, and counts once. `=` alone
  is read as your last result.
- Typing that can't be read leaves the question open and the score alone. So does adding a line, or
  taking one back.

### Your lines
- A name never stands for a length that you weren't given. Looking up a stretch of the building gives
  its true length, and works exactly when that length is given. That your line then has the lengths
  that you wrote or named, in your order and with your sign, is only tested.
- Once a line has been read, it's judged wrong exactly when its result isn't what its own lengths come
  to. If a half falls between two sixteenths, either will do. No line counts as wrong while the
  question is open.
- A slip is named for a line exactly when one of the drill's slips gives that line's result.
- If your wrong answer is a line's result, your lines alone are blamed exactly when, redone, they give
  the right answer. Redoing changes nothing if every line is exactly right. How wrong lines are put
  right is only tested.
- If it's no line's result, your lines alone are blamed exactly when it's out by what redoing changes
  your last result by.

### Guesses at your mistakes
- The mistakes that are guessed at would give exactly your answer. If that's a line's result, they
  would give the redone result instead. What falls between two sixteenths may be rounded either way.
- A slip is only guessed at in a sum that gives the chance of it, such as a bad borrow where a foot has
  to be borrowed.
- No slip is guessed at in a sum that one of your lines shows done right, apart from a wall too many
  and going across the whole window.
- That a mistake is found at all is only tested. That the guess uses this question's own steps is
  checked as it runs.

## What's checked as it runs
- Each question's dimensions are checked against its building, and a question is only asked once
  its working has been found. Tests of every kind of question at every level show that one is.
- Before mistakes are named, the working behind them is checked to have each of the question's
  steps just once, with its own length, apart from the walls that it says were forgotten.

## What's only tested
- The question's words and the screen ask for the length that's marked right. A test answers thousands
  of questions from the words and the drawn characters alone. Others read back the verdict, the score
  and the working, and read the tape by counting its ticks.
- Typing is cut into the right numbers and units, lengths in words or in other forms are read rightly,
  and a length is written out as it should be.
- A bare `=` is told from a line, a line's sum and result are found, and a refusal gives its reason.
  Your lines are shown with their marks and what's said of them.
- A name is recognized and matched to its stretch of the building, which is never the one that's asked
  for. A line with names is marked and explained as it is in figures.
- While the question is open, nothing on the screen does a sum for you or hints at a line, and a plus
  never joins two lengths into one.
- Any change of size redraws the screen, with your question, lines, typing and score.
- Your lines are redone as a slow model redoes them. No borrow, carry or foot lost in halving is guessed
  at when all your lengths are accounted for.
- The mistakes that are listed below are found. The search for bad borrows is compared with trying
  every order and grouping, one by one, and every choice of lines in the order that's shown.
- What's said and marked for a mistake fits it. A test does what the words describe, and arrives at the
  answer that was typed.

## Limits and finer points

### Lengths that have two meanings
The drill picks one meaning, and shows it before Enter.
- A number alone is inches, so `12 1/2` is 12 1/2". Two whole numbers are feet and inches, so `12 6`
  and `twelve six` are 12' 6", but `twenty six` is 26" and never 20' 6".
- In words, `one forty-seven` is 147" and `one oh five` is 105", but `two ten` and `two eleven` are
  feet and inches. So `one ten and a half` is 1' 10 1/2", and never 110 1/2".
- A fraction straight after the feet is of an inch, so `12' 1/2` is 12' 0 1/2". The exception is the
  spoken `12 feet and a half`, which is 12' 6" as in everyday English.

One length is always shown in its usual form, even if that halves or carries for you. So `135/2` shows
as 5' 7 1/2", and `8' 13 1/4` as 9' 1 1/4".

### Typing that's refused
The drill can't read `twelve point five`, `twelve and six`, `5 over 8`, `seven foot inch and a half` or
`two thirty-seconds`. It also refuses typing that could be misread.
- A length can't begin or end with a dash, or have one just before twelve or more inches in figures,
  as `17'-13 1/4` does.
- A dash can't have a space beside it, as in `90 - 1/8`, unless it follows feet that are marked as
  feet, as in `7' - 5 7/8"`.
- An answer can't be just `half` or `half of`.
- Hundreds can't be said with `oh`, as in `seven oh five`, unless they begin with `one` or are marked
  as inches.

### Signs and names
- A sign is `plus`, `minus`, or a `+` or `-` that begins the line or has a space on each side.
- Typing with no `=` is always an answer, so `17' - 6` is 17' 6", and is scored as that.
- `+` and `plus` are never part of a length. So `8' + 13 1/4` is only the start of a line, and is
  refused as an answer. If a refused answer has a sign in it, you're reminded that a line needs `=`
  and your result.
- Capitals don't matter in a name, and `the` may come first.
- A name is one whole length, on either side of a sign or after `half of`. Your result, and an answer,
  are never names.
- A name can only be used if the plan or its notes give its length. So the one that you're asked for
  is refused, and so is any other that isn't in this building or has no dimension, whether or not you
  could have worked it out.
- Each name is shown in figures, and the line is marked just as if you'd typed those. Up brings it
  back as you typed it.

### How your lines are judged
Each line is judged by the lengths that are written in it, so an error that's carried forward is blamed
once. A slip in borrowing, carrying or halving is named if that one slip gives exactly your result. If
a half falls between two sixteenths, either will do.

If a wrong answer is the result of one of your lines, they're redone with right arithmetic. A length
that equals an earlier line's result is taken to be the latest such result, even if you meant a length
on the plan, and called it by its name.
- If that gives the right answer, only your marked lines are blamed.
- Otherwise the redone result is explained as a bare answer is, below. But no borrow, carry or foot
  lost in halving is guessed at if every length in your sums is on the plan, in its notes or an
  earlier result.
- So a wrong line and a forgotten wall may both be named, where it's the two together that give your
  answer.
- If nothing explains it, you're told that your lines don't lead to what was asked.

If a wrong answer is no line's result, but is out by just what redoing changes your last result by, in
the same direction, only your marked lines are blamed. Any other is explained as a bare one, besides
your marked lines. So a wall that's in your lines may still be called forgotten, as when you add up
the walls and never take them off, or take one off and add the other.

No slip is ever guessed at in a sum that one of your lines shows done right, though another sum that
gives your answer may be named. You may still be told that you did it again, by counting a wall too
many or going across the whole window. A wrong line is marked and explained whatever the others show.

### Which mistakes are picked out from a bare answer
- Any of the working's walls are found if you forget them.
- A bad borrow from the feet is taking the foot as ten inches, not taking it off the feet, or taking
  the smaller inches from the larger. It's found if it's made once or at every chance, with the
  working's steps in any order and grouping. For a centered window, it's also found in taking one wall
  off the distance from the corner.
- In the order that's shown, one kind of bad borrow from the feet is also found if it's made at only
  some of its chances.
- Forgotten walls are found together with one bad borrow, in any order and grouping, or with a bad
  borrow at every chance in the order that's shown.
- Taking the smaller from the larger in each column, with the fractions as a column of their own, is
  found in the order that's shown. That includes a sum where only the fraction needs a borrow, and
  there you're told to borrow an inch. By itself it's found at any of its chances, and is named before
  forgotten walls with a bad borrow, though not before forgotten walls alone. With forgotten walls,
  it's found once or at every chance.
- A bad carry, a lost inch, a wall too many or the wrong way, or a slip over the window or the halving
  is found when it's the only kind of mistake and the steps are in the order that's shown. It has to be
  made once or at every chance, and not in between.

Anything else may get "Yours isn't one of the usual slips." That includes two different bad borrows
in one answer, a borrow that goes wrong at only some of its chances in another order, and a sum that
uses other lengths than the working does. Two different bad borrows go unexplained about two times
in three. No more slips are guessed from a bare answer, since each would let more stray numbers be
blamed on one. In the longest workings, those above already account for about one in five of the
numbers from a foot short to two feet long. Write your working, and each line is marked by itself.

A slip's name is only what it looks like. Where two mistakes give the same number, the simpler is
named, so it may not be the one that you made.
