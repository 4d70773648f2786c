# Reviews

The bugs in these two reviews have been fixed, and the owner has settled their questions. README.md
says what holds today.

## 2027-01-07, at 877fcca
I typed into the built program on a real terminal: lengths in odd forms, names that can and can't be
used, lines taken back and edited, the largest lengths, a 200 KB paste, and about thirty resizes. In
tests that I didn't commit, I answered 7,500 questions from the screen alone, explained about 1,200
wrong answers to each of 48 questions, and wrote about 7,500 workings in random orders, with slips
and forgotten walls. Those tests found only the first gap below.

### Bugs
1. **Making a wide terminal narrower panics, and freezes the drill.**
   - Input: run `tmp/main --level eighths --seed 1` at 120 by 40, and resize it to 80 by 24 in one
     step, as when a maximized window is restored.
   - Right: the question is redrawn and she carries on, since README.md allows any terminal of at
     least 80 by 24.
   - Seen: the plan is cut off, above "A bug stopped the last change". The panic is `Requires at
     src/view.stet:86 (draw: require size.0 >= min_columns and size.1 >= min_rows)`. Typing, Enter,
     `?`, Tab and even Esc then do nothing. Going back to the old size revives it, with her lines.
     Ctrl-C quits, and loses her score.
   - It also happens from 106 columns to 80, 120 to 95, and 200 to 175 or 100. It doesn't from 105 to
     80, 120 to 96 or 200 to 177, or when the new size is under 80 by 24.
2. **An addition is done for her while the question is open.**
   - Input: in the same question, without Enter, type `8' + 13 1/4 + `, as she would on the way to a
     third length. Or type `8'+13 1/4`, `8' +13 1/4` or `8' + 13 1/4 - `, with that last space.
   - Right: 9' 1 1/4" isn't shown, as it isn't for `8' + 13 1/4`. Rule 7 in NOTES.md says that the
     drill never does a sum for her. She only learns that a sign needs its spaces, or that a line has
     one sum, when Enter refuses the line.
   - Seen: "▼ reads as 9' 1 1/4"", with the foot carried and the tape moved there. The tape stays
     there if she deletes back to `8' + 13 1/4`. A line does it too: `overall - 8'+13 1/4 = 1` reads as
     17' 0" - 9' 1 1/4" = 1".

### For the owner to decide
README.md or NOTES.md allows each of these, but they could mislead her. Unless it says otherwise, the
question is the first of `--level eighths --seed 1`.
- **A length on the plan is mistaken for an earlier result, even when she calls it by name.** In the
  fourth question of `--level halves --seed 330`, write `kitchen + wall = 8' 4`,
  `+ partition = 8' 8 1/2`, `+ wall = 9' 3`, `+ bath = 18' 6` and `=`. Her method is right, and line
  1 is her only slip. But the bath is 9' 3" too, so she's also told "Your lines don't lead to what was
  asked". That came up in 2 of the 7,500 workings. Should a name always mean the plan's length? That
  would bend rule 8.
- **Walls that are in her lines can still be called forgotten.** Write `overall - wall = 17' 6 5/8`,
  `- wall = 17'` and `- partition = 16' 7 1/8`, take off the workroom in your head, and answer
  `8' 7 1/8`. Line 1 is marked, and is the whole error. But she's also told that she forgot both
  outside walls, and they're shaded. She's told the same if her lines take one wall off and add the
  other. Should her lines rule that guess out?
- **A right answer, said aloud, can count as a miss.** `one ten and a half` is 1' 10 1/2" and never
  110 1/2", though `one twelve` is 112". `twenty six` is never 20' 6", and `seven oh five` is 705"
  and never 7' 5". The lengths that she may mean are all usual answers. The reading is shown before
  Enter. Should these be refused instead?
- **A subtraction with no `=` can cost her the question.** Enter on `17' - 8` is a miss, as 17' 8",
  while `17' - 8'` is refused at no cost. Should a minus with a space on each side be asked about?
- **A room's name is refused unless its width is given,** though the ticket says "any room's name".
  So `boat bay` and `window` are refused here. That keeps the answer hidden, and is already the open
  question in NOTES.md.

## 2027-01-07, at c1a9978
The code is as it was in the review above, so its two bugs are still open. I looked where it didn't.
In the built program, I tried editing keys, pasted lines, Ctrl-Z and `fg`, changes of height, other
terminal types and locales, and bad flags. In tests that I didn't commit, I wrote up to twelve random
lines for each of 4,320 questions, stepped through every line and step, and checked the words and
both pointers on the tape. Those found no bug. Then I worked questions by five bad habits, each
modeled apart from the drill's own slips, which found the bug and the second gap below.

### Bugs
1. **Taking the smaller from the larger in each column often isn't picked out, or is blamed on walls
   that she remembered.**
   - Input: run `tmp/main --level eighths --seed 11`, which has 8' 10 3/8" overall and 7 5/8" walls.
     In the order that's shown, take the smaller from the larger in every column: 8' 10 3/8" - 7 5/8"
     makes 8' 3 1/4", and 7 5/8" off that makes 8' 4 3/8". Answer `8' 4 3/8`.
   - Right: she's told of that slip. README.md lists "taking the smaller from the larger with the
     fractions as a column of their own … in the order that's shown" as picked out, so rule 4 covers
     it. Her second sum is also a bad borrow from the feet, which SPEC.md asks for.
   - Seen: "Yours isn't one of the usual slips." Written as the line `overall - wall = 8' 3 1/4`, her
     first sum is marked, but no slip is named for it.
   - With `--level eighths --seed 4`, the same habit gives `9' 3 5/8`, with every wall taken off. She's
     told "you forgot the shaded walls", and both partitions are shaded.
   - I answered the first question of seeds 1 to 100 this way, in eighths and in sixteenths. Of those
     200 answers, 67 got no explanation, and 44 were said to have forgotten walls. All 67, and 38 of
     the 44, have a sum in which the fraction needs a borrow but the feet don't.

### For the owner to decide
Unless it says otherwise, the question is the first of `--level eighths --seed 1`.
- **She can be blamed for a sum that she wrote, and got right.** Write `overall - wall = 16' 5 3/8`,
  borrow ten inches for the next wall in your head, and answer `7' 3 7/8`. She's told that she
  "borrowed 10 inches for a foot in 17' 0" - 6 5/8"", which is beside the plan as her line 1, unmarked.
  Miscopying the 8' workroom as `7'`, in four right lines, gets that sum blamed too. README.md allows
  both, as they're explained like a bare answer. Should a sum that her lines show done right be ruled
  out?
- **Some slips are found once or at every chance, but not in between.** With
  `--level sixteenths --seed 1`, borrowing an inch without taking it off is named for `9' 9` (once) and
  `10' 0` (all four times), but not for `9' 10` or `9' 11`. Bad carries are the same. So is adding both
  outside walls but taking off the partition, which gives `9' 8 3/8` in the usual question. README.md
  says that each is picked out "when it's the only kind of mistake". Should it be, or should README.md
  give this limit?
- **Two small slips of the hand cost her the question.** After a line, the hint says that `half`
  carries on from her last result, but Enter on `half` without its `=` is a miss, as 1/2". And `?`
  gives up at once, even after the right answer, as in `7' 5 7/8?`. On a US keyboard it's Shift and the
  `/` that she types in every fraction. Should a bare `half` be refused, and `?` wait until nothing is
  typed?
- **A fraction can do her halving.** Before Enter, `135/2` shows "reads as 5' 7 1/2"", and it's taken
  as that length. Rule 2 asks for that, and rule 7 is against it. Which comes first?
