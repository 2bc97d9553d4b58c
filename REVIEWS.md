# Reviews

## 2027-01-07, after plenaries (6cd2735)
One bug was found, and it's about time. No run broke a rule in NOTES.md, lost a file or crashed.

### Bug: withdrawals alone are slow if the saved program has an unplaced talk
**Input.** There are 20 rooms of 100 seats, and 25 slots of 45 minutes, five a day. T0 to T999 last 20 minutes each, with no speakers, topics or marks. The file for `--keep` has them two to a session, which fills the grid. It also has a 45-minute talk U, as unplaced. Delete T0 from talks.csv, and revise with the default options.

**Right answer.** "T0 withdrawn from …" and no other change, in under a second, since README.md says "Withdrawals alone take under a second". No talk may move for U, and no gap holds it. Without U, the run takes 0.03 seconds.

**What it did.** It gave that answer after 25 seconds, on four cores. Any conference with more talks than space has such a row. Other runs with one unplaced talk:

| Talks | Change to the input | Seconds |
|-|-|-|
| 210 | One withdrawal | 2.4, against under 0.1 with none unplaced |
| 957 | One withdrawal | 40, against 0.1 |
| 874, with plenaries | One withdrawal | 45, against under 0.1 |
| 2,001, of 45 minutes, in 2,000 sessions that hold one each | None, and CHANGES said "None." | 143 |

### For the owner to decide
Each of these was seen, follows the rules as they're written, and could hurt an organizer.

1. **A keynote that was once left out stays out.** With two rooms and two one-hour slots, A and B are saved in Hall, one in each slot, and the plenary K as unplaced. A revision leaves K out, with "no free time was found", though half the grid is free. Deleting K's saved row gets it placed, by moving one talk. README.md gives that advice only for a withdrawn talk.
2. **A heading that's nearly right is ignored, with no warning.** Under `Plenary?`, a keynote marked `yes` ran against another talk. Under `Fixed?`, a promised talk was moved. Both runs exit with 0.
3. **`--save` without `--keep` replaces a published program.** Its places and its `fixed` promises are lost, with exit code 0 and no CHANGES.
4. **A new keynote may get the smallest room while the biggest is closed.** One that 90 people marked joined a talk in a 10-seat room, "80 seats short", beside a closed hall of 100. Moving that one talk would have seated everyone.
5. **A fixed ordinary talk has a keynote dropped,** if the keynote isn't fixed and has no other slot. CHANGES lists it. This is NOTES.md's first open question.
6. **A short plenary closes the other rooms for all of a long slot.** With one slot from 09:00 to 17:00 and two rooms, a 30-minute keynote left 7 of 14 talks out.
7. **One person under two names can be booked wrongly, with no warning.** "Ann Lee" was set against "Ann Lee PhD" and against "Ann Lee Bo Chen", and "Bo" against "Ann Lee (Bo/Cy)". "Dr. Ann Lee" was booked when "Ann Lee" couldn't come. README.md names all four.
8. **A tight grid may lose a talk that could fit.** That happened in 2 of 120 conferences that were built from a full program. Another seed mended one, of 39 talks. The other, of 54, still lacked a talk at `--effort 100`.

### What was tried
- About 800 random conferences of 3 to 8 talks, each revised up to twice, with plenaries, fixed talks, lost rooms, changed lengths, and slots that touch or meet at midnight. A separate checker agreed on the rules, refused promises, closed rooms, CHANGES, early starts and exit codes. A search of every placing, cut off at 4,000 steps, never left out or moved fewer talks.
- Those 120 conferences, of 12 to 107 talks, planned afresh and then revised to clear a slot for a new plenary. No revision was worse than the known answer.
- 4,000 inputs with odd text (quotes, line breaks, control characters, invisible marks, other scripts) and all four separators. The 1,645 that were accepted were saved, revised with no change, and saved again as the same bytes.
- Saving through a link, onto a link to an input file, to a folder and to standard output. A full or closed output. Keeping from a pipe, an empty file and a file cut short. No rooms, no slots, the years 0000 and 9999, and the options' limits.
