# Reviews

## 2027-01-07, after plenaries (6cd2735)
One bug was found, and it's about time. No run broke a rule in NOTES.md, lost a file or crashed.

### Bug: withdrawals alone are slow if the saved program has an unplaced talk
**Input.** There are 20 rooms of 100 seats, and 25 slots of 45 minutes, five a day. T0 to T999 last 20 minutes each, with no speakers, topics or marks. The file for `--keep` has them two to a session, which fills the grid. It also has a 45-minute talk U, as unplaced. Delete T0 from talks.csv, and revise with the default options.

**Right answer.** "T0 withdrawn from …" and no other change, in under a second, since README.md says "Withdrawals alone take under a second". No talk may move for U, and no gap holds it. Without U, the run takes 0.03 seconds.

**What it did.** It gave that answer after 25 seconds, on four cores. Any conference with more talks than space has such a row. Other runs with one unplaced talk:

| Talks | Change to the input | Seconds |
|-|-|-|
| 210 | One withdrawal | 2.4, against under 0.1 with none unplaced |
| 957 | One withdrawal | 40, against 0.1 |
| 874, with plenaries | One withdrawal | 45, against under 0.1 |
| 2,001, of 45 minutes, in 2,000 sessions that hold one each | None, and CHANGES said "None." | 143 |

### For the owner to decide
Each of these was seen, follows the rules as they're written, and could hurt an organizer.

1. **A keynote that was once left out stays out.** With two rooms and two one-hour slots, A and B are saved in Hall, one in each slot, and the plenary K as unplaced. A revision leaves K out, with "no free time was found", though half the grid is free. Deleting K's saved row gets it placed, by moving one talk. README.md gives that advice only for a withdrawn talk.
2. **A heading that's nearly right is ignored, with no warning.** Under `Plenary?`, a keynote marked `yes` ran against another talk. Under `Fixed?`, a promised talk was moved. Both runs exit with 0.
3. **`--save` without `--keep` replaces a published program.** Its places and its `fixed` promises are lost, with exit code 0 and no CHANGES.
4. **A new keynote may get the smallest room while the biggest is closed.** One that 90 people marked joined a talk in a 10-seat room, "80 seats short", beside a closed hall of 100. Moving that one talk would have seated everyone.
5. **A fixed ordinary talk has a keynote dropped,** if the keynote isn't fixed and has no other slot. CHANGES lists it. This is NOTES.md's first open question.
6. **A short plenary closes the other rooms for all of a long slot.** With one slot from 09:00 to 17:00 and two rooms, a 30-minute keynote left 7 of 14 talks out.
7. **One person under two names can be booked wrongly, with no warning.** "Ann Lee" was set against "Ann Lee PhD" and against "Ann Lee Bo Chen", and "Bo" against "Ann Lee (Bo/Cy)". "Dr. Ann Lee" was booked when "Ann Lee" couldn't come. README.md names all four.
8. **A tight grid may lose a talk that could fit.** That happened in 2 of 120 conferences that were built from a full program. Another seed mended one, of 39 talks. The other, of 54, still lacked a talk at `--effort 100`.

### What was tried
- About 800 random conferences of 3 to 8 talks, each revised up to twice, with plenaries, fixed talks, lost rooms, changed lengths, and slots that touch or meet at midnight. A separate checker agreed on the rules, refused promises, closed rooms, CHANGES, early starts and exit codes. A search of every placing, cut off at 4,000 steps, never left out or moved fewer talks.
- Those 120 conferences, of 12 to 107 talks, planned afresh and then revised to clear a slot for a new plenary. No revision was worse than the known answer.
- 4,000 inputs with odd text (quotes, line breaks, control characters, invisible marks, other scripts) and all four separators. The 1,645 that were accepted were saved, revised with no change, and saved again as the same bytes.
- Saving through a link, onto a link to an input file, to a folder and to standard output. A full or closed output. Keeping from a pipe, an empty file and a file cut short. No rooms, no slots, the years 0000 and 9999, and the options' limits.

## 2027-01-07, a second look (a076b78)
The code is the same, so the bug above is still open. One more was found. No run crashed, or was seen to break one of NOTES.md's numbered rules.

### Bug: `--effort 0` moves published talks for a new one, if there's a plenary that isn't fixed
**Input.** There's one room, Hall, and two slots on 2027-03-04, 09:00-10:00 and 10:30-11:30. K is a plenary of 60 minutes, A lasts 20 and N lasts 30. They have no speakers, topics or marks. Revise this program with `--effort 0`, so that N is new:

    id,date,start,room,fixed
    K,2027-03-04,09:00,Hall,
    A,2027-03-04,10:50,Hall,

**Right answer.** A stays at 10:50, N is unplaced, CHANGES says "None." and the exit code is 1. README.md says "With `--effort 0`, a talk that could stay in its old place never makes way for another." That's the answer if K is ordinary, or fixed.

**What it did.** It exited with 0, and said:

    A moved from Thu 2027-03-04 10:50, Hall to Thu 2027-03-04 10:30, Hall.
    N added at Thu 2027-03-04 10:55, Hall.

It also moves talks that weren't in the way. Take 6 rooms and 10 slots of 95 minutes, with four 20-minute talks in each session, and a keynote in a slot of its own. Withdraw the second talk of 20 sessions, and the fourth of one of those, and add a talk of 45 minutes. `--effort 0` moved **39** talks, where it should move none. The default effort moved one.

### For the owner to decide
Each of these was seen, is allowed by README.md or NOTES.md, and could hurt an organizer.

1. **A talk that 90 people marked may be left out for one that nobody did.** One room has two one-hour slots on each of six days, and each day has three one-hour talks. P (90 marks) can only have the morning, X (100) either slot, and Y (none) only the afternoon. The best program leaves out every Y. With 9 seeds of 10, it left out at least one P, and `--effort 1000` was no better.
2. **A slip in the input erases published places,** when `--keep` and `--save` name one file, as in README.md. With talks.csv cut from 200 rows to 100, the run exited with 0 and listed the rest as withdrawn. Once the file was restored, 16 of them came back in other places. A mistyped slot end likewise saves its talks as unplaced. No copy of the old program is kept.
3. **Saving loses what was typed into the saved file.** An added column, `chair`, was gone after a revision. So was a `yes` written under `fixed` while a revision was running. Both runs exited with 0.
4. **Losing the biggest room drops the most wanted talks.** Without Main Hall, example/ drops all six of that room's talks, with 9 to 11 marks each, and keeps one with 3. Moving few talks outranks marks.
5. **Marks that spill into unnamed columns are lost, with no warning.** Under the heading `attendee,talks,,`, the row `p,A,B,` marks only A. A spreadsheet pads the heading that way if each mark has its own cell.
6. **Two talks may clash in an almost empty day.** With two rooms and one slot from 09:00 to 17:00, two 30-minute talks on different topics both started at 09:00. Each had 100 marks, and 40 people had marked both.
7. **"Wang Wei" is set against "Wei Wang", with no warning.** README.md's list of missed look-alikes doesn't have this one.
8. **Talks whose speaker is "TBA" can't run at the same time.** Two of three were left out beside two free rooms, with "no free time was found".

### What was tried
- 1,200 random conferences, each revised twice. A separate checker agreed with GRID, SESSIONS, session names, seats short, clashes, speakers to check and the summary. The 600 with no plenary gave the same reports, saved rows and exit codes as the build from before plenaries (dadf798).
- 20 conferences of 12 to 240 talks, built from a program with no clashes and pure themes. All got pure themes, and 18 got no clashes. In 36 revisions of such programs (speakers' new times, renamed rooms, shifted slots and days, new talks), none dropped a talk or moved more than the known answer.
- 174 tight or overfull grids against an exact answer. All placed the most talks possible. Of the 150 that were limited by lengths, one lost 3 more marks than it had to. Of the 24 that were limited by speakers' times, 16 lost up to 44 more, as in the first case above.
- Times for many topics, speakers, rooms and slots, a million rows of marks, and six kinds of revision at up to 3,000 talks. No revision took four times as long as planning afresh. 200 talks in all-day slots took 55 seconds with five topics each, against 20 with one.
- Eight runs saving to one file at once, which was always whole. One, two and four cores, which gave the same program. Stray quotes, CR line ends, UTF-16, files given twice, odd numbers and dates, and about 1,400 pairs of names for NOTES.md's rule 10.
