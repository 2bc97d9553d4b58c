# Conference Program Grid

`program-grid` is a command that turns a conference's accepted talks into a program. You tell it about the talks, the rooms and the times, and which talks each attendee hopes to hear. It groups related talks, keeps popular ones from running at the same time, and gives bigger crowds bigger rooms. It can save the program, and later revise it without reshuffling it.

This page uses a few words in a fixed sense:
- A **mark** is one attendee's wish to hear one talk.
- A **slot** is a stretch of one day, such as 09:00 to 10:05. A **session** is the talks that one room holds in one slot.
- A **changeover** is the pause between the talks of a session, and between any two talks of one speaker.
- Two talks **clash** if their times overlap and somebody marked both.
- A talk's **place** is its date, start and room. A talk that gets none is **unplaced**.

## 1. Write the files
Put five UTF-8 CSV files in one folder. [example/](example) has a whole set, and these rows come from it.

**talks.csv** has a row for each talk. `speakers` and `topics` are lists, and may be empty. If you don't know the speaker yet, leave that cell empty, because "TBA" counts as one speaker whose talks can't run at the same time. To give a keynote a slot to itself, see [Plenaries](#plenaries).

    id,title,speakers,minutes,topics
    D1,Indexes from scratch,Ann Lee,40,Databases
    S3,Fuzzing a parser,Ann Lee; Gus Berg,40,Security; Testing

**rooms.csv** has a row for each room.

    room,seats
    Studio,6
    Main Hall,20

**slots.csv** has a row for each slot. Each room can hold one session in each slot, and slots can't overlap.

    date,start,end
    2027-03-04,09:00,10:05
    2027-03-04,10:30,11:35

**interests.csv** has the marks, as an attendee and a list of talk ids. An attendee may have several rows.

    attendee,talks
    guest01,D1; D2; D4

**availability.csv** has a row for each time when a speaker can come. A row with no start or end stands for the whole day, and a speaker with no rows can always come. A speaker's times are joined if they touch or overlap.

    speaker,date,start,end
    Ann Lee,2027-03-04,09:00,12:00

Each file starts with its column names, in any order, and other columns are ignored. Write dates and times as they are above. A list goes in one cell, with a `;` between its items. A filled cell under an empty heading is refused, unless it's before the first named column, as row numbers are.

## 2. Plan
Build the command, and give it the folder:

    stet build -o tmp/program-grid
    tmp/program-grid example

The report begins with the grid:

    GRID

    Thu 2027-03-04  | Studio (6 seats)        | Main Hall (20 seats)
                    |                         |
    09:00-10:05     | Security                | Databases
                    | S2, S3                  | D2, D4
                    | up to 6                 | up to 11

Each cell is a session, with its theme and its talks. "Up to" is the expected crowd at its fullest talk. After the grid, SESSIONS gives each talk's time and expected attendance. Then come the worst clashes, any unplaced talks with the reason for each, and a summary.

| Option | Default | Meaning |
|-|-|-|
| `--save FILE` | | Also write the program as CSV. |
| `--keep FILE` | | Revise a saved program. It may be the same file as for `--save`. |
| `--changeover N` | 5 | Leave this many minutes for a changeover. |
| `--clashes N` | 10 | List this many of the worst clashes. |
| `--effort N` | 10 | Search for this long. The time grows in proportion. |
| `--seed N` | 1 | Another number may give another program. The same input and options give the same one. |

The command exits with 0 if every talk is placed, 1 if it printed a program with some unplaced, 2 for bad input and 3 if the output was lost or couldn't be saved. With 2 or 3, any old saved file is left whole.

## 3. Save
    tmp/program-grid example --save tmp/program.csv

The saved file begins:

    id,date,start,end,room,fixed,session,title,speakers,expected
    S2,2027-03-04,09:00,09:20,Studio,,Security,Threat models for small teams,Fay Duarte,2

Placed talks come first, as in SESSIONS, then unplaced ones, and then the ids of any that have been withdrawn.

`--save` replaces the file whole and keeps no copy. If you save over a program without `--keep`, its places and promises are lost. Any columns that you added to it are lost either way.

## 4. Revise
When something changes, edit the five files and run the command again with `--keep`. Here, S4 is withdrawn from a copy of the example, and a new talk is added:

    cp -r example tmp/revised
    grep -v '^S4,' example/talks.csv > tmp/revised/talks.csv
    echo 'S5,Rotating secrets,Max Quinn,20,Security' >> tmp/revised/talks.csv
    tmp/program-grid tmp/revised --keep tmp/program.csv --save tmp/program.csv

The report now has a section CHANGES before its summary. It lists each talk that was added, moved, dropped or withdrawn:

    S5 added at Thu 2027-03-04 13:00, Studio.
    S4 withdrawn from Thu 2027-03-04 13:00, Studio.

`--keep` reads only the columns `id,date,start,room`, and `fixed` if it's there. Lengths come from talks.csv. A talk's row in the saved file decides how it's treated:

| If the talk has | Then |
|-|-|
| a date, a start and a room | It stays in that **old place**, unless it has to move. |
| `yes` under `fixed` too | It's **fixed**, which promises it exactly that place. A promise that can't be kept is refused, with its line. |
| those three cells empty | It was unplaced, and is now **waiting**. It takes only space that's left over. |
| no row | It's **new**, and other talks may move to make space for it. |
| a row, but none in talks.csv | It's **withdrawn**, and marks for it are ignored. |

When you withdraw a speaker's last talk, delete their rows from availability.csv, or it will be refused. To bring a withdrawn talk back as new, delete its row from the saved file. Otherwise it counts as waiting.

A revision has four aims. In this order, it seeks the fewest talks left out that had a place, the fewest new talks left out, the fewest talks moved, and the fewest whose date or start changes. Only then come themes, clashes and seats. So in a very tight grid, many talks may move to make space for one more, unless they're fixed. A talk may keep its old start with a gap before it, and a session with a talk in its old place keeps its room, whatever its crowd.

With `--effort 0`, a talk that could stay in its old place never makes way for another, even a plenary. If two old places are no longer allowed together, one still has to go: a fixed talk stays first, then a plenary, then the earlier in talks.csv.

## Plenaries
A plenary is a talk, such as a keynote, that nothing else runs against. Add a column `plenary` to talks.csv, and write `yes`, in any case, in that talk's cell. An empty cell leaves a talk ordinary, and any other word, even "no", is refused.

A slot with a plenary has only that one session, and GRID shows its other rooms as `(closed)`. Other talks, plenary or not, may come before or after it in the session. Even a short plenary closes the other rooms for all of a long slot. A plenary that's left out closes nothing. When talks have to be left out, one plenary outweighs any number of ordinary talks.

That holds within each of a revision's aims too, and they keep their order:
- A new plenary may move a whole slot's talks, but never has one dropped that had a place. In a full grid, it's left out.
- A plenary that was saved as unplaced has no talks moved for it, until you delete its row from the saved file.
- If a placed talk becomes a plenary, it or the talks beside it move. If they can't, they're dropped before it is, unless they're fixed.
- A session with a talk in its old place still keeps its room, so a plenary may be given in a small one. The report says if it's short of seats.
- A fixed plenary and a fixed talk in another room of its slot are refused.

## Speakers to check
A speaker is known only by name, so "Ann Lee" and "Dr. Ann Lee" are planned as two people. If two speakers look alike, and have talks that overlap or are less than a changeover apart, the report has a section SPEAKERS TO CHECK before its summary:

    "Ann Lee" (T1) and "Dr. Ann Lee" (T3) may be one person.

If they are, write the name one way and run it again. The lines follow the order of talks.csv, `--clashes` doesn't cut them, and they don't change the exit code.

Two speakers look alike if their names have the same last word. That's the last run of letters or digits outside round brackets, compared as names are, and also without accents. A name with no such word looks like no other. A warning can be wrong or missing, as [Names and headings](#names-and-headings) explains.

## Limits
### The search
The search doesn't try every program, so a better one may exist. In a very tight grid, it may leave out a talk that could have fitted, even a plenary, and those that it leaves out may not be the ones with the fewest marks. But without `--keep`, and at any effort above 0, it never leaves out an ordinary talk if giving up one ordinary talk with fewer marks, and moving at most one other into that one's place, would make space for it. That's only tested. More `--effort` or another `--seed` may help. Likewise, a revision may drop or move more talks than it had to.

### Names and headings
The warning about speakers who look alike has these limits:
- It flags unrelated people who have one surname.
- It misses "Ann Lee PhD" beside "Ann Lee", and "Wang Wei" beside "Wei Wang".
- "Ann Lee (Bo/Cy)" goes unnoticed beside "Bo", since a note with no space in it is one word. The two may be set against each other, with no warning.
- It doesn't carry one spelling's availability over to another, so "Dr. Ann Lee" may be booked, with no warning, when "Ann Lee" can't come.

A heading in talks.csv that contains "plenary", in any case, is refused unless it's just that word, so `Plenary?` and `plenary notes` are. The same goes for "fixed" in the file for `--keep`. Any other heading is ignored with no warning, even `keynote` or `plenery`, and a `yes` under it does nothing.

### Time and memory
On four cores, planning 200 talks in 6 rooms takes about 2 seconds, and 1,000 in 20 rooms about 30. With `--effort 1`, 4,500 talks with 50,000 attendees take about 75 seconds and 120 MB. The memory grows with the square of the number of talks.

Some conferences take longer to plan:
- Time grows with the number of talks in a session. In slots that last all day, those 200 talks take about 13 seconds, or 100 if they're all five minutes long.
- Back-to-back slots can take three times as long if a few speakers give most of the talks.
- If talks are left out and speakers' times are tight, planning can take a quarter longer, or about twice as long with `--effort 1`.
- With a few plenaries, it takes about twice as long. It can take up to about eight times as long if the grid is too tight for all the talks, or many of them are plenaries.

A revision that only has withdrawals takes under a second, even with talks waiting, unless several of those compete for the freed time. If they can't simply all be fitted in, choosing among them takes as long as any other revision. If they can, sharing out the gaps may take a few seconds once there are twenty of them, or ten in slots that last all day. Looking for gaps for over a thousand waiting talks may take a few seconds too.

Other revisions take about as long as planning afresh, or up to about five times as long if the grid is too tight for all the talks or its slots last all day.

## What's proved, checked and tested
A proved rule holds for every input, while a tested one has only been tried on examples.

**Proved** of the program that's planned or revised, for any conference, effort and seed:
- Each talk has one place or none.
- A talk has its full length inside its slot, and the talks of a session are at least a changeover apart.
- No speaker is needed in two rooms at once, or outside the times that they gave. Any two of their talks are at least a changeover apart, whatever their slots, rooms or days. Where a speaker's times touch or overlap, joining them adds no minute and loses none.
- No other room has a talk in a plenary's slot, and no other talk runs at the same time as a plenary.
- Expected attendance counts each person in at most one room at a time, and only at talks that they marked. They miss a placed talk only because they're at one that overlaps it. At no minute do all the rooms together hold more people than there are.
- Of two sessions in a slot, the one that expects more people at its fullest talk never has the smaller room, and no session has a smaller room than one that stands empty. A crowd may still not fit. In a revision, a session with a talk in its old place keeps its room, and this rule covers only the other sessions and rooms.
- No talk is left out while there's a gap that could hold it, with no other talk moved. A closed room has no gaps, and a gap holds a plenary only if the slot's other rooms are empty. Moving talks to make space, or to clear a slot for a plenary, is only tested.
- A fixed talk has exactly the date, start and room that it was promised.
- If no talk is new and the old places are all still allowed together, no talk moves or is dropped.
- With `--effort 0`, a talk loses its old place only if that place is no longer allowed, on its own or beside the talks that are still in theirs. Which of two such talks stays is only tested.

**Also proved:**
- The list of clashes has every pair of overlapping talks that somebody marked both of, once each, and no other pair. Each has the number of people who marked both, and the worst come first. Cutting the list to `--clashes` is only tested.
- The list of speakers to check has every pair of different speakers with the same last word whose talks overlap or lack a changeover, once each and in order, and no other pair. Finding a name's last word is only tested.
- The list of changes has every talk of talks.csv that has gained, lost or changed its place, once each and in order, with its old and new places, and no other talk. Listing the withdrawn talks is only tested.
- An unplaced talk's reason is "longer than any slot" exactly when that's so. It's "no free time" exactly when the talk would fit some slot, with its speakers available, if there were no other talks. That doesn't mean that no program could include it.
- Once the input is accepted, its slots never overlap, and every mark that counts is for a listed talk. No attendee has the same mark twice, and no talk has the same speaker twice.
- Nothing is saved unless the input was accepted and the report was printed.
- Giving out the rooms can't crash.

**Where the proofs stop:**
- They begin with the conference as it was read, and end before the report is written. That those match the files, the printed page and the saved program is only tested. So a talk is a plenary, or fixed, only if it was read as one: a column headed `keynote` or `promised` is ignored, with no warning.
- A speaker is known only by name. "Ann Lee" and "A. Lee" are two speakers, who may be set against each other with just a warning. "Ann Lee" and "Ann Lee Bo Chen" get none. A name such as "Ann Lee, Bo Chen", "Ann Lee (Acme)" or "Lee, Ann" is refused beside "Ann Lee", while two people may share a note such as "(she/her)". [NOTES.md](NOTES.md) has those rules, which are only tested.
- They take the claims of Stet's libraries as given.
- They cover the runs that finish. That planning finishes and doesn't crash is only tested, apart from giving out the rooms.

**Checked at run time:** that the search never tries to place a talk that already has a place, that a promise which was accepted can be kept, and that no number overflows or index is out of range. If one failed, the command would crash and print no program.

**Only tested:**
- Reading the files, which promises are refused, and the exit codes.
- Printing the report, including that it shows each talk once, its closed rooms and its summary.
- Saving, including under a kill, a power cut or a failing disk.
- That a revision leaves out and moves as few talks as it can, that waiting talks make the best use of freed time, and how long withdrawals take.
- That a plenary outweighs ordinary talks, and gets the slot that they can best spare.
- That talks start as early as they can, and that a placed talk waits to make space for its speaker's earlier one.
- That people who face a choice are divided evenly.
- That no talk is left out if giving up a less wanted one would make space, as [The search](#the-search) describes.
- How good the themes and the choice of clashes are.
