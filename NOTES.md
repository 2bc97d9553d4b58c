# Notes

## Open questions
SPEC.md and the tickets leave these open. Each has the answer that the program uses today.

- **With `--effort 0`, who stays if a placed talk becomes a plenary, beside talks that are in their old places?** They can't all stay, so rule 19 doesn't choose. The plenary stays, unless one of the others is fixed.

## Rules that must always hold
1. No talk goes missing or appears twice: each is placed once, or listed as unplaced.
2. A session never overruns: its talks, at their full lengths and with a changeover between them, fit its slot.
3. No speaker is needed in two rooms at once. Any two of their talks are at least a changeover apart, whatever their slots, rooms or days.
4. No speaker is booked for a time when they said they can't come.
5. Expected attendance counts each person in at most one room at a time, and only at talks that they marked.
6. Of two sessions in one slot, the bigger crowd never has the smaller room, unless one of them has a talk in its old place. Such a session keeps its room.
7. A talk isn't left out while the grid has a gap that could hold it. A closed room has no gaps, and a gap holds a plenary only if the slot's other rooms are empty.
8. The list of clashes has every overlapping pair that somebody marked both of, with the right count, and the worst first.
9. Look-alike speakers whose talks overlap or lack a changeover are always listed, and no others are.
10. A note in brackets never hides a double booking that "(Acme)" in its place would have had refused.
11. A fixed talk is exactly where it was promised, or the input is refused. No old place ever breaks rules 1 to 7, or 15.
12. If no talk is new and the old places are all still allowed together, no talk moves or is dropped.
13. CHANGES lists every changed place, and nothing else.
14. Bad input writes nothing, and a save that fails leaves any old file whole.
15. No other room has a talk in a plenary's slot.
16. Where no talk is a plenary, the column `plenary` changes no answer.
17. A filled cell after the first named column is never ignored for lack of a heading.
18. Without `--keep`, and at any effort above 0, no ordinary talk is left out if giving up one ordinary talk with fewer marks, and moving at most one other into that one's place, would make space for it.
19. With `--effort 0`, a talk that could stay in its old place never makes way for another, even a plenary.

## Other rules
- People may change rooms between talks, so two talks clash only if their times overlap.
- A room holds at most one session in a slot. It's open in every slot, unless another room has a plenary there.
- A talk whose crowd is too big for its room is still placed, and the report says by how many seats the room is short. Nobody is assumed to go elsewhere.
- Placing as many talks as possible comes first, so even a popular long talk may be left out for two short ones. Next, the talks that are left out should have the fewest marks. Themes, clashes and seats are then weighed against each other.
- The talk that moves into a less wanted one's place, to make space for one that's left out, may be a plenary. It takes that talk's room and start, or else another turn in its session.
- With `--keep`, four aims come before those, in this order: the fewest talks left out that had a place, the fewest new talks left out, the fewest talks moved, and the fewest whose date or start changes.
- In each of the three aims that count talks left out, one plenary outweighs any number of ordinary talks. The aims keep their order, so an ordinary talk that had a place may move for a new plenary, but isn't dropped for it.
- Among programs that leave out as many talks of each kind, every mark counts the same, even a plenary's.
- If a plenary and a talk in another room of its slot are both fixed, the later row is refused. If only one is fixed, the other gives way, even if it's the plenary.
- A place is a date, a start and a room. A talk whose length changes, or whose room is only spelled another way, hasn't moved. A room with a new name is another room.
- Talks are related if they list the same topic. "Web, Data" is one topic, and is unrelated to "Web".
- A talk outside its session's main topic weighs as much as disappointing an average talk's audience, and one more session weighs half of that. A person who has to change rooms within a slot weighs a quarter of one who misses a talk or finds no seat.
- A session is named after the topic that most of its talks have, and then as many more as cover the rest. With no topics it's called General. A talk with no topics suits any session.
- A talk starts as early in its session as it can. There's a gap only where it has to wait for a speaker or keeps its old start, and never to avoid a clash. Other talks may use the gap before an old start.
- A talk may wait inside its slot for a speaker who's coming from an earlier one, even if that's only to make space for the earlier talk. Talks with no speaker in common need no changeover between slots, even in one room.
- A clash is counted as the people who marked both talks. One person can be in several clashes, while "Marks lost to clashes" counts each missed talk once.
- People who face the same choice between overlapping talks are divided evenly among them.
- If a slot has rooms to spare, the smallest stay empty, of those that no talk in its old place keeps.
- Ids, names and topics match whatever their case, invisible marks, width of letters and style of apostrophe, quote or hyphen. Turkish ı counts as i, but other accents differ. Spacing is ignored, except that a space between two letters or digits can't be left out, unless they're Chinese, Japanese or Korean.
- Attendees match as names do, so "aB3" and "Ab3" are one person, whose marks are joined. "TBA" is one speaker like any other.
- A cell with only spaces and invisible marks is empty.
- A repeated mark counts once.
- Slots and availability lie within one day, and may end at 24:00. All times are on the venue's clock. A speaker's times that touch or overlap are joined.
- The first mistake in the input stops the run, with its file and line, or just the file if it isn't UTF-8. That includes a mark for a talk that's neither in talks.csv nor withdrawn, availability for an unknown speaker, a repeated talk id or room, and a talk of over 1,440 minutes.
- A speaker's name is refused if it may be several people, and one of them is another speaker or a part of another such name. The parts are what lies between commas, line breaks, tabs, "&", "/", "+", "|", bullets, "and", "with" or "w/". So "Lee, Ann" is refused beside "Lee, Bo", as are two names that end in ", PhD".
- A name is also refused if other punctuation sets off such a speaker or part inside it, as in "Ann Lee (Acme)" or "Ann Lee - Bo Chen" beside "Ann Lee", or if it has one back to front, as in "Lee, Ann". So are two names that differ only in punctuation. An apostrophe, full stop, "_", "@" or unspaced hyphen sets nothing off. "Ann Lee (Acme)" beside "Bo Chen (Acme)" or "Ann Lee (Initech)" is two speakers.
- A note in round brackets with no space in it, such as "(she/her)" or "(R&D)", is one word, and is treated just as "(Acme)" is. So "山田（鈴木・佐藤）" goes unnoticed beside "鈴木". Only the innermost brackets are a note, and a `;` ends a speaker's name even in brackets.
- For a name's last word, a bracket that's never closed runs to the end of the name. "山田 太郎" ends in "太郎", and "山田太郎" is one word. If one speaker is typed both ways, the spelling that SESSIONS shows decides.
- An accent in a last word is any mark or stroke on a Latin, Greek or Cyrillic letter other than й, so "Wałęsa" is like "Walesa", and the optional vowels of Arabic and Hebrew. The vowel signs of Hindi or Thai have to match.
- Cells may be separated by commas, semicolons, tabs or "|". Blank rows are skipped, even above the column names. A column that's read can't be repeated.
- Headings match as names do. One that contains "plenary" or "fixed" is refused, in the file that has that column, even beside the real column, inside a longer word such as "prefixed", or with nothing under it.
- The first named column is the first with any heading, even one that isn't read.
- All five files are required, though a file may have only its column names.
- In the file for `--keep`, a date or a start that can't be read is refused, as is a start at 24:00, even for a withdrawn talk. Someone who marked only withdrawn talks is still an attendee.
- Only marks are forgiven for a withdrawn talk, so availability.csv can't name a speaker who has no talk left.
- A withdrawn talk that comes back is unplaced, and not new, while its saved row is there.
- The report is printed before the program is saved, and if it's lost, nothing is saved.
- `--save` can't name one of the five input files. That's refused as bad input.
- A saved file has commas, LF line endings and no byte-order mark. Its cells are written as they are, even one that a spreadsheet would take for a formula.
