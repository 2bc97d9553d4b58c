# Notes

## Rules that must always hold
1. No talk goes missing or appears twice: each is placed once, or listed as unplaced.
2. A session never overruns: its talks, at their full lengths and with a changeover between them, fit its slot.
3. No speaker is needed in two rooms at once, or at a time when they said they can't come. Any two of their talks are at least a changeover apart, whatever their slots, rooms or days.
4. No other room has a talk in a plenary's slot.
5. Expected attendance counts each person in at most one room at a time, and only at talks that they marked.
6. Of two sessions in one slot, the bigger crowd never has the smaller room, unless one of them has a talk in its old place. Such a session keeps its room.
7. A talk isn't left out while the grid has a gap that could hold it. A closed room has no gaps, and a gap holds a plenary only if the slot's other rooms are empty.
8. Without `--keep`, and at any effort above 0, no ordinary talk is left out if giving up one ordinary talk with fewer marks, and moving at most one other into that one's place, would make space for it. The talk that moves may be a plenary. It takes the other's room and start, or else another turn in its session.
9. A fixed talk is exactly where it was promised, or the input is refused. No old place ever breaks rules 1 to 7.
10. If no talk is new and the old places are all still allowed together, no talk moves or is dropped.
11. With `--effort 0`, a talk that could stay in its old place never makes way for another, even a plenary. If old places are no longer allowed together, a fixed talk stays first, then a plenary, then the earlier in talks.csv.
12. The list of clashes has every overlapping pair that somebody marked both of, with the number who did, and the worst first.
13. CHANGES lists every changed place, and nothing else.
14. Look-alike speakers whose talks overlap or lack a changeover are always listed, and no others are.
15. A note in round brackets with no space in it, such as "(she/her)" or "(R&D)", is one word, and is treated just as "(Acme)" is. So it never hides a double booking that "(Acme)" in its place would have had refused.
16. A filled cell is never ignored for lack of a heading, unless it comes before the first column that has any heading, even one that isn't read.
17. Nothing is saved if the input is bad or the report is lost, and a save that fails leaves any old file whole.

## Other rules
### What the search seeks
- Placing as many talks as possible comes first, so even a popular long talk may be left out for two short ones. Next, the talks that are left out should have the fewest marks, where a plenary's count the same as any others. Themes, clashes and seats are then weighed against each other. A revision's own aims come before all of these.
- A talk outside its session's main topic weighs as much as disappointing an average talk's audience, and one more session weighs half of that. A person who has to change rooms within a slot weighs a quarter of one who misses a talk or finds no seat.
- Talks are related if they list the same topic. "Web, Data" is one topic, and is unrelated to "Web". A talk with no topics suits any session.
- A session is named after the topic that most of its talks have, and then as many more as cover the rest. With no topics it's called General.

### Times, rooms and crowds
- A talk starts as early in its session as it can. There's a gap only where it has to wait for a speaker or keeps its old start, and never to avoid a clash. Other talks may use the gap before an old start.
- A talk may wait inside its slot for a speaker who's coming from an earlier one, even if that's only to make space for the earlier talk. Talks with no speaker in common need no changeover between slots, even in one room.
- People may change rooms between talks, and those who face the same choice between overlapping talks are divided evenly among them. One person can be in several clashes, while "Marks lost to clashes" counts each missed talk once.
- A talk whose crowd is too big for its room is still placed, and the report says by how many seats the room is short. Nobody is assumed to go elsewhere.
- If a slot has rooms to spare, the smallest stay empty, of those that no talk in its old place keeps.

### Reading the files
- All five files are required, though a file may have only its column names.
- Cells may be separated by commas, semicolons, tabs or "|". Blank rows are skipped, even above the column names. A cell with only spaces and invisible marks is empty.
- A column that's read can't be repeated. A heading that contains "plenary" or "fixed" is refused, in the file that has that column, even beside the real column, inside a longer word such as "prefixed", or with nothing under it.
- Slots and availability lie within one day, and may end at 24:00. All times are on the venue's clock.
- The first mistake in the input stops the run, with its file and line, or just the file if it isn't UTF-8. That includes a mark for a talk that's neither in talks.csv nor withdrawn, availability for an unknown speaker, a repeated talk id or room, and a talk of over 1,440 minutes.

### Names
- Ids, names, topics, attendees and headings match whatever their case, invisible marks, width of letters and style of apostrophe, quote or hyphen. Turkish ı counts as i, but other accents differ. Spacing is ignored, except that a space between two letters or digits can't be left out, unless they're Chinese, Japanese or Korean. So the attendees "aB3" and "Ab3" are one person, whose marks are joined. A repeated mark counts once.
- A speaker's name is refused if it may be several people, and one of them is another speaker or a part of another such name. The parts are what lies between commas, line breaks, tabs, "&", "/", "+", "|", bullets, "and", "with" or "w/". So "Lee, Ann" is refused beside "Lee, Bo", as are two names that end in ", PhD".
- A name is also refused if other punctuation sets off such a speaker or part inside it, as in "Ann Lee (Acme)" or "Ann Lee - Bo Chen" beside "Ann Lee", or if it has one back to front, as in "Lee, Ann". So are two names that differ only in punctuation. An apostrophe, full stop, "_", "@" or unspaced hyphen sets nothing off. "Ann Lee (Acme)" beside "Bo Chen (Acme)" or "Ann Lee (Initech)" is two speakers.
- Only the innermost brackets are a note, and a `;` ends a speaker's name even in brackets. Since a note is one word, "山田（鈴木・佐藤）" goes unnoticed beside "鈴木".
- For a name's last word, a bracket that's never closed runs to the end of the name. "山田 太郎" ends in "太郎", and "山田太郎" is one word. If one speaker is typed both ways, the spelling that SESSIONS shows decides.
- An accent in a last word is any mark or stroke on a Latin, Greek or Cyrillic letter other than й, so "Wałęsa" is like "Walesa", and the optional vowels of Arabic and Hebrew. The vowel signs of Hindi or Thai have to match.

### Saving and revising
- `--save` can't name one of the five input files. That's refused as bad input.
- A saved file has commas, LF line endings and no byte-order mark. Its cells are written as they are, even one that a spreadsheet would take for a formula.
- In the file for `--keep`, a date or a start that can't be read is refused, as is a start at 24:00, even for a withdrawn talk. Someone who marked only withdrawn talks is still an attendee.
- A talk whose length changes, or whose room is only spelled another way, hasn't moved. A room with a new name is another room.
- If a plenary and a talk in another room of its slot are both fixed, it's the later row that's refused. If only one is fixed, the other gives way, even if it's the plenary.
