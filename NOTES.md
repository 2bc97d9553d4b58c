# Notes

## Open questions
SPEC.md leaves these open. Each has the answer that the program uses today.

- **May a note name two people?** Not as far as the program can tell. "Ann Lee (Bo/Cy)" has a one-word note, so it may be set against "Bo" with no warning. So may "山田（鈴木・佐藤）" against "鈴木", though such names are seldom typed with spaces.
- **Is "(R&D(EU))" or "(a;b)" one note?** No. Only the innermost brackets are, so that "Ann (Bo(she/her))" is still refused beside "Bo". A `;` ends a speaker's name even in brackets.
- **What's the last word of "Ann Lee (Acme", with no closing bracket?** "Lee". The bracket runs to the end of the name.
- **What's the last word of "山田 太郎"?** "太郎", and of "山田太郎" it's the whole name. If one speaker is typed both ways, the spelling that SESSIONS shows decides.
- **What counts as an accent in a last word?** Any mark or stroke on a Latin, Greek or Cyrillic letter other than й, so "Wałęsa" is like "Walesa", and the optional vowels of Arabic and Hebrew. The vowel signs of Hindi or Thai have to match.

## Rules that must always hold
1. No talk goes missing or appears twice: each is placed once, or listed as unplaced.
2. A session never overruns: its talks, at their full lengths and with a changeover between them, fit its slot.
3. No speaker is needed in two rooms at once. Any two of their talks are at least a changeover apart, whatever their slots, rooms or days.
4. No speaker is booked for a time when they said they can't come.
5. Expected attendance counts each person in at most one room at a time, and only at talks that they marked.
6. Of two sessions in one slot, the bigger crowd never has the smaller room.
7. A talk isn't left out while the grid has a gap that could hold it.
8. The list of clashes has every overlapping pair that somebody marked both of, with the right count, and the worst first.
9. Look-alike speakers whose talks overlap or lack a changeover are always listed, and no others are.
10. A note in brackets never hides a double booking that "(Acme)" in its place would have had refused.

## Other rules
- People may change rooms between talks, so two talks clash only if their times overlap.
- Every room is open in every slot, and holds at most one session in it.
- A talk whose crowd is too big for its room is still placed, and the report says by how many seats the room is short. Nobody is assumed to go elsewhere.
- Placing as many talks as possible comes first, so even a popular long talk may be left out for two short ones. Next, the talks that are left out should have the fewest marks. Themes, clashes and seats are then weighed against each other.
- Talks are related if they list the same topic. "Web, Data" is one topic, and is unrelated to "Web".
- A talk outside its session's main topic weighs as much as disappointing an average talk's audience, and one more session weighs half of that. A person who has to change rooms within a slot weighs a quarter of one who misses a talk or finds no seat.
- A session is named after the topic that most of its talks have, and then as many more as cover the rest. With no topics it's called General. A talk with no topics suits any session.
- A talk starts as early in its session as it can. There's a gap only where it has to wait for a speaker, and never to avoid a clash.
- A talk may wait inside its slot for a speaker who's coming from an earlier one, even if that's only to make space for the earlier talk. Talks with no speaker in common need no changeover between slots, even in one room.
- A clash is counted as the people who marked both talks. One person can be in several clashes, while "Marks lost to clashes" counts each missed talk once.
- People who face the same choice between overlapping talks are divided evenly among them.
- If a slot has rooms to spare, the smallest stay empty.
- Ids, names and topics match whatever their case, invisible marks, width of letters and style of apostrophe, quote or hyphen. Turkish ı counts as i, but other accents differ. Spacing is ignored, except that a space between two letters or digits can't be left out, unless they're Chinese, Japanese or Korean.
- Attendees match as names do, so "aB3" and "Ab3" are one person, whose marks are joined. "TBA" is one speaker like any other.
- A cell with only spaces and invisible marks is empty.
- A repeated mark counts once.
- Slots and availability lie within one day, and may end at 24:00. All times are on the venue's clock. A speaker's times that touch or overlap are joined.
- The first mistake in the input stops the run, with its file and line, or just the file if it isn't UTF-8. That includes a mark for an unknown talk, availability for an unknown speaker, a repeated talk id or room, and a talk of over 1,440 minutes.
- A speaker's name is refused if it may be several people, and one of them is another speaker or a part of another such name. The parts are what lies between commas, line breaks, tabs, "&", "/", "+", "|", bullets, "and", "with" or "w/". So "Lee, Ann" is refused beside "Lee, Bo", as are two names that end in ", PhD".
- A name is also refused if other punctuation sets off such a speaker or part inside it, as in "Ann Lee (Acme)" or "Ann Lee - Bo Chen" beside "Ann Lee", or if it has one back to front, as in "Lee, Ann". So are two names that differ only in punctuation. An apostrophe, full stop, "_", "@" or unspaced hyphen sets nothing off. "Ann Lee (Acme)" beside "Bo Chen (Acme)" or "Ann Lee (Initech)" is two speakers.
- A note in round brackets with no space in it, such as "(she/her)" or "(R&D)", is one word, and is treated just as "(Acme)" is.
- Cells may be separated by commas, semicolons, tabs or "|". Blank rows are skipped, even above the column names. A column that's needed can't be repeated.
- All five files are required, though a file may have only its column names.
