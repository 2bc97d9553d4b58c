# Notes

## Open questions
SPEC.md leaves these open. Each has the answer that the program uses today.

- **Do people stay for a whole session?** No, they may change rooms between talks. So two talks clash only if their times overlap.
- **Who decides when sessions are?** The organizer lists time slots, and every room holds at most one session in each. All rooms are open in all slots.
- **What if a crowd is too big for its room?** The talk is still placed, and the report says by how many the room is short. Nobody is assumed to go elsewhere.
- **What gives way when not everything can be had?** Placing every talk comes first. Themes, clashes and seats are then weighed against each other.

## Rules that must always hold
1. No talk goes missing or appears twice: each is placed once, or listed as unplaced.
2. A session never overruns: its talks, at their full lengths and with a changeover between them, fit its slot.
3. No speaker is needed in two rooms at once.
4. No speaker is booked for a time when they said they can't come.
5. Expected attendance counts each person in at most one room at a time, and only at talks that they marked.
6. Of two sessions in one slot, the bigger crowd never has the smaller room.
7. A talk isn't left out while the grid has a gap that could hold it.
