import ./samples { Revision }
import ./timetable { is_valid }

test "a shake or a relocation breaks no rule and no promise" (revision: Revision, seed: u8) {
  conference = revision.conference()
  var draft = revising.first_draft(conference), rng = random.new(seed)
  first = copy draft.timetable
  for _ in 0..50 {
    talks = filling.placeable_talks(conference)
    shake(edit draft, talks, edit rng)
    expect is_valid(conference, draft.timetable)
    if has_movable_plenary(draft, talks) { relocate(edit draft, talks, edit rng) }
    expect is_valid(conference, draft.timetable)
    for id, details in conference.talks {
      expect not details.is_fixed() or draft.timetable[id] == first[id]
    }
  }
}
