import ./conference { Span, all_ids }
import ./samples { searched, talk, was_at }
import ./scoring { Standing }
import ./timetable { Placement }

// Tries each talk that's waiting, from `id` on, in every half of a session and in none.
fn best_standing(edit draft: Draft, scorer: Scorer, id: Int) -> Standing {
  if id == draft.timetable.size { return scorer.standing(draft, all_ids(draft.sessions.size)) }
  var best = best_standing(edit draft, scorer, id + 1)
  if draft.timetable[id] is not none { return best }
  for slot, hours in draft.conference.slots {
    for room in 0..draft.conference.rooms.size {
      for start in [hours.start, hours.start + 35] {
        time = Span { start, end: start + draft.conference.talks[id].minutes }
        if not draft.insert(id, Placement { slot, room, time }) { continue }
        standing = best_standing(edit draft, scorer, id + 1)
        if standing < best { best = standing }
        draft.remove(id)
      }
    }
  }

  best
}

// The search is a heuristic, so these cases come from fixed seeds.
test "waiting talks make the best use of the time that withdrawals have freed" {
  var rng = random.new(each(0..40))
  var conference = samples.conference([], 4, [10, 10, 10])
  conference.is_revision = true
  for session in 0..12 {
    // One half of each session is kept, so that no talk could start earlier than its own half.
    kept = rng.below(2)
    for half in 0..2 {
      if half != kept and rng.below(3) == 0 { continue }
      past = was_at(100 * (session / 3) + 35 * half, Size(session % 3))
      conference.talks.push(talk(30, [], [rng.below(4)], past))
    }
  }

  for speaker in 0..rng.between(1, 4) {
    first = rng.below(3)
    conference.speakers[speaker].windows = [Span { start: 100 * first, end: 100 * first + 265 }]
    conference.talks.push(
      talk([30, 30, 30, 65][rng.below(4)], [speaker], [rng.below(4)], :unplaced)
    )
  }

  conference.wishlists = List.filled_by(20, _ => {
    all_ids(conference.talks.size).filter(_ => rng.below(4) == 0)
  })

  scorer = Scorer(conference)
  var draft = revising.first_draft(conference)
  best = best_standing(edit draft, scorer, 0)
  draft.become(searched(conference, rounds: 1000))
  expect scorer.standing(draft, all_ids(draft.sessions.size)) == best
}
