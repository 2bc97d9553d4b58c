import ./conference { Span }
import ./samples { OneOfEight }

type Hour = Int where 0 <= it <= 3

test "the clashes are the overlapping pairs that someone marked, with the worst first" (
  times: [(Hour, Hour)?; 8],
  marks: List<Set<OneOfEight>>,
) {
  timetable = times.map(time => time.map(((start, extra)) => {
    Placement { slot: 0, room: 0, time: Span { start, end: start + extra + 1 } }
  }))

  wishlists = marks.map(marked => marked.keys().map(talk => Size(talk)))
  var expected = List<Clash>()
  for first in 0..8 {
    for second in first + 1..8 {
      (a_start, a_extra) = times[first] else continue
      (b_start, b_extra) = times[second] else continue
      people = wishlists.count(wishlist => wishlist.has(first) and wishlist.has(second))
      if people > 0 and a_start <= b_start + b_extra and b_start <= a_start + a_extra {
        expected.push(Clash { first, second, people })
      }
    }
  }

  clashes = Interest(wishlists, 8).clashes(timetable)
  expect clashes.sorted_by(clash => (clash.first, clash.second)) == expected
  for i in 1..clashes.size { expect clashes[i - 1].people >= clashes[i].people }
}
