import ./conference { Span }

fn during(start: Int, end: Int) -> Placement? {
  Placement { slot: 0, room: 0, time: Span { start, end } }
}

fn people(count: Size, wishlist: [TalkId]) -> List<List<TalkId>> {
  List.filled(count, copy wishlist)
}

test "people hear every marked talk that's placed and doesn't clash" {
  timetable = [during(0, 30), during(30, 60), none]
  expect estimate(people(3, [2, 1, 0]) + people(1, [1]), timetable).crowds == [3, 4, 0]
}

test "people who face the same choice are divided evenly, whatever the talks' lengths" {
  timetable = [during(0, 30), during(0, 45), during(20, 60)]
  expect estimate(people(50, [0, 1]) + people(50, [1, 0]), timetable).crowds == [50, 50, 0]
  expect estimate(people(90, [0, 1, 2]), timetable).crowds == [30, 30, 30]
}

test "someone who skips a long talk hears both of the short ones beside it" {
  timetable = [during(0, 60), during(0, 25), during(30, 60)]
  expect estimate(people(10, [0, 1, 2]), timetable).crowds == [5, 5, 5]
}

test "choices that come up once don't all favor the same talk" {
  timetable = List.filled(11, during(0, 30))
  wishlists = List.filled_by(10, person => copy [Size(0), Size(person + 1)][..])
  expect estimate(wishlists, timetable).crowds[0] == 5
}

type Quarter = Int where 0 <= it <= 5
type OneOfSix = Size where it < 6

test "at no minute do the rooms hold more people than marked one of their talks" (
  times: [(Quarter, Quarter)?; 6],
  marks: List<Set<OneOfSix>>,
) {
  timetable = times.map(time => {
    (start, extra) = try time
    during(start, start + extra + 1)
  })

  wishlists = marks.map(marked => marked.keys().map(talk => Size(talk)))
  crowds = estimate(wishlists, timetable).crowds
  for minute in 0..12 {
    var present = 0, running = List<TalkId>()
    for talk, entry in timetable {
      if entry is some(placed) and placed.time.start <= minute < placed.time.end {
        present += crowds[talk]
        running.push(talk)
      }
    }

    expect present <= wishlists.count(wishlist => wishlist.any(talk => running.has(talk)))
  }
}
