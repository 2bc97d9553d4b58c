// How many people marked each talk and each pair of talks, and the clashes that follow from that.
import ./attendance { count_by_talk, overlap }
import ./conference { TalkId }
import ./timetable { Placement }

pub type Interest {
  pub readonly marks: List<Size>,  // for each talk
  pairs: List<List<u32>>,          // a full square, since the search looks up millions of pairs
}

// Two talks that overlap. Each of these people marked both, and so will miss at least one.
pub data Clash { first: TalkId, second: TalkId, people: Int }

pub fn Interest.new(wishlists: [List<TalkId>], talk_count: Size) -> Interest {
  var pairs = List.filled(talk_count, List.filled(talk_count, u32(0)))
  for wishlist in wishlists {
    for a in wishlist {
      for b in wishlist { pairs[a][b] += 1 }
    }
  }

  Interest { marks: count_by_talk(wishlists, talk_count), pairs }
}

pub fn Interest.marked_both(self, a: TalkId, b: TalkId) -> Int { @pairs[a][b] }

// Returns every clash that disappoints anyone, with the worst first.
pub fn Interest.clashes(self, timetable: [Placement?]) -> List<Clash> {
  var clashes = List<Clash>()
  for first in 0..timetable.size {
    for second in first + 1..timetable.size {
      people = @marked_both(first, second)
      if people > 0 and overlap(timetable, first, second) {
        clashes.push(Clash { first, second, people })
      }
    }
  }

  clashes.sorted_by(clash => -clash.people)
}
