// How many people marked each talk and each pair of talks, and the clashes that follow from that.
import ./attendance { are_simultaneous, count_by_talk, overlap }
import ./conference { TalkId, are_distinct_ids }
import ./timetable { Placement }

pub type Interest {
  pub readonly marks: List<Size>,  // for each talk
  pairs: List<List<u32>>,          // a full square, since the search looks up millions of pairs
  pub readonly wishlists: ProofOnly<List<List<TalkId>>>,
}
  claim is_square(@pairs, @marks.size)
  claim every talk, count in @marks { count == people_who_marked(@wishlists, talk, talk) }
  claim every a, row in @pairs {
    every b, count in row { count == people_who_marked(@wishlists, a, b) }
  }

// Two talks that overlap. Each of these people marked both, and so will miss at least one.
pub data Clash { first: TalkId, second: TalkId, people: Int }

pub spec fn people_who_marked(wishlists: [List<TalkId>], a: Int, b: Int) -> Int {
  wishlists.count(wishlist => wishlist.has(a) and wishlist.has(b))
}

spec fn is_clash(wishlists: [List<TalkId>], timetable: [Placement?], a: TalkId, b: TalkId) -> Bool {
  a < b and are_simultaneous(timetable, a, b) and people_who_marked(wishlists, a, b) > 0
}

spec fn is_real(clash: Clash, wishlists: [List<TalkId>], timetable: [Placement?]) -> Bool {
  is_clash(wishlists, timetable, clash.first, clash.second)
    and clash.people == people_who_marked(wishlists, clash.first, clash.second)
}

spec fn times_listed(clashes: [Clash], first: Int, second: Int) -> Int {
  clashes.count(clash => clash.first == first and clash.second == second)
}

spec fn is_square(rows: [List<u32>], size: Int) -> Bool {
  rows.size == size and every row in rows { row.size == size }
}

pub fn Interest.new(wishlists: [List<TalkId>], talk_count: Size) -> Interest {
  proved require every wishlist in wishlists { are_distinct_ids(wishlist, talk_count) }
  claim result.wishlists == wishlists and result.marks.size == talk_count

  var pairs = List.filled(talk_count, List.filled(talk_count, u32(0)))
  for wishlist in wishlists { count_pairs(edit pairs, wishlist) }

  Interest { marks: count_by_talk(wishlists, talk_count), pairs, wishlists: proof_only(wishlists) }
}

fn count_pairs(edit pairs: List<List<u32>>, wishlist: [TalkId]) {
  proved require is_square(pairs, pairs.size), are_distinct_ids(wishlist, pairs.size)
  claim is_square(pairs, old pairs.size)
  claim every a, row in pairs {
    every b, count in row {
      count == (old pairs)[a][b] + Int(wishlist.has(a) and wishlist.has(b))
    }
  }

  for i, first in wishlist {
    invariant every a, row in pairs {
      every b, count in row {
        count == (old pairs)[a][b] + Int(wishlist[..i].has(a) and wishlist.has(b))
      }
    }

    count_each(edit pairs[first], wishlist)
  }
}

fn count_each(edit counts: List<u32>, wishlist: [TalkId]) {
  proved require are_distinct_ids(wishlist, counts.size)
  claim counts.size == old counts.size
  claim every talk, count in counts { count == (old counts)[talk] + Int(wishlist.has(talk)) }

  for marked in wishlist { counts[marked] += 1 }
}

pub fn Interest.marked_both(self, a: TalkId, b: TalkId) -> Int { @pairs[a][b] }

// Returns every clash that disappoints anyone, with the worst first.
pub fn Interest.clashes(self, timetable: [Placement?]) -> List<Clash> {
  claim every clash in result { is_real(clash, @wishlists, timetable) }

  // Each pair of talks that somebody has to choose between is listed exactly once.
  claim every a in 0..timetable.size {
    every b in 0..timetable.size {
      times_listed(result, a, b) == Int(is_clash(@wishlists, timetable, a, b))
    }
  }

  claim every i in 0..result.size {
    every j in 0..i { result[j].people >= result[i].people }
  }

  var clashes = List<Clash>()
  for first in 0..timetable.size {
    invariant every clash in clashes { is_real(clash, @wishlists, timetable) }

    for second in first + 1..timetable.size {
      invariant every a in 0..timetable.size {
        every b in 0..timetable.size {
          times_listed(clashes, a, b) == Int(
            (a < first or (a == first and b < second)) and is_clash(@wishlists, timetable, a, b)
          )
        }
      }

      people = @marked_both(first, second)
      if people > 0 and overlap(timetable, first, second) {
        clashes.push(Clash { first, second, people })
      }
    }
  }

  clashes.sorted_by(clash => -clash.people)
}
