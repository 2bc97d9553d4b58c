// Finds the speakers who may be one person, where the program would be wrong if they were.
import ./conference { Conference, TalkId }
import ./spelling { last_word }
import ./timetable { Placement, gap }

// Two talks, and a position in each one's list of speakers.
pub data Pair { first: TalkId, second: TalkId, first_speaker: Size, second_speaker: Size }

// Pairs are ordered by their talks, and then by their speakers.
spec fn rank(pair: Pair) -> (Int, Int, Int, Int) {
  (pair.first, pair.second, pair.first_speaker, pair.second_speaker)
}

spec fn is_in_order(pairs: [Pair]) -> Bool {
  every i in 0..pairs.size {
    every j in 0..i { rank(pairs[j]) < rank(pairs[i]) }
  }
}

// The talks overlap or are less than a changeover apart, and the speakers are two whose names have
// the same last word. `words` has each speaker's.
spec fn is_suspect(
  conference: Conference,
  timetable: [Placement?],
  words: [Text?],
  pair: Pair,
) -> Bool {
  pair.first < pair.second < conference.talks.size
    and timetable.get(pair.first) is some(some(first))
    and timetable.get(pair.second) is some(some(second))
    and gap(first.time, second.time) < conference.changeover
    and conference.talks[pair.first].speakers.get(pair.first_speaker) is some(a)
    and conference.talks[pair.second].speakers.get(pair.second_speaker) is some(b)
    and a != b
    and words.get(a) is some(some(word))
    and words.get(b) == some(some(word))
}

spec fn has_suspects_before(
  conference: Conference,
  timetable: [Placement?],
  words: [Text?],
  pairs: [Pair],
  next: (Int, Int, Int, Int),
) -> Bool {
  is_in_order(pairs) and every pair: Pair {
    pairs.has(pair) == (is_suspect(conference, timetable, words, pair) and rank(pair) < next)
  }
}

pub fn find(conference: Conference, timetable: [Placement?]) -> List<Pair> {
  spec last_words = conference.speakers.map(speaker => last_word(speaker.name))
  claim every pair: Pair {
    result.has(pair) == is_suspect(conference, timetable, last_words, pair)
  }

  claim is_in_order(result)

  words = conference.speakers.map(speaker => last_word(speaker.name))
  var pairs = List<Pair>()
  for first, talk in conference.talks {
    for second in first + 1..conference.talks.size {
      invariant has_suspects_before(conference, timetable, words, pairs, (first, second, 0, 0))

      (some(ours), some(theirs)) = (timetable[first], timetable[second]) else continue
      if not conference.lacks_changeover(ours.time, theirs.time) { continue }
      for i, a in talk.speakers {
        for j, b in conference.talks[second].speakers {
          invariant has_suspects_before(conference, timetable, words, pairs, (first, second, i, j))

          if a != b and words[a] is not none and words[a] == words[b] {
            pairs.push(Pair { first, second, first_speaker: i, second_speaker: j })
          }
        }
      }
    }
  }

  pairs
}
