// What the organizer knows before there's a program.

// Each id is a position in one of the lists of a Conference.
pub type TalkId = Size
pub type SpeakerId = Size
pub type TopicId = Size
pub type RoomId = Size
pub type SlotId = Size

pub const minutes_per_day = 24 * 60

// A slot lies within one day, so nothing in it can take longer than that.
pub type TalkMinutes = Int where 1 <= it <= minutes_per_day
pub type Changeover = Int where 0 <= it <= minutes_per_day
pub type Seats = Int where it >= 1

// Times are minutes since 1970 on the venue's own clock. A span doesn't include its end.
pub data Span { start: Int, end: Int } where start < end

pub data Talk {
  code: Text,  // what the organizer's files call it
  title: Text,
  minutes: TalkMinutes,
  speakers: List<SpeakerId>,
  topics: List<TopicId>,
  is_plenary: Bool = false,  // its session has the slot to itself
  past: Past = :new,
}

// What the program that's being revised says of a talk. With no such program, every talk is new.
pub type Past = new | unplaced | placed(OldPlace)

// A place that may no longer be allowed, unless it's fixed.
pub data OldPlace {
  start: Int,
  room: RoomId?,  // none if there's no such room now
  room_name: Text,
  is_fixed: Bool,
}

// A talk that's only in the program that's being revised.
pub data Withdrawn { code: Text, place: OldPlace? }

// A speaker with no windows is always available. Windows are in order, with gaps between them.
pub data Speaker { name: Text, windows: List<Span> = [] }
  where every i in 0..windows.size {
    every j in 0..i { windows[j].end < windows[i].start }
  }

pub data Room { name: Text, seats: Seats }

pub data Conference {
  talks: List<Talk>,
  speakers: List<Speaker>,
  topics: List<Text>,
  rooms: List<Room>,
  slots: List<Span>,
  wishlists: List<List<TalkId>>,  // the talks that each attendee marked
  changeover: Changeover,
  is_revision: Bool = false,
  withdrawn: List<Withdrawn> = [],
}
  where are_in_order(slots),
    every talk in talks { are_distinct_ids(talk.speakers, speakers.size) },
    every talk in talks { are_distinct_ids(talk.topics, topics.size) },
    every wishlist in wishlists { are_distinct_ids(wishlist, talks.size) }

pub fn Talk.is_fixed(self) -> Bool { @past is :placed(place) and place.is_fixed }

pub fn Talk.old_start(self) -> Int? {
  if @past is :placed(place) { place.start } else { none }
}

pub fn Conference.speaker_names(self, talk: TalkId) -> Text {
  @talks[talk].speakers.map(speaker => @speakers[speaker].name).join("; ")
}

pub fn Conference.have_common_speaker(self, a: TalkId, b: TalkId) -> Bool {
  @talks[a].speakers.any(speaker => @talks[b].speakers.has(speaker))
}

// The two times overlap, or are less than a changeover apart.
pub fn Conference.lacks_changeover(self, a: Span, b: Span) -> Bool {
  a.start < b.end + @changeover and b.start < a.end + @changeover
}

// Each span ends by the time that any later one starts.
pub fn are_in_order(spans: [Span]) -> Bool {
  every i in 0..spans.size {
    every j in 0..i { spans[j].end <= spans[i].start }
  }
}

// Each is a position in a list of this many items, and none is repeated.
pub fn are_distinct_ids(ids: [Size], count: Int) -> Bool {
  every i, id in ids {
    id < count and every j in 0..i { ids[j] != id }
  }
}

// Returns every id of a list that has this many items.
pub fn all_ids(count: Size) -> List<Size> { List.filled_by(count, id => id) }

pub fn Span.overlaps(self, other: Span) -> Bool { @start < other.end and other.start < @end }

pub fn Span.covers(self, other: Span) -> Bool { @start <= other.start and other.end <= @end }

test "spans overlap if they share a minute, and not if they only touch" {
  hour = Span { start: 0, end: 60 }
  expect hour.overlaps(Span { start: 59, end: 70 }) and hour.overlaps(Span { start: 5, end: 6 })
  expect not hour.overlaps(Span { start: 60, end: 70 })
  expect not hour.overlaps(Span { start: -10, end: 0 })
}

test "spans that are in order may touch, but not overlap" {
  hour = Span { start: 0, end: 60 }
  expect are_in_order([]) and are_in_order([hour, Span { start: 60, end: 70 }])
  expect not are_in_order([hour, Span { start: each(-20, 0, 59), end: 70 }])
}

test "ids are in range, with no repeats" {
  expect are_distinct_ids([], 0) and are_distinct_ids([2, 0, 1], 3)
  expect not are_distinct_ids([2, 0, 2], 3) and not are_distinct_ids([3], 3)
}
