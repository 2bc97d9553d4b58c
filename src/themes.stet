// What the talks of a session have in common.
import ./conference { Conference, TalkId, TopicId }

// Returns the topic that the most talks have. A tie goes to the one that comes up first.
fn main_topic(conference: Conference, talks: [TalkId]) -> TopicId? {
  var best: TopicId? = none, most = 0
  for talk in talks {
    for topic in conference.talks[talk].topics {
      count = talks.count(other => conference.talks[other].topics.has(topic))
      if count > most { (best, most) = (topic, count) }
    }
  }

  best
}

// Counts the talks that lack the main topic. A talk with no topics is at home anywhere.
pub fn off_theme_count(conference: Conference, talks: [TalkId]) -> Int {
  theme = main_topic(conference, talks) else return 0
  talks.count(talk => {
    topics = conference.talks[talk].topics
    not topics.is_empty() and not topics.has(theme)
  })
}

// Names a session after its main topic, and after as many more as it takes to cover its talks.
pub fn title(conference: Conference, talks: [TalkId]) -> Text {
  var names = List<Text>(), uncovered = copy talks
  while main_topic(conference, uncovered) is some(topic) {
    names.push(conference.topics[topic])
    uncovered.retain(talk => not conference.talks[talk].topics.has(topic))
  }

  if names.is_empty() { "General" } else { names.join(" / ") }
}
