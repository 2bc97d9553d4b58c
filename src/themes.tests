import ./samples { talk }

fn with_topics() -> Conference {
  talks = [talk(5, [], [0, 1]), talk(5, [], [1]), talk(5, [], [2]), talk(5)]
  samples.conference(talks, 1, [10])
}

test "a session's title covers all of its talks' topics, with the commonest first" {
  expect title(with_topics(), [0]) == "Ants"
  expect title(with_topics(), [0, 1, 3]) == "Bees"
  expect title(with_topics(), [2, 0, 1]) == "Bees / Cats"
  expect title(with_topics(), [3]) == "General"
}

test "a talk is off theme if it has topics, but not the main one" {
  expect off_theme_count(with_topics(), [0, 1, 3]) == 0
  expect off_theme_count(with_topics(), [2, 0, 1]) == 1
}
