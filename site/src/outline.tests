test "a path leads down from the sentence" {
  expect Passage.topic(:letter).path()
    == [:topic(:lane), :topic(:gate), :topic(:neighbor), :topic(:letter)]
  expect Passage.bend(2).path() == [:topic(:hill), :bend(2)]
  expect Passage.topic(:tale).path().is_empty()
}

test "a matter's crossroads is at its own place until it's hurried past, and then at its last bend" {
  var walk = Walk()
  for matter in Matter.all {
    expect crossroads(matter, walk).last_stop(walk) == matter.place
  }

  walk.go(walk.home())
  walk.go(walk.home())
  expect crossroads(:message, walk) == :bend(1)
  expect passage_at(6, walk) == :bend(1) and passage_at(7, walk) == :topic(:home)
}

test "nobody reaches a decision without noticing its matter on the way" {
  for matter in Matter.all {
    path = Passage.topic(crux(matter)).path()
    expect Walk().noticed.has(matter) or path.any(passage => notices(passage) == matter)
  }
}
