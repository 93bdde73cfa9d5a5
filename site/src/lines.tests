const about_the_dog: List<Line> = [
  always("A dog."),
  when(:untouched(:dog), "She waited."),
  when(:put_off(:dog), "I went by."),
  when(:undecided(:dog), "Nothing was settled."),
  when(:did(:whistle), "I whistled."),
  when_both(:did_not(:whistle), :on_course, "I walked alone."),
  when(:astray, "The lane bent."),
]

fn told(walk: Walk, stop: Int) -> Text {
  true_lines(about_the_dog, walk.known_at(stop)).map(line => line.text).join(" ")
}

test "each stop tells only the lines that are true there" {
  var walk = Walk()
  walk.notice(:dog)
  expect told(walk, 2) == "A dog. She waited. Nothing was settled. I walked alone."
  walk.go(3)
  walk.decide(:whistle)
  expect told(walk, 2) == "A dog. I went by. Nothing was settled. The lane bent."
  expect told(walk, 5) == "A dog. I whistled."
  walk.decide(:give)
  expect told(walk, 5) == "A dog. I walked alone."
}

expect only_when(:astray, [when(:did(:sit), "a")]) == [when_both(:did(:sit), :astray, "a")]
