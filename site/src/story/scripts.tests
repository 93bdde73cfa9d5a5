import ../matters { Choice }

const some_bends: List<Matter> = [:message, :dog, :message]

test "each topic is named in its parent's details, and in no other's" {
  for parent in Topic.all {
    details = script(:topic(parent), some_bends).details
    for topic in Topic.all {
      mentions = details.count(line => line.text.contains("[{topic.name}]"))
      expect mentions == (if topic.parent == parent { 1 } else { 0 })
    }
  }
}

test "only a matter's last bend can tell how it was decided" {
  tells_choice = [0, 1, 2].map(number => {
    script(:bend(number), some_bends).outcome.any(line => line.facts.has(:did(Choice.listen)))
  })

  expect tells_choice == [false, false, true]
}
