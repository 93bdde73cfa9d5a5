import ./samples { evening_after }

test "only a walk that's at home is an evening" {
  expect Evening.of(Reading()) is none
  saved = json.encode(evening_after([]))
  expect json.try_decode<Evening>(saved) == evening_after([])
  expect json.try_decode<Evening>(saved.replace(`"position":5`, `"position":4`)) is none
}

test "the tally counts the hill and each bend that was opened" {
  expect evening_after([]).tally() == "1 of 4 decisions, 1 passage"
  expect evening_after([:hurry, :hurry]).tally() == "1 of 4 decisions, 4 passages"

  // Of these two bends, the walker only stops at the first.
  expect evening_after([:find(:dog), :hurry]).tally() == "2 of 4 decisions, 7 passages"
}

test "evenings differ by a decision, a passage or the order of their bends" {
  expect evening_after([:choose(:call)]) != evening_after([:choose(:write)])
  expect evening_after([:open(:bus)]) != evening_after([:open(:lane)])

  dog_first =
    evening_after([:open(:stile), :find(:dog), :hurry, :choose(:whistle), :find(:message)])
  dog_last = evening_after([:hurry, :find(:dog), :open(:stile), :choose(:call), :find(:dog)])
  expect dog_first.reading.walk.bends == [:dog, :message]
  expect dog_last.reading.walk.bends == [:message, :dog]
  expect dog_first.reading.seen == dog_last.reading.seen and dog_first != dog_last
}

test "the order of opening and deciding, and what's left open, make no difference" {
  expect evening_after([:open(:bus), :find(:dog), :choose(:sit), :choose(:call)])
    == evening_after([:choose(:call), :find(:dog), :choose(:sit), :open(:bus), :fold])
}
