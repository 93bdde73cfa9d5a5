import ./matters { Choice }

test "earlier evenings are listed newest first, once each" {
  var journal = Journal {}
  for choice in [Choice.call, Choice.listen, Choice.write, Choice.listen] {
    journal.reading.choose(choice)
    journal.reading.walk_to(5)
    journal.start_over()
  }

  endings = ["came home humming.", "take down the clock.", "make up the spare bed."]
  expect journal.evenings.size == 3 and journal.reading == Reading()
  for index, ending in endings { expect journal.evenings[index].ends_with(ending) }
}
