import ./matters { Choice }
import ./outline { Topic }

test "earlier evenings are listed newest first, once each" {
  var journal = Journal()
  for choice in [Choice.call, Choice.listen, Choice.write, Choice.listen] {
    journal.take_step(reading => reading.choose(choice))
    journal.take_step(reading => reading.walk_to(5))
    journal.start_over()
  }

  endings = ["came home humming.", "take down the clock.", "make up the spare bed."]
  expect journal.evenings.size == 3 and journal.reading == Reading()
  for index, ending in endings { expect journal.evenings[index].ends_with(ending) }
}

test "a walk that was saved at home by an earlier version keeps its sentence too" {
  var journal = json.decode<Journal>("""
    \{"reading":\{"walk":\{"noticed":["message"],"decisions":[["message","listen"]],"bends":[],
    "position":5},"opened":[],"seen":[]},"evenings":["An earlier one."]}
    """)
  journal.take_step(reading => reading.walk_to(0))
  journal.start_over()
  expect journal.evenings.size == 2 and journal.evenings[0].ends_with("came home humming.")
}

type Step =
  | go_home(Pick)  // This decides whatever is in the way first.
  | hurry
  | go_back(Pick)
  | open(Topic)
  | choose(Choice)
  | fold
  | start_over

type Pick = Size where it < 3
type Steps = List<Step> where it.size <= 20

fn apply(edit reading: Reading, step: Step) {
  match step {
    :go_home(pick) => {
      for matter in reading.walk.in_the_way(reading.walk.home()) {
        reading.choose(matter.choices()[pick])
      }

      reading.walk_to(reading.walk.home())
    }
    :hurry => reading.walk_to(reading.walk.home())
    :go_back(stop) => reading.walk_to(stop)
    :open(topic) => reading.open(:topic(topic))
    :choose(choice) => reading.choose(choice)
    :fold => reading.fold()
    :start_over => panic("starting over isn't a step within a reading")
  }
}

test "each walk that ever got home leaves the last sentence that it had there" (steps: Steps) {
  var journal = Journal(), expected = List<Text>()
  var last_at_home: Text? = none
  for step in steps + [:start_over] {
    if step == :start_over {
      journal.start_over()
      if last_at_home.take() is some(last) {
        expected = [last] + expected.filter(evening => evening != last)
      }
    } else {
      journal.take_step(reading => apply(edit reading, step))
      if journal.reading.walk.is_home() { last_at_home = sentence(journal.reading.walk) }
    }

    expect journal.evenings == expected
  }
}
