import ./matters { Choice, Matter }
import ./outline { Passage }
import ./samples { Move, make_move }
import ./shelf { Shelf }
import ./telling { sentence }

fn end_walk(edit journal: Journal, edit shelf: Shelf) {
  journal.start_over()
  waiting = journal.waiting()
  for entry in waiting { shelf.add(entry) }
  journal.remove_waiting(waiting)
}

fn sentences_on(shelf: Shelf) -> List<Text> {
  shelf.entries.map(entry => match entry {
    :evening(evening) => evening.sentence()
    :sentence(words) => words
  })
}

test "earlier evenings are listed newest first, once each" {
  var journal = Journal(), shelf = Shelf()
  for choice in [Choice.call, Choice.listen, Choice.write, Choice.listen] {
    journal.take_step(reading => reading.choose(choice))
    journal.take_step(reading => reading.walk_to(5))
    end_walk(edit journal, edit shelf)
  }

  endings = ["came home humming.", "take down the clock.", "make up the spare bed."]
  expect shelf.entries.size == 3 and journal == Journal()
  for index, ending in endings { expect sentences_on(shelf)[index].ends_with(ending) }
}

test "a walk that was saved at home by an earlier version keeps its sentence too" {
  var shelf = Shelf()
  var journal = json.decode<Journal>("""
    \{"reading":\{"walk":\{"noticed":["message"],"decisions":[["message","listen"]],"bends":[],
    "position":5},"opened":[],"seen":[]},"evenings":["An earlier one."]}
    """)
  journal.take_step(reading => reading.walk_to(0))
  end_walk(edit journal, edit shelf)
  expect shelf.entries is [:evening(_), :sentence("An earlier one.")]
  expect sentences_on(shelf)[0].ends_with("came home humming.")
}

// None stands for starting over.
type Steps = List<Move?> where it.size <= 20

data Memory {
  decisions: List<Choice?>,
  bends: List<Matter>,
  passages: Set<Passage>,
  sentence: Text,
}

fn memory_of(reading: Reading) -> Memory {
  Memory {
    decisions: Matter.all.map(matter => reading.walk.decisions.get(matter)),
    bends: reading.walk.bends,
    passages: reading.seen,
    sentence: sentence(reading.walk),
  }
}

test "each walk that ever got home leaves the last evening that it had there" (steps: Steps) {
  var journal = Journal(), shelf = Shelf(), expected = List<Memory>()
  var last_at_home: Memory? = none
  for step in steps + [none] {
    if step is some(move) {
      journal.take_step(reading => make_move(edit reading, move))
      if journal.reading.walk.is_home() { last_at_home = memory_of(journal.reading) }
    } else {
      end_walk(edit journal, edit shelf)
      if last_at_home.take() is some(last) {
        expected = [last] + expected.filter(memory => memory != last)
      }
    }

    expect expected == shelf.entries.map(entry => match entry {
      :evening(evening) => memory_of(evening.reading)
      :sentence(_) => panic("only the sentence was kept")
    })
  }
}
