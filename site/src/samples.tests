// Walks that the tests of evenings share.
import ./evening { Evening }
import ./matters { Choice, Matter }
import ./outline { Topic, crossroads }
import ./reading { Reading }

pub type Pick = Size where it < 3

pub type Move =
  | go_home(Pick)  // This decides whatever is in the way first.
  | hurry
  | go_back(Pick)
  | open(Topic)
  | find(Matter)
  | choose(Choice)
  | fold

pub type Moves = List<Move> where it.size <= 20

pub fn make_move(edit reading: Reading, move: Move) {
  match move {
    :go_home(pick) => {
      for matter in reading.walk.in_the_way(reading.walk.home()) {
        reading.choose(matter.choices()[pick])
      }

      reading.walk_to(reading.walk.home())
    }
    :hurry => reading.walk_to(reading.walk.home())
    :go_back(stop) => reading.walk_to(stop)
    :open(topic) => reading.open(:topic(topic))
    :find(matter) => for passage in crossroads(matter, reading.walk).path() {
      reading.open(passage)
    }
    :choose(choice) => reading.choose(choice)
    :fold => reading.fold()
  }
}

// The walker makes these moves, and then goes home.
pub fn evening_after(moves: [Move]) -> Evening {
  var reading = Reading()
  for move in moves { make_move(edit reading, move) }
  make_move(edit reading, :go_home(0))
  Evening.of(reading) else panic("the walker didn't get home")
}

// Every passage has been opened, and the message was hurried past this many times.
pub fn evening_with_bends(count: Int) -> Evening {
  var moves = List<Move>()
  for matter in [Matter.neighbor, :dog, :garden] {
    moves += [:find(matter), :choose(matter.choices()[0])]
  }

  moves += List.filled(count, Move.hurry) + [:choose(:call)]
  evening_after(moves + Topic.all[1..].map(topic => Move.open(topic)))
}
