// The steps from which the tests draw walks. The three kinds are types of their own, since a single
// type with a `where` for each test is drawn in shorter lists, which miss the rarer walks.
import random
import ./evening { Evening }
import ./matters { Choice, Matter }
import ./outline { Passage, Topic, crossroads }
import ./reading { Reading }
import ./telling { details }
import ./walk { Walk }

pub type Pick = Size where it < 3

// A move may skip several presses, so that a short list of them often gets home.
pub type Move =
  | go_home(Pick)  // This decides whatever is in the way first.
  | hurry
  | go_back(Pick)
  | open(Topic)
  | find(Matter)
  | choose(Choice)
  | fold

pub type Moves = List<Move> where it.size <= 20

pub fn make_move(edit reading: Reading, move: Move) {
  match move {
    :go_home(pick) => {
      for matter in reading.walk.in_the_way(reading.walk.home()) {
        reading.choose(matter.choices()[pick])
      }

      reading.walk_to(reading.walk.home())
    }
    :hurry => reading.walk_to(reading.walk.home())
    :go_back(stop) => reading.walk_to(stop)
    :open(topic) => reading.open(:topic(topic))
    :find(matter) => for passage in crossroads(matter, reading.walk).path() {
      reading.open(passage)
    }
    :choose(choice) => reading.choose(choice)
    :fold => reading.fold()
  }
}

// A page is too slow for hundreds of generated runs, so its tests take a few short walks by seed.
pub fn few_moves(seed: Int) -> List<Move> {
  var dice = random.new(seed), moves = List<Move>()
  for _ in 0..=dice.below(6) {
    moves.push(match dice.below(6) {
      0 => :go_home(0)
      1 => :hurry
      2 => :find(Matter.all[dice.below(4)])
      3 => :open(Topic.all[1 + dice.below(Topic.all.size - 1)])
      else => :choose(Matter.message.choices()[dice.below(3)])
    })
  }

  moves
}

// The walker makes these moves, and then goes home.
pub fn evening_after(moves: [Move]) -> Evening {
  var reading = Reading()
  for move in moves { make_move(edit reading, move) }
  make_move(edit reading, :go_home(0))
  Evening.of(reading) else panic("the walker didn't get home")
}

// Every passage has been opened, and the message was hurried past this many times.
pub fn evening_with_bends(count: Int) -> Evening {
  var moves = List<Move>()
  for matter in [Matter.neighbor, :dog, :garden] {
    moves += [:find(matter), :choose(matter.choices()[0])]
  }

  moves += List.filled(count, Move.hurry) + [:choose(:call)]
  evening_after(moves + Topic.all[1..].map(topic => Move.open(topic)))
}

pub type Few = Size where it < 64

// A press only opens what the reader could see.
pub type Press = toggle(Few) | choose(Choice) | face(Matter) | walk_on | go_back(Few) | hurry | fold
pub type Presses = List<Press> where it.size <= 30

pub fn make_press(edit reading: Reading, press: Press) {
  match press {
    :toggle(number) => {
      shown = phrases(reading)
      passage = shown[number % shown.size]
      if reading.opened.has(passage) { reading.close(passage) } else { reading.open(passage) }
    }
    :face(matter) => reading.face(matter)
    :walk_on => reading.walk_to(reading.walk.position + 1)
    :go_back(stop) => reading.walk_to(stop % (reading.walk.position + 1))
    :choose(choice) => make_move(edit reading, :choose(choice))
    :hurry => make_move(edit reading, :hurry)
    :fold => make_move(edit reading, :fold)
  }
}

// The phrases that are on the page, in order.
pub fn phrases(reading: Reading, within: Passage = :topic(:tale)) -> List<Passage> {
  var found = List<Passage>()
  for piece in details(within, reading.walk) {
    :phrase(passage, _, _) = piece else continue
    found.push(passage)
    if reading.opened.has(passage) { found += phrases(reading, within: passage) }
  }

  found
}

// A stride is on a walk that has no reader, so it can notice a matter without passing any other.
pub type Stride = go(u8) | hurry | notice(Matter) | decide(Choice)
pub type Strides = List<Stride> where it.size <= 40

pub fn make_stride(edit walk: Walk, stride: Stride) {
  match stride {
    :go(stop) => walk.go(Int(stop) % (walk.home() + 1))
    :hurry => walk.go(walk.home())
    :notice(matter) => {
      walk.go(0)
      walk.notice(matter)
    }
    :decide(choice) => if walk.noticed.has(choice.matter) { walk.decide(choice) }
  }
}
