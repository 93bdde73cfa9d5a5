test "making for home with the message unplayed ends at a new bend, however often it's tried" {
  var walk = Walk()
  for tries in 1..=30 {
    walk.go(walk.home())
    expect walk.bends.size == tries and walk.position == 4 + tries and not walk.is_home()
  }

  walk.decide(:listen)
  walk.go(walk.home())
  expect walk.is_home() and walk.bends.size == 30
}

test "what was never noticed makes no bend" {
  var walk = Walk()
  walk.decide(:call)
  walk.go(walk.home())
  expect walk.is_home() and walk.bends.is_empty()
}

test "stopping at a matter, or going back from it, isn't hurrying past it" {
  var walk = Walk()
  walk.go(2)
  walk.notice(:dog)
  walk.go(2)
  walk.go(0)
  expect walk.bends.is_empty()
}

test "each matter that's passed gets its own bend, in the order of the lane" {
  var walk = Walk()
  walk.notice(:garden)
  walk.notice(:neighbor)
  walk.go(walk.home())
  expect walk.bends == [:neighbor, :garden, :message]
  expect walk.stop_of(:garden) == 6 and walk.position == 5
}

test "once a matter has moved on to a bend, passing its old place adds no more" {
  var walk = Walk()
  walk.notice(:neighbor)
  walk.go(2)
  walk.go(0)
  walk.go(3)
  expect walk.bends == [:neighbor]
}

test "a decision made at a bend is only known from that bend on" {
  var walk = Walk()
  walk.notice(:dog)
  walk.go(3)
  walk.decide(:whistle)
  expect walk.standing(:dog, 1) == :untouched
  expect walk.standing(:dog, 2) == :put_off and walk.standing(:dog, 4) == :put_off
  expect walk.standing(:dog, 5) == :settled(:whistle)
}

test "a saved walk that's home with something unresolved can't be read" {
  var walk = Walk()
  walk.go(4)
  saved = json.encode(walk)
  expect json.try_decode<Walk>(saved) == walk
  expect json.try_decode<Walk>(saved.replace(`"position":4`, `"position":5`)) is none
}

test "a saved walk that never noticed the message can't be read, as it could end unchanged" {
  saved = json.encode(Walk())
  expect saved.contains(`"noticed":["message"]`)
  expect json.try_decode<Walk>(saved.replace(`["message"]`, "[]")) is none
}
