import ./samples { Moves, evening_after, evening_with_bends }

const long_way_code = "v1002000000110110000000000000110000NMh"

// Links like these have been sent, so their meaning can't change.
test "the long way's code holds its decisions, its bends and its passages" {
  evening = evening_after([
    :find(:neighbor), :hurry, :choose(:pick_pears), :find(:message), :choose(:listen),
  ])
  expect encode(evening) == long_way_code and decode(long_way_code) == evening
  expect Topic.all.map(topic => topic.name).join(" ")
    == "tale bus driver shelter nest bag lane gate hinge neighbor letter bridge river heron dog "
      + "vigil allotments scarecrow plot card stile valley quarrel phone hill home door kitchen "
      + "clock window"
}

test "any evening comes back from its code, and none from a part of it" (moves: Moves) {
  code = encode(evening_after(moves))
  expect decode(code) == evening_after(moves)
  for size in 0..code.size { expect decode(code[..size]) is none }
}

test "a changed code is refused, unless it's just what another evening would have" (
  moves: Moves,
  place: u8,
) {
  code = encode(evening_after(moves))
  at = Int(place) % code.size
  for letters in ["", "0", "1", "3", "4", "d", "M", "h", "hh", "é", " "] {
    changed = "{code[..at]}{letters}{code[at + 1..]}"
    if decode(changed) is some(other) {
      expect encode(other) == changed and other.sentence().contains("came home")
    }
  }
}

test "a code that breaks a rule of the walk holds no evening" {
  expect decode(long_way_code.replace("NM", "NdM")) is none       // The dog was never noticed.
  expect decode(long_way_code.replace("v1002", "v1102")) is none  // Nor could she be decided.
  expect decode(long_way_code.replace("v1002", "v0002")) is none  // Mrs. Okoro is left behind.
  expect decode(long_way_code.replace("v1002", "v0002").replace("NM", "MM")) is none
  expect decode(long_way_code.replace("v1002", "v1000").replace("NM", "NN")) is none  // So is Nell.
  expect decode(long_way_code.replace("NM", "")) is none  // There's no hill to have opened.
}

test "200 bends can be sent, and 201 can't" {
  expect can_send(evening_with_bends(200)) and not can_send(evening_with_bends(201))
  expect decode(encode(evening_with_bends(200))) == evening_with_bends(200)
}
