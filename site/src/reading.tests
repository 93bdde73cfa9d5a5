import ./plain_sentence { plain_sentence }
import ./samples { Moves, Pick, Presses, evening_after, make_press, phrases }
import ./telling { details, outcome, sentence, summary }

fn page_text(reading: Reading) -> List<Text> {
  phrases(reading).map(passage => {
    if reading.opened.has(passage) { full_text(passage, reading.walk) } else { "closed" }
  })
}

fn full_text(passage: Passage, walk: Walk) -> Text {
  inside = details(passage, walk).map(piece => piece.text()).join("")
  "{summary(passage, walk)}: {inside}{outcome(passage, walk)}"
}

fn after_opening(topics: [Topic]) -> Reading {
  var reading = Reading()
  for topic in topics { reading.open(:topic(topic)) }
  reading
}

test "opening a later phrase hurries past the neighbor, but only once she has been noticed" {
  expect after_opening([:lane, :gate, :bridge]).walk.bends.is_empty()
  expect after_opening([:lane, :gate, :neighbor, :hinge, :bus]).walk.bends.is_empty()
  expect after_opening([:lane, :gate, :neighbor, :bridge]).walk.bends == [:neighbor]
}

test "reopening a phrase that lies beyond a waiting matter isn't hurrying" {
  var reading = after_opening([:lane, :bridge, :gate, :neighbor])
  reading.close(:topic(:bridge))
  reading.open(:topic(:bridge))
  expect reading.walk.position == 1 and reading.walk.bends.is_empty()
}

test "from home, each passage is read where the walker is, apart from the three that they notice" (
  moves: Moves,
) {
  at_home = evening_after(moves).reading
  bends = List.filled_by(at_home.walk.bends.size, number => Passage.bend(number))
  for passage in Topic.all.map(topic => Passage.topic(topic)) + bends {
    if at_home.seen.has(passage) or not passage.exists(at_home.walk) { continue }
    var stayed = copy at_home, went_back = copy at_home
    stayed.open(passage)
    went_back.walk_to(0)
    went_back.open(passage)
    expect stayed.seen.has(passage)
    expect full_text(passage, stayed.walk) == full_text(passage, went_back.walk)
    is_noticed = passage is :topic(:neighbor) | :topic(:dog) | :topic(:plot)
    expect stayed.walk == if is_noticed { went_back.walk } else { at_home.walk }
  }
}

test "making for home opens the bend that gets in the way" {
  var reading = Reading()
  reading.walk_to(reading.walk.home())
  expect reading.opened.has(:bend(0)) and not reading.opened.has(:topic(:home))
}

test "requests from a stale tab do nothing" {
  var reading = Reading()
  reading.open(:bend(0))
  reading.open(:topic(:hill))
  reading.choose(:whistle)
  reading.face(:dog)
  reading.walk_to(6)
  expect reading == Reading()
}

test "after any reading, closing and reopening any passage restores the page" (presses: Presses) {
  var reading = after_opening([:lane, :gate, :neighbor])
  for press in presses { make_press(edit reading, press) }
  before = page_text(reading)
  for passage in phrases(reading).filter(it => reading.opened.has(it)) {
    reading.close(passage)
    reading.open(passage)
    expect page_text(reading) == before
  }
}

test "a passage changes only by deciding or hurrying past something at or before it" (
  presses: Presses,
) {
  var reading = after_opening([:lane, :bridge, :allotments, :plot, :dog, :gate, :neighbor])
  for press in presses {
    (was, shown) = (copy reading.walk, phrases(reading))
    make_press(edit reading, press)
    now = reading.walk
    touched = Matter.all.filter(matter => {
      was.decisions.get(matter) != now.decisions.get(matter)
        or was.stop_of(matter) != now.stop_of(matter)
    })

    for passage in shown {
      if touched.any(matter => was.stop_of(matter) <= passage.last_stop(now)) { continue }
      expect full_text(passage, now) == full_text(passage, was)
    }
  }
}

test "the walker has noticed just what the reader has been shown" (presses: Presses) {
  var reading = after_opening([:lane, :allotments, :bridge, :gate])
  var shown = Set.of([Matter.message])
  for press in presses {
    make_press(edit reading, press)
    for passage in phrases(reading).filter(it => reading.opened.has(it)) {
      text = full_text(passage, reading.walk)
      if text.contains("Mrs. Okoro, seventy-nine") { shown.add(:neighbor) }
      if text.contains("Moss. My father’s dog.") { shown.add(:dog) }
      if text.contains("put up the poles and sow his beans") { shown.add(:garden) }
    }

    expect reading.walk.noticed == shown and reading.walk.bends.all(matter => shown.has(matter))
  }
}

data Picks { neighbor: Pick, dog: Pick, garden: Pick, message: Pick }

test "from any reading, facing what's left leads home to one changed sentence" (
  presses: Presses,
  picks: Picks,
  is_rethinking: Bool,
) {
  var reading = after_opening([:lane, :bridge, :dog])
  for press in presses { make_press(edit reading, press) }
  for matter in Matter.all.sorted_by(it => reading.walk.stop_of(it)) {
    if reading.walk.decisions.has(matter) and not is_rethinking { continue }
    pick = [picks.neighbor, picks.dog, picks.garden, picks.message][Int(matter)]
    reading.face(matter)
    reading.choose(matter.choices()[pick])
  }

  reading.walk_to(reading.walk.home())
  reading.fold()
  expect_one_changed_sentence(reading)
}

fn expect_one_changed_sentence(reading: Reading) {
  folded = sentence(reading.walk)
  expect reading.walk.is_home() and phrases(reading).size <= 5
  expect phrases(reading).all(passage => not reading.opened.has(passage))
  expect folded != sentence(Walk()) and folded.contains("came home")
  expect folded.replace("Mrs.", "Mrs").find('.') == folded.replace("Mrs.", "Mrs").size - 1
  expect folded == plain_sentence(reading.walk.decisions.values(), reading.walk.bends)
}

data Plan { on_the_spot: List<Choice> = [], at_a_bend: List<Choice> = [] }

// Each matter is decided in any way, on the spot or at a bend. Only the message can't be missed.
fn every_plan() -> List<Plan> {
  var plans: List<Plan> = [Plan {}]
  for matter in Matter.all {
    var longer: List<Plan> = if matter == :message { [] } else { copy plans }
    for plan in plans {
      for choice in matter.choices() {
        longer.push(Plan { ..plan, on_the_spot: plan.on_the_spot + [choice] })
        longer.push(Plan { ..plan, at_a_bend: plan.at_a_bend + [choice] })
      }
    }

    plans = longer
  }

  plans
}

fn read_through(plan: Plan) -> Reading {
  var reading = Reading()
  for choice in (plan.on_the_spot + plan.at_a_bend).sorted_by(it => it.matter.place) {
    for passage in crossroads(choice.matter, reading.walk).path() { reading.open(passage) }
    if plan.on_the_spot.has(choice) { reading.choose(choice) }
  }

  reading.walk_to(5)  // This is past the stile, and past no bend.
  for choice in plan.at_a_bend { reading.choose(choice) }
  reading.walk_to(reading.walk.home())
  reading.fold()
  reading
}

test "each of the 2,058 ways home folds to a sentence of its own" {
  set_time_limit(2m)
  var sentences = Set<Text>()
  for plan in every_plan() {
    reading = read_through(plan)
    expect reading.walk.bends == plan.at_a_bend.map(choice => choice.matter)
    expect Set.of(reading.walk.decisions.values()) == Set.of(plan.on_the_spot + plan.at_a_bend)
    expect_one_changed_sentence(reading)
    sentences.add(sentence(reading.walk))
  }

  expect sentences.size == 2058
}

test "a first decision draws the walker to it, but never past something else" {
  var reading = after_opening([:stile, :phone, :lane, :gate, :neighbor])
  reading.choose(:call)
  expect reading.walk.position == 1 and reading.walk.bends.is_empty()

  reading = after_opening([:stile, :phone, :bus])
  reading.choose(:call)
  expect reading.walk.position == 4
}

test "a saved reading can't be read if it has shown Mrs. Okoro without noticing her, or the reverse" {
  saved = json.encode(after_opening([:lane, :gate, :neighbor]))
  expect json.try_decode<Reading>(saved) is not none
  expect json.try_decode<Reading>(saved.replace(`"message","neighbor"`, `"message"`)) is none
  expect json.try_decode<Reading>(saved.replace(`"topic":"neighbor"`, `"topic":"hinge"`)) is none
}
