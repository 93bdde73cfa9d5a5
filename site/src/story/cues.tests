// What the words of the story give away, as a reader would take them. No proof can read English, so
// this is a second opinion on each line's facts. Write it from the prose, and don't generate it.
import ../lines { Fact }
import ../matters { Choice, Matter }

fn cues(fact: Fact) -> List<Str> {
  match fact {
    :did(choice) => cues_of_deed(choice)
    :did_not(:mend_gate) => ["lichen on the stone"]
    :did_not(:pick_pears) => ["my father’s kitchen"]
    :did_not(:write) => ["=the clock"]
    :did_not(_) => []

    :untouched(:neighbor) => ["came to a green gate", "=a neighbor", "letter I had never answered"]
    :untouched(:dog) => [
      "=crossed the mill bridge",
      "a black and white dog",
      "=what she was there for",
    ]
    :untouched(:garden) => ["=went along by the allotments", "a card from the committee"]
    :untouched(:message) => ["did not listen to my sister", "=one new message"]

    :put_off(:neighbor) => [
      "crept past a green gate", "pretended not to see", "went on not answering",
      "walked on the verge", "still on tiptoe", "hat was still moving", "a ladder creaked",
    ]
    :put_off(:dog) => [
      "my eyes on the water", "eye I would not meet", "left her to it", "hard at the river",
      "not watching me go", "a speck on the bridge", "I could hear the river",
    ]
    :put_off(:garden) => [
      "allotments rather fast", "as little as I could", "left tied there", "let the pencil turn",
      "too far to see a pencil", "rattle of dry pods",
    ]
    :put_off(:message) => [
      "put off my sister’s message",
      "getting older",
      "a signal some other day",
      "never been a signal",
    ]

    :undecided(:message) => ["walked home"]
    :undecided(_) => []
    :astray => ["hurried up the lane", "still not home", "It was, if anything, smaller"]
    :on_course => ["took the lane", "walked home", "came home", "the lane ran out"]
  }
}

fn cues_of_deed(choice: Choice) -> List<Str> {
  match choice {
    :pick_pears => [
      "picked pears", "came out with pears", "could use a hand", "not to need an answer",
      "took hold of the ladder", "pears knocked", "left him a pear", "eat two pears",
      "lighter on one side", "mouthful of pear", "smell of pears", "pears along the sill",
    ]
    :ask => [
      "how my father died", "heard the whole of it", "who could tell me", "answer with a question",
      "Was he on his own", "dry my face", "lying on his feet", "bucket was still there",
      "put her lamp", "the bucket and the knee", "the sun and a bucket",
    ]
    :mend_gate => [
      "mended a neighbor’s gate", "back on its hinges", "not for much longer", "the right size",
      "understood about hinges", "answering with a stone", "knuckle", "hung properly",
      "opening and shutting a gate", "done the gate", "had a reputation",
    ]
    :whistle => [
      "whistled", "with company", "about to be mine", "was listening for", "Two notes",
      "not a fair exchange", "Moss went", "Moss lay down", "Moss opened one eye",
      "leaning on the stile", "barked at my hand", "the dog reached first", "down across my feet",
    ]
    :sit => [
      "an old dog wait", "my legs went dead", "last evening of waiting", "should do that alone",
      "sat down beside her", "knew as well as I did", "in to her supper", "pins and needles",
      "bridge was empty", "listening for boots",
    ]
    :give => [
      "gave away a good dog", "left something of my father’s", "about to be Tom’s",
      "whose dog she really was", "She’s yours, Tom", "That made two things", "white hairs",
      "In the mill yard", "take down to Tom",
    ]
    :sign => [
      "signed", "took on an allotment", "mine now", "room for my name", "made it binding",
      "pulled up one thistle", "my allotment", "mentioned the allotment", "the catalog at B",
    ]
    :save_seed => [
      "a pocket with seed", "a pocketful", "somebody else’s", "room on the back", "to make room",
      "turned the card over", "I rattled", "beans into a saucer",
    ]
    :leave_wild => [
      "finches", "go to the birds", "full of wings", "not be getting back", "and allowed it",
      "gold smoke", "card on the dresser",
    ]
    :call => [
      "called my sister", "never needed to play", "picked up before it rang", "I told her",
      "she said, awed", "heard the voice", "she asked after", "train in the morning", "spare bed",
      "argument properly tomorrow",
    ]
    :listen => ["listened to my sister twice", "not what I thought", "humming", "last five notes"]
    :write => [
      "four words",
      "will never hear",
      "take down the clock",
      "Nell’s clock",
      "the stupid clock",
    ]
  }
}

// What a bend says of whichever matter it has brought round, if the walker passes it again.
const going_by: List<Str> = [
  ", and I went by",
  "trick of the light",
  "I walked faster",
  "deal with it when I got home",
]

// A cue that begins with "=" has to be the whole text, since longer phrases begin the same way.
fn has_cue(text: Str, cue: Str) -> Bool {
  if cue.strip_prefix("=") is some(whole) { text == whole } else { text.contains(cue) }
}

// The facts that these words tell. `brought_round` is the matter of the bend that they're in.
pub fn facts_in(words: Str, brought_round: Matter? = none) -> Set<Fact> {
  text = words.words().list().join(" ")
  var facts: List<Fact> = [:astray, :on_course]
  for choice in Choice.all { facts.extend([:did(choice), :did_not(choice)]) }
  for matter in Matter.all {
    facts.extend([:undecided(matter), :untouched(matter), :put_off(matter)])
  }

  var found = Set.of(facts.filter(fact => cues(fact).any(cue => has_cue(text, cue))))
  if brought_round is some(matter) and going_by.any(cue => text.contains(cue)) {
    found.add(:put_off(matter))
  }

  found
}
