// A plain model of the sentence that a finished walk folds to. It calls none of the story's code.
import ./matters { Choice, Matter }

pub table deed(choice: Choice) -> Str {
  :pick_pears => "picked pears with Mrs. Okoro"
  :ask        => "heard how my father died"
  :mend_gate  => "mended a neighbor’s gate"
  :whistle    => "whistled up an old dog"
  :sit        => "helped an old dog wait"
  :give       => "gave away a good dog"
  :sign       => "signed for a year of beans"
  :save_seed  => "filled a pocket with seed"
  :leave_wild => "left a garden to the finches"
  :call       => "called my sister"
  :listen     => "listened to my sister twice"
  :write      => "sent my sister four words"
}

pub fn plain_sentence(choices: [Choice], bends: [Matter]) -> Text {
  var clauses: List<Text> = ["One October evening I got off the bus"]
  clauses.push(
    if bends.all(it => it == :message) { "took the lane" } else { "hurried up the lane" }
  )
  for choice in Choice.all {
    if choices.has(choice) and not bends.has(choice.matter) { clauses.push(deed(choice)) }
  }

  if bends.has(:message) { clauses.push("put off my sister’s message") }
  if not bends.is_empty() {
    clauses.push("went {bends_in_words(bends.size)} out of my way")
  }

  for number, matter in bends {
    choice = choices.first_where(it => it.matter == matter) else panic("the walk isn't finished")
    if number == bends.size - 1 {
      clauses.push("finally {deed(choice)}")
    } else if not bends[number + 1..].has(matter) {
      clauses.push(deed(choice))
    }
  }

  if choices.has(:call) { clauses.push("and came home to make up the spare bed.") }
  if choices.has(:listen) { clauses.push("and came home humming.") }
  if choices.has(:write) { clauses.push("and came home to take down the clock.") }
  clauses.join(", ")
}

fn bends_in_words(count: Int) -> Text {
  few = "a two three four five six seven eight nine ten".words().list()
  "{few.get(count - 1) else "{count}"} {if count == 1 { "bend" } else { "bends" }}"
}
