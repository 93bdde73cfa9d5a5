// The things that the walker could avoid, and what can be done about each.

// A matter's place is the number of its landmark's stop, by which a saved walk is checked.
pub table Matter | place: Int | title: Str {
  neighbor       | 1          | "Mrs. Okoro"
  dog            | 2          | "the dog"
  garden         | 3          | "Plot Nine"
  message        | 4          | "Nell’s message"
}

// A label is what the reader is offered, and a deed is how a summary tells it afterward.
pub table Choice | matter: Matter | label: Str                           | deed: Str {
  pick_pears     | :neighbor      | "Hold the ladder for her"            | "picked pears with Mrs. Okoro"
  ask            | :neighbor      | "Ask about that morning"             | "heard how my father died"
  mend_gate      | :neighbor      | "Say nothing, and mend the gate"     | "mended a neighbor’s gate"
  whistle        | :dog           | "Whistle, the way he did"            | "whistled up an old dog"
  sit            | :dog           | "Sit down and wait with her"         | "helped an old dog wait"
  give           | :dog           | "Tell Tom she is his now"            | "gave away a good dog"
  sign           | :garden        | "Sign for another year"              | "signed for a year of beans"
  save_seed      | :garden        | "Save the seed, and let the plot go" | "filled a pocket with seed"
  leave_wild     | :garden        | "Leave it all to the finches"        | "left a garden to the finches"
  call           | :message       | "Call her, without listening"        | "called my sister"
  listen         | :message       | "Just listen"                        | "listened to my sister twice"
  write          | :message       | "Delete it, and write to her"        | "sent my sister four words"
}

pub fn Matter.choices(self) -> List<Choice> { Choice.all.filter(choice => choice.matter == self) }
