// Where the walk begins. Nothing here has to be decided.
import ../lines { Script, always }

pub const bus = Script {
  summary: [always("got off the bus")],
  details: [
    always("""
      It was the last bus, and I was the last person on it. [driver]. Then the doors sighed shut
      and left me beside [shelter]. I was carrying [bag].
      """),
  ],
}

pub const driver = Script {
  summary: [always("The driver knew my face")],
  details: [
    always("""
      He had driven this route when I was at school, and he studied me in his long mirror for three
      villages before he placed me. “You’re Arthur’s youngest,” he said. I said I was. Neither of
      us knew what tense to put it in.
      """),
  ],
}

pub const shelter = Script {
  summary: [always("the old wooden shelter")],
  details: [
    always("""
      The timetable had faded to the color of tea. Under it, low down, were my initials and my
      sister’s, cut with a compass point. Up in the rafters was [nest].
      """),
  ],
}

pub const nest = Script {
  summary: [always("an empty swallows’ nest")],
  details: [
    always("""
      Every April my father telephoned to say that they were back, and then, having no other news,
      to say what the call must be costing. This April nobody told me. They had come anyway, and
      raised five, and gone.
      """),
  ],
}

pub const bag = Script {
  summary: [always("not much of a bag")],
  details: [
    always("""
      Two shirts, a toothbrush, a roll of black sacks. I had told everyone that one weekend would
      be enough to empty a house. It had been standing shut since the funeral, a mile up the lane,
      and for six months I had been very busy.
      """),
  ],
}
