// The green gate, Mrs. Okoro, and the letter that was never answered.
import ../lines { Line, Script, always, when }

pub const gate = Script {
  summary: [
    when(:untouched(:neighbor), "came to a green gate"),
    when(:put_off(:neighbor), "crept past a green gate"),
    when(:did(:pick_pears), "went in at a green gate and came out with pears"),
    when(:did(:ask), "stood at a green gate and heard the whole of it"),
    when(:did(:mend_gate), "set a green gate back on its hinges"),
  ],
  details: [
    always("""
      It belongs to the first cottage you come to, and I found it hanging by [hinge]. Behind it
      stood a pear tree with more fruit than sense. There was a ladder in the tree, and on the
      ladder was [neighbor].
      """),
  ],
}

pub const hinge = Script {
  summary: [always("one hinge"), when(:did(:mend_gate), ", though not for much longer")],
  details: [
    always("""
      My father had been going to see to it for eleven years. He had got as far as buying the pin.
      He put it on top of the gatepost, in its paper bag, under a stone, so as not to lose it.
      """),
    when(:did(:mend_gate), "It turned out to be exactly the right size."),
    when(:did_not(:mend_gate), "There was lichen on the stone."),
  ],
}

pub const neighbor = Script {
  summary: [
    when(:untouched(:neighbor), "a neighbor"),
    when(:put_off(:neighbor), "a neighbor I pretended not to see"),
    when(:did(:pick_pears), "a neighbor who could use a hand"),
    when(:did(:ask), "the one person who could tell me"),
    when(:did(:mend_gate), "a neighbor who understood about hinges"),
  ],
  details: [
    always("""
      Mrs. Okoro, seventy-nine, in her late husband’s hat. It was she who found my father, that
      morning in April. I had been hoping, I now noticed, that she would be indoors, because of
      [letter].
      """),
  ],
}

pub const letter = Script {
  summary: [
    when(:untouched(:neighbor), "the letter I had never answered"),
    when(:put_off(:neighbor), "a letter I went on not answering"),
    when(:did(:pick_pears), "a letter that turned out not to need an answer"),
    when(:did(:ask), "a letter I could only answer with a question"),
    when(:did(:mend_gate), "a letter I ended up answering with a stone"),
  ],
  details: [
    always("""
      Two sides of blue paper. It said that she was there if I ever wanted to know anything. I had
      begun my reply nine times and never got past the weather. Now the ladder creaked. She had not
      seen me yet, and the verge was soft enough to walk on without a sound.
      """),
  ],
  outcome: [when(:put_off(:neighbor), "I walked on the verge.")] + outcomes,
}

pub const outcomes: List<Line> = [
  when(:did(:pick_pears), """
    I went in and took hold of the ladder. “You’re late,” she said, not looking down, “the wasps
    have had the best,” and began handing me pears. We did the whole south side. When I started on
    about the letter she said that it wasn’t a bill, and filled my pockets until my coat hung
    crooked.
    """),
  when(:did(:ask), """
    “Was he on his own?” I said, to her boots. She came down one rung at a time. He was at the
    allotment, she said, sitting on his bucket with the sun on his face and the dog across his
    feet. She had told him all about her knee before she understood. “He always was a good
    listener.” We both laughed, and then we did the other thing.
    """),
  when(:did(:mend_gate), """
    I lifted the stone off the gatepost. The pin he had bought was under it, and I knocked it home
    with the same stone, skinning a knuckle. The picking had stopped. I swung the gate open, and
    shut, and open. “That’s a very nice letter,” said Mrs. Okoro, from inside the tree.
    """),
]
