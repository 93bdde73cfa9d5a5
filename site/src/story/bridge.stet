// The mill bridge, and the dog who waits on it.
import ../lines { Line, Script, always, when, when_both }

pub const bridge = Script {
  summary: [
    when(:untouched(:dog), "crossed the mill bridge"),
    when(:put_off(:dog), "crossed the mill bridge with my eyes on the water"),
    when(:did(:whistle), "crossed the mill bridge and came off it with company"),
    when(:did(:sit), "sat on the mill bridge until my legs went dead"),
    when(:did(:give), "left something of my father’s at the mill bridge"),
  ],
  details: [
    always("It has one arch, and a hump that used to lift us off the back seat."),
    when(:did(:pick_pears), "The pears knocked against my hips all the way up."),
    when(:did(:ask), "I had to dry my face before I could see it properly."),
    when(:did(:mend_gate), "I went up it sucking my knuckle, absurdly pleased."),
    when(:put_off(:neighbor), "I was still on tiptoe, though there was nobody to hear."),
    always("Underneath went [river]. At the top, facing the way I had come, sat [dog]."),
  ],
}

pub const river = Script {
  summary: [always("the river, low and slow")],
  details: [
    always("""
      We used to drop sticks off one side and run to the other. My sister Nell always won. I was
      thirty before she told me that she just pointed at whichever came out first. Tonight there
      was nothing in the race but leaves, and for a judge, [heron].
      """),
  ],
}

pub const heron = Script {
  summary: [always("a heron")],
  details: [
    always("""
      It stood with its shoulders up, like a man waiting outside a shop. I watched it do nothing
      for a full minute. I had been doing the same since April, but the heron had a plan.
      """),
  ],
}

pub const dog = Script {
  summary: [
    when(:untouched(:dog), "a black and white dog"),
    when(:put_off(:dog), "a dog whose eye I would not meet"),
    when(:did(:whistle), "a dog who was about to be mine"),
    when(:did(:sit), "a dog on her last evening of waiting"),
    when(:did(:give), "a dog who was about to be Tom’s"),
  ],
  details: [
    always("""
      Moss. My father’s dog. Tom Pryce at the mill had taken her in for a week or two, until I got
      myself sorted out, and had been too polite to mention it since. She was grayer than I had
      left her. I knew what time it was, and I knew [vigil].
      """),
  ],
}

pub const vigil = Script {
  summary: [
    when(:untouched(:dog), "what she was there for"),
    when(:put_off(:dog), "what she was there for, and I left her to it"),
    when(:did(:whistle), "what she was listening for"),
    when(:did(:sit), "that nobody should do that alone"),
    when(:did(:give), "whose dog she really was by now"),
  ],
  details: [
    always("""
      On market days he came back by the last bus, and she met him here. She had no way of telling
      which days were market days, so she came on all of them. Behind her, in the mill doorway, Tom
      stood with a dish in his hand, as he must have stood every night for six months.
      """),
  ],
  outcome: [when(:put_off(:dog), "I looked very hard at the river, and went by.")] + outcomes,
}

pub const outcomes: List<Line> = [
  when(:did(:whistle), """
    Two notes, the second one lower. I had not known that I had it in me. Her whole body heard; and
    then she saw that it was only me, and thought about it, and came anyway. Tom lifted the dish in
    a sort of salute.
    """),
  when_both(:did(:whistle), :did(:pick_pears), "I left him a pear. It was not a fair exchange."),

  when(:did(:sit), "I sat down beside her and we looked at the road. We gave it every chance."),
  when_both(:did(:sit), :did(:ask), "She had been lying on his feet. She knew as well as I did."),
  when(:did(:sit), """
    At last she sighed, stood, shook herself from nose to tail, and went in to her supper without
    looking back. Tom said that she had never done that before.
    """),

  when(:did(:give), """
    “She’s yours, Tom,” I said. “If you want her.” He looked into the dish for some time. He said
    that she was no use for anything, and slept on the bed, and that he had had a tag made, just in
    case. It was in his pocket. I held her collar while he put it on.
    """),
  when_both(:did(:give), :did(:mend_gate), "That made two things hung properly in one evening."),
]
