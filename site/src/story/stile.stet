// The stile, where there's a signal, and the message from Nell.
import ../lines { Line, Script, always, only_when, when }
import ../matters { Matter }

pub const stile = Script {
  summary: [
    when(:untouched(:message), "did not listen to my sister’s message"),
    when(:put_off(:message), "put off my sister’s message"),
  ] + Matter.message.choices().map(choice => when(:did(choice), choice.deed)),
  details: [
    always("""
      The stile at the foot of the hill is the only place in the parish with a signal, and its top
      step is worn pale by people standing on it. From there I could see [valley]. Nell and I had
      not spoken since [quarrel]. Now my pocket buzzed, to remind me of [phone].
      """),
  ],
}

pub const valley = Script {
  summary: [always("the whole way I had come")],
  details: [
    always("The shelter, the pear tree, the bridge, the bean poles: all small enough to pick up."),
    when(:did(:pick_pears), "The tree was noticeably lighter on one side."),
    when(:did(:ask), "Mrs. Okoro had gone in, and put her lamp where I would see it."),
    when(:did(:mend_gate), "Someone was opening and shutting a gate, just for the pleasure of it."),
    when(:put_off(:neighbor), "A hat was still moving about in the leaves."),
    when(:did(:whistle), "The bridge looked odd with no dog on it. She was leaning on the stile."),
    when(:did(:sit), "The bridge was empty, and it suited it."),
    when(:did(:give), "In the mill yard a large dot was throwing something for a small one."),
    when(:put_off(:dog), "There was a speck on the bridge, and I knew which way it was facing."),
    when(:did(:sign), "Even from here my allotment was a disgrace."),
    when(:did(:save_seed), "When I shifted my feet, I rattled."),
    when(:did(:leave_wild), "Over Plot Nine a scrap of gold smoke rose and settled."),
    when(:put_off(:garden), "It was too far to see a pencil, and I could see it."),
    always("It did not look like a mile. It never does, afterward."),
  ],
}

pub const quarrel = Script {
  summary: [always("the business of the clock")],
  details: [
    always("""
      It is a plain kitchen clock, and it loses ten minutes a day. Neither of us likes it. But
      after the funeral she said that she supposed I would be wanting it, and I said that I
      supposed she had already measured it, and by the time the sandwiches came round we had said
      everything we had been saving since the back seat of the car.
      """),
  ],
}

pub const phone = Script {
  summary: [
    when(:untouched(:message), "one new message"),
    when(:put_off(:message), "one new message, getting older"),
    when(:did(:call), "a message that I never needed to play"),
    when(:did(:listen), "a message that was not what I thought"),
    when(:did(:write), "a message that I will never hear"),
  ],
  details: [
    always("""
      Nell, eleven days ago, two minutes and forty seconds. Nobody needs that long to say something
      nice. I had been carrying it about unplayed, like a full cup, and had composed several
      crushing replies.
      """),
  ],
  outcome: [when(:put_off(:message), "I put it away. There would be a signal some other day.")]
    + outcomes,
}

pub const outcomes: List<Line> = only_when(:did(:call), the_call) + [
  when(:did(:listen), """
    It was not about the clock. It was Nell in a parked car, humming. “That thing he did over the
    dishes,” she said. “I’ve lost how it ends. It goes…” and she hummed it again, up to the same
    place, and stopped, and I listened to the rain on her roof. I played it twice. I knew how it
    ended.
    """),
  when(:did(:write), """
    Whatever she had said eleven days ago, she should not be held to it. I deleted it, and the
    crushing replies went too. Then I stood on the top step with my arm in the air, like someone
    who knows the answer, until four words had gone: “You have the clock.”
    """),
]

const the_call: List<Line> = [
  always("""
    She picked up before it rang. “Did you listen to it?” I said no. “Oh, thank God,” said Nell.
    “Where are you? You sound like outdoors.”
    """),
  when(:did(:pick_pears), "I told her, through a mouthful of pear."),
  when(
    :did(:ask),
    "I told her about the bucket and the knee, and waited while she found a tissue.",
  ),
  when(:did(:mend_gate), "I said that I had done the gate. “Not the gate,” she said, awed."),
  when(:did(:whistle), "Moss heard the voice, and barked at my hand."),
  when(:did(:sign), "I mentioned the allotment, and she asked after the cactus."),
  always("""
    There was a train in the morning, she said. She wasn’t promising. It left from platform two.
    """),
]
