// The allotments, and the plot that nobody has claimed.
import ../lines { Line, Script, always, when, when_both }

pub const allotments = Script {
  summary: [
    when(:untouched(:garden), "went along by the allotments"),
    when(:put_off(:garden), "went along by the allotments rather fast"),
    when(:did(:sign), "took on an allotment"),
    when(:did(:save_seed), "gave up an allotment, all but a pocketful"),
    when(:did(:leave_wild), "let an allotment go to the birds"),
  ],
  details: [
    always("Twelve strips of ground, smelling of cold smoke."),
    when(:did(:whistle), "Moss went ahead, knowing the way."),
    when(:did(:sit), "I arrived on pins and needles."),
    when(:did(:give), "I was still picking white hairs off my sleeve."),
    when(:put_off(:dog), "Behind me I could feel a dog, not watching me go."),
    always("""
      They were guarded by [scarecrow]. Eleven of them were a credit to the village, and then there
      was [plot].
      """),
  ],
}

pub const scarecrow = Script {
  summary: [always("a scarecrow in a familiar jacket")],
  details: [
    always("""
      Brown tweed, with leather at the elbows. My father wore it to two graduations and a wedding,
      and retired it to the open air when the lining went. It had kept the stoop. The pigeons were
      never afraid of it when he was inside it, either.
      """),
  ],
}

pub const plot = Script {
  summary: [
    always("Plot Nine"),
    when(:put_off(:garden), ", which I looked at as little as I could"),
    when(:did(:sign), ", which is mine now"),
    when(:did(:save_seed), ", which will be somebody else’s"),
    when(:did(:leave_wild), ", which was full of wings"),
  ],
  details: [
    always("""
      My father’s. The last thing he did was to put up the poles and sow his beans, weeks too
      early, as he did every year. They had come up without him, and climbed, and hung there among
      the thistles until the pods rattled.
      """),
    when(:did(:ask), "The bucket was still there, upside down, facing where the sun comes up."),
    when(:did(:whistle), "Moss lay down in a hollow that was exactly her shape."),
    always("Tied to the nearest pole was [card]."),
  ],
}

pub const card = Script {
  summary: [
    when(:untouched(:garden), "a card from the committee"),
    when(:put_off(:garden), "a card that I left tied there"),
    when(:did(:sign), "a card with room for my name"),
    when(:did(:save_seed), "a card with room on the back"),
    when(:did(:leave_wild), "a card that the committee would not be getting back"),
  ],
  details: [
    always("""
      The committee was sorry for my loss, and wished to know my intentions by the thirty-first.
      There was a dotted line. There was even a pencil, on a string, turning slowly in the air. I
      live four hours away and have killed a cactus.
      """),
  ],
  outcome: [when(:put_off(:garden), "The thirty-first was days off. I let the pencil turn.")]
    + outcomes,
}

pub const outcomes: List<Line> = [
  when(:did(:sign), """
    I signed. We have the same initial, so it looked as though nothing had happened.
    """),
  when_both(:did(:sign), :did(:mend_gate), "A little blood from my knuckle made it binding."),
  when(:did(:sign), """
    Four hours is not so far; people do it. I pulled up one thistle, as a warning to the others.
    """),

  when(:did(:save_seed), """
    I split a pod with my thumb. The beans were pink and black and cold, like something from a
    beach, and I shelled them until I had a pocketful.
    """),
  when_both(:did(:save_seed), :did(:pick_pears), "I had to eat two pears to make room."),
  when(:did(:save_seed), """
    Then I turned the card over and wrote, “Give it to someone with children. The poles go with
    it.”
    """),

  when(:did(:leave_wild), """
    As I reached for the pencil the whole plot went up in the air: goldfinches, thirty or forty,
    out of the thistles. They swung once around the poles and came down again. I had never known
    him to grow anything so well. I pocketed the card, and left them the tenancy.
    """),
  when_both(:did(:leave_wild), :did(:whistle), "Moss opened one eye, and allowed it."),
]
