// The house, which can only be seen from a distance while anything is put off.
import ../lines { Script, always, only_when, when }

pub const tale = Script {
  summary: [],
  details: [always("One October evening I [bus], [lane], [stile], and [home].")],
}

pub const tale_with_bends = Script {
  summary: [],
  details: [always("One October evening I [bus], [lane], [stile], [hill], and [home].")],
}

pub const home = Script {
  summary: [when(:astray, "was still not home")] + only_when(:on_course, [
    when(:undecided(:message), "walked home"),
    when(:did(:call), "came home to make up the spare bed"),
    when(:did(:listen), "came home humming"),
    when(:did(:write), "came home to take down the clock"),
  ]),
  details: [
    when(:astray, """
      I could see the house quite clearly, up on its hill. I had been walking toward it for some
      time. It was, if anything, smaller.
      """),
    when(:put_off(:neighbor), "Somewhere ahead of me, which made no sense, a ladder creaked."),
    when(:put_off(:dog), "Farther up the hill I could hear the river, which is at the bottom."),
    when(:put_off(:garden), "The wind came down the lane with a rattle of dry pods in it."),
    when(:put_off(:message), "My pocket buzzed, where there has never been a signal."),
    when(:on_course, """
      Then the lane ran out, as it always has, at [door]. I stood for a while in [kitchen]. Later,
      before I drew the curtains, I looked out at [window].
      """),
  ],
}

pub const door = Script {
  summary: [always("a blue door"), when(:did(:whistle), "that the dog reached first")],
  details: [
    always("""
      The key was under the boot scraper, where any burglar would look. The door sticks. You have
      to lift it and lean, as if you were helping someone out of a chair, and my shoulder
      remembered.
      """),
    when(:did(:mend_gate), "I thought that I might see to it. I had a reputation now."),
    when(:did(:whistle), "Moss went in and checked every room, and came back, and settled for me."),
    when(:did(:listen), "The hall gave me back a tune, and I found that I had been humming it."),
  ],
}

pub const kitchen = Script {
  summary: [
    when(:did_not(:pick_pears), "my father’s kitchen"),
    when(:did(:pick_pears), "a kitchen that began to smell of pears"),
  ],
  details: [
    always("One cup on the rack. His glasses, folded, on the seed catalog."),
    when(:did(:pick_pears), "I set the pears along the sill, in order of size, as he would have."),
    when(:did(:ask), """
      For six months I had been picturing something dark and slow. Now I had the sun and a bucket,
      and could fill the kettle.
      """),
    when(:did(:whistle), "Something heavy lay down across my feet."),
    when(:did(:sit), "I caught myself listening for boots, and shook it off, as I had been shown."),
    when(:did(:give), "I washed the dog’s old bowl, to take down to Tom."),
    when(:did(:sign), "I put the glasses on and opened the catalog at B."),
    when(:did(:save_seed), "I tipped the beans into a saucer, where they looked like a plan."),
    when(:did(:leave_wild), "I stood the committee’s card on the dresser, like an invitation."),
    when(:did(:call), "I found sheets for the spare bed, and hung them up to air."),
    always("Over the stove was [clock]."),
  ],
}

pub const clock = Script {
  summary: [when(:did_not(:write), "the clock"), when(:did(:write), "Nell’s clock")],
  details: [
    always("It had stopped, of course, at ten to something."),
    when(:did(:call), "I left it. We could have the argument properly tomorrow, with toast."),
    when(:did(:listen), """
      I wound it. Then I dialed her number from the telephone in the hall, and when the machine
      answered I hummed the last five notes and hung up.
      """),
    when(:did(:write), """
      I had taken it down and was wrapping it in a towel when the telephone rang in the hall. “I
      don’t want the stupid clock,” said Nell, and then neither of us hung up.
      """),
  ],
}

pub const window = Script {
  summary: [always("the lane in the dark")],
  details: [
    always("""
      You can see all of it from here, right down to the bus shelter. He must have watched me come
      up it hundreds of times, dawdling, doubling back, making a mile last all evening. He never
      once asked what had kept me. He just put the light on.
      """),
  ],
}
