// The lane through the village, which sums up the gate, the bridge and the allotments.
import ../lines { Line, Script, always, when }
import ../matters { Choice, Matter }

pub const lane = Script {
  summary: [when(:on_course, "took the lane"), when(:astray, "hurried up the lane")]
    + deeds(:neighbor)
    + deeds(:dog)
    + deeds(:garden),
  details: [
    always("""
      There is only one way to go, and the sun was low enough to get in under the hedges. First I
      [gate]. Farther on, I [bridge]. And where the ground begins to rise, I [allotments].
      """),
  ],
}

// A clause for whatever was decided about a matter, to add to a summary.
pub fn deeds(matter: Matter, adverb: Str = "") -> List<Line> {
  claim every choice: Choice {
    if choice.matter == matter { has_line_for(choice, result) }
  }

  matter.choices().map(choice => when(:did(choice), ", {adverb} {choice.deed}"))
}

pub spec fn has_line_for(choice: Choice, lines: [Line]) -> Bool {
  any line in lines { line.facts == [:did(choice)] }
}
