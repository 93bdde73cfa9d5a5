// What the browser keeps between visits: the walk in progress, and how earlier ones came out.
import json { Json }
import ./reading { Reading }
import ./telling { sentence }

pub type Journal {
  pub readonly reading: Reading = Reading(),
  pub readonly evenings: List<Text> = [],
  // Looking back into a finished story can take the walker away from home, with this sentence.
  left_home_with: Text? = none,
}
  // No earlier evening is lost, whatever the method.
  claim every method {
    every evening in old @evenings { @evenings.has(evening) }
  }

pub Journal is Json

pub fn Journal.new() -> Journal { Journal {} }

// The sentence as it was when the walker was last at home, if they ever were on this walk.
fn Journal.homecoming(self) -> Text? {
  claim if @reading.walk.is_home() { result == sentence(@reading.walk) }

  if @reading.walk.is_home() { sentence(@reading.walk) } else { @left_home_with }
}

pub fn Journal.take_step(edit self, step: pure fn(edit Reading)) {
  // Only being at home can replace the sentence that the walker came home with.
  claim @reading.walk.is_home() or @homecoming() == (old self).homecoming()

  @left_home_with = @homecoming()
  step(edit @reading)
}

// A walk that got home leaves its sentence behind. The newest comes first, and none comes twice.
pub fn Journal.start_over(edit self) {
  claim if (old self).homecoming() is some(latest) { @evenings.first() == latest }

  if @homecoming() is some(latest) {
    @evenings.retain(evening => evening != latest)
    @evenings.insert(0, latest)
  }

  @reading = Reading()
  @left_home_with = none
}
