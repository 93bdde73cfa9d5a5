// What the browser keeps between visits: the walk in progress, and how earlier ones came out.
import json { Json }
import ./reading { Reading }
import ./telling { sentence }

pub data Journal { reading: Reading = Reading(), evenings: List<Text> = [] }
Journal is Json

// A walk that got home leaves its sentence behind. The newest comes first, and none comes twice.
pub fn Journal.start_over(edit self) {
  if @reading.walk.is_home() {
    latest = sentence(@reading.walk)
    @evenings.retain(evening => evening != latest)
    @evenings.insert(0, latest)
  }

  @reading = Reading()
}
