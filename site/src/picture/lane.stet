// The shape of the lane, in a picture that's 640 by 860. It starts in the foreground and climbs
// away from the viewer. Counts of bends and positions are fractions while they're being animated.
import ../landmarks { village_stops }

pub const width = 640.0
pub const height = 860.0

pub data Point { x: F64, y: F64 }

// Every other point is a stop. The ones between them steer the lane over the river just once.
const village: List<Point> = [
  Point { x: 168.0, y: 812.0 },
  Point { x: 262.0, y: 764.0 },
  Point { x: 418.0, y: 724.0 },
  Point { x: 382.0, y: 656.0 },
  Point { x: 250.0, y: 632.0 },
  Point { x: 140.0, y: 594.0 },
  Point { x: 272.0, y: 552.0 },
  Point { x: 428.0, y: 512.0 },
  Point { x: 332.0, y: 460.0 },
]

const last_village_stop = F64(village_stops - 1)
const samples_per_stretch = 14

pub type Lane { points: List<Point> }

// A bend that's partly grown swings out from where the house was, as the house moves up the hill.
pub fn Lane.new(bends: F64) -> Lane {
  whole = bends.floor().to_int() else panic("the count of bends isn't a number")
  growth = bends - F64(whole)
  if growth == 0.0 { return Lane { points: village + climb(whole) } }
  (from, to) = (climb(whole) + [summit(whole)], climb(whole + 1))
  Lane { points: village + List.filled_by(to.size, i => from[i].toward(to[i], growth)) }
}

// Each bend lifts the hill by less than the one before, so any number of them fit under the sky.
fn summit(bends: Int) -> Point {
  Point { x: 336.0, y: 212.0 + 176.0 * 3.5 / (3.5 + F64(bends)) }
}

// The tip of each bend, and then the house.
fn climb(bends: Int) -> List<Point> {
  top = summit(bends)
  tips = List.filled_by(bends, number => {
    remaining = F64(bends - number) / F64(bends + 1)
    reach = 34.0 + 150.0 * remaining
    Point {
      x: top.x + (if number % 2 == 0 { -reach } else { reach }),
      y: top.y + (village[village.size - 1].y - top.y) * remaining * (0.75 + 0.25 * remaining),
    }
  })

  tips + [top]
}

pub fn Lane.house(self) -> Point { @point(@points.size - 1) }

pub fn Lane.at(self, position: F64) -> Point {
  index = max(0.0, position + min(position, last_village_stop))
  stretch = index.floor().to_int_clamped(0, @points.size - 2)
  @along(stretch, min(index - F64(stretch), 1.0))
}

// The outline of the whole lane, as an SVG path. It narrows with distance, and a level stretch is
// foreshortened.
pub fn Lane.outline(self, breadth: F64) -> Text {
  var left = List<Text>(), right = List<Text>()
  for sample in 0..=(@points.size - 1) * samples_per_stretch {
    stretch = min(sample / samples_per_stretch, @points.size - 2)
    part = F64(sample - stretch * samples_per_stretch) / F64(samples_per_stretch)
    (here, ahead) = (@along(stretch, part), @along(stretch, part + 0.01))
    (run, rise) = (ahead.x - here.x, (ahead.y - here.y) * 2.0)
    narrowing = here.scale() * here.scale() * @crowding(F64(stretch) + part)
    half = breadth * narrowing / max((run * run + rise * rise).sqrt(), 0.0001)
    (across, up) = (rise * half, run * half * -0.5)
    left.push("{(here.x + across).to_fixed(1)} {(here.y + up).to_fixed(1)}")
    right.push("{(here.x - across).to_fixed(1)} {(here.y - up).to_fixed(1)}")
  }

  "M {(left + right.reversed()).join(" L ")} Z"
}

// When there are very many bends, the lane thins as it leaves the village so that they stay apart.
fn Lane.crowding(self, index: F64) -> F64 {
  thinnest = min(1.0, 14.0 / F64(@points.size - village.size))
  thinnest + (1.0 - thinnest) * (F64(village.size - 1) - index).clamp(0.0, 1.0)
}

fn Lane.point(self, index: Int) -> Point { @points[index.clamp(0, @points.size - 1)] }

// A Catmull-Rom spline, which passes through each of the points.
fn Lane.along(self, stretch: Int, part: F64) -> Point {
  (before, from) = (@point(stretch - 1), @point(stretch))
  (to, after) = (@point(stretch + 1), @point(stretch + 2))
  Point {
    x: spline(before.x, from.x, to.x, after.x, part),
    y: spline(before.y, from.y, to.y, after.y, part),
  }
}

fn spline(before: F64, from: F64, to: F64, after: F64, part: F64) -> F64 {
  (leaving, arriving, rest) = ((to - before) * 0.62, (after - from) * 0.62, 1.0 - part)
  rest * rest * (from * (1.0 + 2.0 * part) + leaving * part)
    + part * part * (to * (1.0 + 2.0 * rest) - arriving * rest)
}

pub fn Point.moved(self, right: F64, down: F64) -> Point { Point { x: @x + right, y: @y + down } }

fn Point.toward(self, other: Point, part: F64) -> Point {
  Point { x: @x + (other.x - @x) * part, y: @y + (other.y - @y) * part }
}

// How large things look here, where the foreground is about 1.
pub fn Point.scale(self) -> F64 { 0.2 + @y / 1000.0 }

// An SVG transform that stands a drawing here, at the size that suits the distance.
pub fn Point.place(self, size: F64 = 1.0) -> Text {
  "translate({@x.to_fixed(1)} {@y.to_fixed(1)}) scale({(size * @scale()).to_fixed(3)})"
}
