// The shape of the coaster, and where a train is at each moment of its lap.

pub const ground = 158.0

pub data Point { x: F64, y: F64 }

// The track is a chain of cubic curves. It runs off both sides of the picture.
const start = (-10, 146)

const curves = [
  [(40, 146), (90, 146), (140, 146)],  // The station
  [(175, 146), (280, 44), (312, 26)],  // The lift
  [(345, 8), (360, 40), (378, 90)],    // The drop
  [(392, 130), (410, 146), (470, 146)],
  [(530, 146), (566, 122), (566, 88)],  // The loop
  [(566, 42), (498, 42), (498, 88)],
  [(498, 122), (534, 146), (594, 146)],
  [(660, 146), (664, 62), (712, 62)],  // Two hills
  [(760, 62), (760, 142), (812, 142)],
  [(856, 142), (858, 96), (896, 96)],
  [(934, 96), (940, 140), (1080, 140)],
]

const top_of_lift = Point { x: 326.0, y: 20.0 }
const support_spacing = 17.0
const steps_a_curve = 24

pub const points = sample()

// How far into a lap a train is when it reaches each point, from 0 to 1.
const timetable = time_points()

fn sample() -> List<Point> {
  var sampled = List<Point>(), from = start
  for curve in curves {
    for step in 0..steps_a_curve {
      t = F64(step) / F64(steps_a_curve)
      x = cubic(from.0, curve[0].0, curve[1].0, curve[2].0, t)
      y = cubic(from.1, curve[0].1, curve[1].1, curve[2].1, t)
      sampled.push(Point { x, y })
    }

    from = curve[2]
  }

  sampled
}

fn cubic(a: Int, b: Int, c: Int, d: Int, t: F64) -> F64 {
  u = 1.0 - t
  u * u * u * F64(a) + 3.0 * u * t * (u * F64(b) + t * F64(c)) + t * t * t * F64(d)
}

// A support stands wherever the track crosses, rightward, a multiple of the spacing.
pub fn support_tops() -> List<Point> {
  var tops = List<Point>()
  for index in 1..points.size {
    (from, to) = (points[index - 1], points[index])
    x = (to.x / support_spacing).floor() * support_spacing
    if from.x < x {
      tops.push(Point { x, y: from.y + (to.y - from.y) * (x - from.x) / (to.x - from.x) })
    }
  }

  tops
}

// A train is hauled to the top at a crawl, and after that its speed comes from how far it's fallen.
fn speed_at(point: Point) -> F64 {
  if point.x < top_of_lift.x { 3.0 } else { (9.0 + point.y - top_of_lift.y).sqrt() }
}

fn distance(a: Point, b: Point) -> F64 { (a.x - b.x).hypot(a.y - b.y) }

fn time_points() -> List<F64> {
  var times: List<F64> = [0.0], total = 0.0
  for index in 1..points.size {
    total += distance(points[index - 1], points[index]) / speed_at(points[index])
    times.push(total)
  }

  times.map(time => time / total)
}

// Returns how far along the track a train is, after any number of laps.
pub fn distance_after(laps: F64) -> F64 {
  time = laps - laps.floor()
  var covered = 0.0
  for index in 1..points.size {
    part = (time - timetable[index - 1]) / (timetable[index] - timetable[index - 1])
    covered += distance(points[index - 1], points[index]) * part.clamp(0.0, 1.0)
  }

  covered
}

expect distance_after(0.0) == 0.0 and distance_after(1.25) == distance_after(0.25)
expect distance_after(0.7) - distance_after(0.6) > 2.0 * distance_after(0.1)
