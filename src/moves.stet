// Steering moves: the standard ones, and the form in which an operator writes more.
import json { Json }
import math { tau }
import ./fleet { Name }

// What a move's points mean:
// - path: meters along the road, and meters to the left. The driver keeps the steer axle on the
//   path while it grips, and heads straight down the road at each point.
// - steer: seconds, and the front wheels' degrees to the left. The angle changes evenly between
//   points, and stays at the last one.
pub table Kind | farthest: F64 | widest: F64 | fewest_frames: Int {
  path         | 5000.0        | 50.0        | 20
  steer        | 600.0         | 30.0        | 1
}

pub data Move is Json { name: Name, kind: Kind, points: List<(F64, F64)> }

// SAE J2179's lane change, which takes 0.15 g at 88 km/h.
pub const lane_change = Move {
  name: "lane-change",
  kind: :path,
  points: [(0.0, 0.0), (61.0, 1.46)],
}

// Around something on the road, and straight back.
pub const swerve = Move {
  name: "swerve",
  kind: :path,
  points: [(0.0, 0.0), (61.0, 1.46), (122.0, 0.0)],
}

// A short pulse, like the one in ISO 14791, which excites every way that the train can sway.
pub const flick = Move { name: "flick", kind: :steer, points: [(0.0, 0.0), (0.3, 2.5), (0.6, 0.0)] }

pub const standard: List<Move> = [lane_change, swerve, flick]

// The longest time between two looks at the train, in seconds.
pub const frame_s = 0.01

// Points that are closer than this count as the same, since a path divides by their distance.
const least_gap = 1e-6

// Returns what's wrong with the points, or none if the move can be driven.
pub fn Move.problem(self) -> Text? {
  if @points.first() != (0.0, 0.0) { return "its first point must be [0, 0]" }

  for index in 1..@points.size {
    (along, across) = @points[index]
    if not (along - @points[index - 1].0 >= least_gap) {
      return "point {index + 1} must come after point {index}"
    }

    if not (along <= @kind.farthest and across.abs() <= @kind.widest) {
      return "point {index + 1} must be within [{@kind.farthest}, ±{@kind.widest}]"
    }
  }

  // Growth is measured against the cab's motion, so there has to be some.
  if @points.all(point => point.1.abs() < 0.001) { return "it never steers" }

  none
}

// What the driver does at one instant: holds the front wheels at an angle in radians, or steers as
// needed to give the steer axle a sideways acceleration in m/s².
pub type Steering = angle(F64) | acceleration(F64)

// How fast the points go by: in meters per second for a path, and in real time for angles.
fn Move.pace(self, speed_mps: F64) -> F64 {
  match @kind {
    :path => speed_mps
    :steer => 1.0
  }
}

pub fn Move.steering(self, time_s: F64, speed_mps: F64) -> Steering {
  pace = @pace(speed_mps)
  along = time_s * pace
  next = @points.partition_point(point => point.0 <= along)
  (start, from) = @points[next - 1]

  // After the last point, nothing changes.
  (end, to) = @points.get(next) else (start + 1.0, from)
  progress = (along - start) / (end - start)
  match @kind {
    // One whole sine wave of acceleration moves the axle across, and leaves it running straight.
    :path => {
      duration_s = (end - start) / pace
      :acceleration(tau * (to - from) / (duration_s * duration_s) * (tau * progress).sin())
    }
    :steer => :angle((from + (to - from) * progress).to_radians())
  }
}

// Returns the times after 0 at which to look at the train, up to the move's last point. Each point
// gets one, so that even the briefest jerk of the wheel can't fall between two.
pub fn Move.frame_times(self, speed_mps: F64) -> List<F64> {
  pace = @pace(speed_mps)
  var times = List<F64>()
  for index in 1..@points.size {
    start_s = @points[index - 1].0 / pace
    duration_s = @points[index].0 / pace - start_s
    needed = (duration_s / frame_s).ceil().to_int() else panic("a move's points are in range")
    frames = max(needed, @kind.fewest_frames)
    for frame in 1..=frames { times.push(start_s + duration_s * F64(frame) / F64(frames)) }
  }

  times
}
