fn problem_with(kind: Kind, points: List<(F64, F64)>) -> Text? {
  Move { name: "mine", kind, points }.problem()
}

test "the standard moves can be driven" { expect standard.all(move => move.problem() is none) }

test "the lane change takes 0.15 g at 88 km/h, first to the left and then to the right" {
  speed_mps = 88.0 / 3.6
  expect lane_change.steering(15.25 / speed_mps, speed_mps) is :acceleration(left)
    and (left / 9.81).is_near(0.15, 0.001)
  expect lane_change.steering(45.75 / speed_mps, speed_mps) is :acceleration(right)
    and (right / 9.81).is_near(-0.15, 0.001)
  expect lane_change.steering(10.0, speed_mps) == :acceleration(0.0)
}

test "the flick is a 2.5° pulse over 0.6 s, at any speed" {
  speed_mps = each(10.0, 30.0)
  expect flick.steering(0.3, speed_mps) == :angle(F64(2.5).to_radians())
  expect flick.frame_times(speed_mps).last() == 0.6
  expect flick.steering(0.6, speed_mps) == :angle(0.0)
}

test "an angle changes evenly, and stays at the last point" {
  ramp = Move { name: "ramp", kind: :steer, points: [(0.0, 0.0), (2.0, 4.0)] }
  expect ramp.steering(0.5, 20.0) == :angle(F64(1).to_radians())
  expect ramp.steering(99.0, 20.0) == :angle(F64(4).to_radians())
}

test "a jerk that's shorter than a frame gets frames of its own" {
  jerk = Move {
    name: "jerk",
    kind: :steer,
    points: [(0.0, 0.0), (0.001, 9.0), (0.002, 0.0), (0.017, 0.0)],
  }

  expect jerk.frame_times(20.0).map(time => time.round_to(6)) == [0.001, 0.002, 0.0095, 0.017]
}

test "points that can't be driven are refused" {
  expect problem_with(:path, []) == "its first point must be [0, 0]"
  expect problem_with(:steer, [(0.0, 1.0)]) == "its first point must be [0, 0]"
  expect problem_with(:path, [(0.0, 0.0), (9.0, 1.0), (9.0, 2.0)])
    == "point 3 must come after point 2"
  expect problem_with(:path, [(0.0, 0.0), (F64.nan(), 1.0)]) == "point 2 must come after point 1"
  expect problem_with(:path, [(0.0, 0.0), (1e-200, 1.0)]) == "point 2 must come after point 1"
  expect problem_with(:steer, [(0.0, 0.0), (601.0, 1.0)]) == "point 2 must be within [600, ±30]"
  expect problem_with(:steer, [(0.0, 0.0), (1.0, -31.0)]) == "point 2 must be within [600, ±30]"
  expect problem_with(:path, [(0.0, 0.0), (1.0, F64.nan())]) == "point 2 must be within [5000, ±50]"
  expect problem_with(:path, [(0.0, 0.0), (50.0, 0.0)]) == "it never steers"
}
