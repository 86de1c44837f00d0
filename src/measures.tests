import ./fleet { Fleet }
import ./moves { Move }
import ./samples { cattle, hay, steel }

fn measure_lane_change(
  given: Fleet,
  order: [Int],
  speed_kmh: runs.Speed,
  lane_width_m: F64 = 3.5,
) -> Measures {
  train = samples.train(given, order)
  measure(runs.drive(train, 0.8, moves.lane_change, speed_kmh), train, 0.8, speed_kmh, lane_width_m)
}

test "load transfer runs from 0 when level to 1 when lifted" {
  (left_n, right_n, expected) =
    each((4.0, 4.0, 0.0), (6.0, 2.0, 0.5), (2.0, 6.0, 0.5), (-1.0, 9.0, 1.0), (-1.0, -1.0, 1.0))
  expect load_transfer(Contact { body: 0, left_n, right_n, side_force_n: 0.0 }) == expected
}

test "grip used is an axle's side force, to either side, over the road's grip times its load" {
  contact = Contact { body: 0, left_n: 300.0, right_n: 700.0, side_force_n: each(125.0, -125.0) }
  expect grip_used(contact, 0.5) == 0.25
}

test "the steer axle's grip counts, and it's the one that a flick asks most of" {
  train = samples.train(samples.triple(), [cattle, hay, steel])
  run = runs.drive(train, 0.15, moves.flick, 45)
  steer_share = peak(run.frames, frame => grip_used(frame.contacts[0], 0.15))
  expect measure(run, train, 0.15, 45, 3.5).grip_used == steer_share
  expect 0.72 < steer_share <= 0.73
}

test "a swerve dies away down a slow train, and grows down a fast one" {
  given = samples.triple()
  slow = measure_lane_change(given, [cattle, hay, steel], 40)
  fast = measure_lane_change(given, [cattle, hay, steel], 88)
  expect slow.growth < 1.0 and 1.5 < fast.growth < 3.0
  expect slow.last_transfer < fast.last_transfer <= fast.worst_transfer < 1.0
}

test "each trailer that's added makes the swerve grow more" {
  given = samples.triple()
  growth = List.filled_by(4, extra => {
    same = Fleet { ..given, trailers: List.filled(extra + 1, given.trailers[steel]) }
    measure_lane_change(same, List.filled_by(extra + 1, index => index), 88).growth
  })

  expect growth.is_sorted() and growth[0] < 1.2
}

test "a taller load is closer to tipping" {
  var given = samples.triple()
  low = measure_lane_change(given, [cattle, hay, steel], 80)
  given.trailers[steel].load.height_m += 0.5
  expect measure_lane_change(given, [cattle, hay, steel], 80).last_transfer
    > 1.2 * low.last_transfer
}

test "the tail leaves its lane by what the lane's spare width doesn't cover" {
  given = samples.triple()
  narrow = measure_lane_change(given, [cattle, hay, steel], 88, 2.7)
  expect narrow.swing_m > 0.1 and narrow.out_of_lane_m.is_near(narrow.swing_m - 0.1, 1e-9)
  expect measure_lane_change(given, [cattle, hay, steel], 88, 6.0).out_of_lane_m == 0.0
}

test "it's the last trailer's width that counts in the lane" {
  var given = samples.triple()
  given.trailers[cattle].width_m = 2.0
  given.trailers[steel].width_m = 3.1
  measured = measure_lane_change(given, [cattle, hay, steel], 88)
  expect measured.out_of_lane_m.is_near(measured.swing_m - 0.2, 1e-9)
}

test "a move to the right measures the same as one to the left" {
  train = samples.train(samples.triple(), [cattle, hay, steel])
  measured = [1.0, -1.0].map(side => {
    move = Move { name: "aside", kind: :steer, points: [(0.0, 0.0), (0.5, side), (1.0, 0.0)] }
    measure(runs.drive(train, 0.8, move, 80), train, 0.8, 80, 2.6)
  })

  expect measured[0] == measured[1]
}

test "the cab's path is a straight line between two frames" {
  still = runs.drive(
    samples.train(samples.triple(), [cattle, steel, hay]),
    0.8,
    moves.flick,
    60,
  ).frames[0]
  frames = [(0.0, 0.0), (1.0, 4.0), (2.0, 12.0)].map(((time_s, cab_m)) => Frame {
    ..still,
    time_s,
    cab_m,
    tail_m: 1.0,
  })

  expect tail_offsets(frames, 0.75) == [1.0, 0.0, -5.0]
}

// With no slip, each axle's radius follows from the one ahead by Pythagoras.
test "in a slow bend the tail cuts the corner as geometry says" {
  train = samples.train_as_listed(samples.single_axle_semi())
  run = runs.drive(
    train,
    0.8,
    Move { name: "bend", kind: :steer, points: [(0.0, 0.0), (5.0, 3.0)] },
    10,
  )

  radius_m = (10.0 / 3.6) * (10.0 / 3.6) / run.frames[run.frames.size - 1].cab_acceleration
  tail_radius_m = (radius_m * radius_m - 5.0 * 5.0 + 0.1 * 0.1 - 9.5 * 9.5 + 3.1 * 3.1).sqrt()
  expect measure(run, train, 0.8, 10, 3.5).swing_m.is_near(radius_m - tail_radius_m, 0.03)
}
