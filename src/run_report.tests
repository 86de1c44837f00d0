import ./moves
import ./samples { cattle }

test "each column of the CSV holds what its heading says, in those units" {
  train = samples.train_as_listed(samples.semi(samples.triple().trailers[cattle]))
  run = runs.drive(train, 0.8, moves.lane_change, 90)
  lines = csv(run, train, 90).lines().map(line => "{line}")
  expect lines.size == run.frames.size + 1

  frame = run.frames[180]
  motion = frame.bodies[1]
  axle = frame.contacts[3]
  for (heading, expected) in [
    ("time_s", frame.time_s),
    ("cab_m", frame.cab_m),
    ("tail_m", frame.tail_m),
    ("tail_off_path_m", measures.tail_offsets(run.frames, (5.1 + 11.6) / 25.0)[180]),
    ("cattle.heading_deg", motion.heading * 57.29578),
    ("cattle.sideways_g", motion.acceleration / 9.80665),
    ("cattle.lean_deg", motion.lean * 57.29578),
    ("cattle.transfer", (axle.left_n - axle.right_n).abs() / (axle.left_n + axle.right_n)),
  ] {
    column = lines[0].split(',').list().find(heading) else panic("no column {heading}")
    expect lines[181].split(',').get(column)?.to_float() is some(cell)
      and cell.is_near(expected, 1e-4)
    expect expected.abs() > 0.001
  }
}
