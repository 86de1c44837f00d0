import ./samples { cattle, hay, steel }

const gentle_bend = Move { name: "bend", kind: :steer, points: [(0.0, 0.0), (2.0, 0.5)] }

fn hay_last() -> Rig { samples.train(samples.triple(), [steel, cattle, hay]) }

fn frame_at(train: Rig, move: Move, speed_mps: F64, time_s: F64, step_s: F64 = 0.01) -> Frame {
  model = Model(train, 0.8, speed_mps)
  var state = model.running_straight()
  model.advance(edit state, move, time_s, min(step_s, model.longest_step_s()))
  model.observe(state, move)
}

// This checks the motion the other way around, with no levers and no mass matrix. It takes the
// accelerations from three frames in a row, and draws each body's free-body diagram from the tail
// forward. Nothing may be left over: no moment about a pivot or a road, and no force on the cab.
test "each body obeys Newton's laws" {
  var given = samples.triple()
  if each(false, true) {
    given.trailers[steel].hitch = fleet.Hitch { kind: :fifth_wheel, size: "90mm", at_m: 10.0 }
  }

  train = samples.train(given, [steel, cattle, hay])
  move = each(moves.standard)
  time_s = each(0.45, 1.7, 3.1)

  gap_s = 1e-4
  model = Model(train, 0.8, 25.0)
  var state = model.running_straight(), frames = List<Frame>()
  for offset_s in [-gap_s, 0.0, gap_s] {
    model.advance(edit state, move, time_s + offset_s, 0.005)
    frames.push(model.observe(state, move))
  }

  var pivots: List<F64> = [second_derivative(frames, frame => frame.cab_m)]
  for index, body in train.bodies {
    pivots.push(
      pivots[index] - body.hitch_m * second_derivative(frames, frame => frame.bodies[index].heading)
    )
  }

  var pull_on_hitch = 0.0, lean_moments = List.filled(train.lean_groups(), 0.0)
  for index, body in reverse train.bodies {
    turning = second_derivative(frames, frame => frame.bodies[index].heading)
    leaning = second_derivative(frames, frame => frame.bodies[index].lean)
    var force = pull_on_hitch, moment = -pull_on_hitch * body.hitch_m, inertia_force = 0.0
    for at, contact in frames[1].contacts.filter(contact => contact.body == index) {
      axle = body.axles[at]
      expect (contact.left_n + contact.right_n).is_near(axle.load_n, 1e-6)
      force += contact.side_force_n
      moment -= contact.side_force_n * axle.at_m
      lean_moments[body.lean_group] -= (contact.right_n - contact.left_n) * axle.wheels.track_m
        / 2.0
    }

    for weight in body.weights {
      needed = weight.mass_kg * (pivots[index] - weight.at_m * turning - weight.height_m * leaning)
      inertia_force += needed
      moment += needed * weight.at_m
        - weight.mass_kg * (body.length_m.powi(2) + 6.25) / 12.0 * turning
      lean_moments[body.lean_group] += needed * weight.height_m + weight.mass_kg * (
        gravity * weight.height_m * frames[1].bodies[index].lean - 0.64 * leaning
      )
    }

    expect moment.abs() < 1.0
    expect frames[1].bodies[index].acceleration.is_near(inertia_force / body.mass_kg(), 1e-4)
    pull_on_hitch = force - inertia_force
  }

  expect frames[1].contacts.any(contact => contact.side_force_n.abs() > 500.0)
  expect pull_on_hitch.abs() < 1.0
  expect lean_moments.all(moment => moment.abs() < 1.0)
}

fn second_derivative(frames: [Frame], value: fn(Frame) -> F64) -> F64 {
  gap_s = frames[1].time_s - frames[0].time_s
  (value(frames[0]) - 2.0 * value(frames[1]) + value(frames[2])) / (gap_s * gap_s)
}

fn derivative(frames: [Frame], value: fn(Frame) -> F64) -> F64 {
  (value(frames[2]) - value(frames[0])) / (frames[2].time_s - frames[0].time_s)
}

fn wheels(track_m: F64, tires_per_side: Int, stiffness: F64, cornering_per_rad: F64) -> Wheels {
  Wheels { track_m, tires_per_side, roll_stiffness_knm_per_deg: stiffness, cornering_per_rad }
}

// Newton's laws hold for any forces, so this checks the forces themselves. No two groups of axles
// have the same wheels, and none has the defaults.
test "each axle's loads follow from its own springs, and its force from its own tires' slip" {
  var given = samples.triple()
  given.trailers.truncate(2)
  given.truck.steer_wheels = wheels(2.2, 2, 9.0, 5.0)
  given.truck.wheels = wheels(1.7, 3, 25.0, 8.0)
  given.trailers[cattle].wheels = wheels(2.4, 4, 30.0, 7.0)
  given.dollies[0].wheels = wheels(1.9, 1, 15.0, 9.0)
  given.trailers[steel].wheels = wheels(2.1, 2, 18.0, 5.5)
  train = samples.train(given, [cattle, steel])

  grip = each(0.3, 1.2)
  model = Model(train, grip, 25.0)
  var state = model.running_straight(), frames = List<Frame>()
  for time_s in [0.9999, 1.0, 1.0001] {
    model.advance(edit state, gentle_bend, time_s, 0.005)
    frames.push(model.observe(state, gentle_bend))
  }

  var pivot_mps = derivative(frames, frame => frame.cab_m)
  for index, body in train.bodies {
    motion = frames[1].bodies[index]
    turning = derivative(frames, frame => frame.bodies[index].heading)
    lean_deg =
      (motion.lean + 0.05 * derivative(frames, frame => frame.bodies[index].lean)).to_degrees()
    contacts = frames[1].contacts.filter(contact => contact.body == index)
    for at, axle in body.axles {
      contact = contacts[at]
      moment = (contact.right_n - contact.left_n) * axle.wheels.track_m / 2.0
      expect moment.is_near(axle.wheels.roll_stiffness_knm_per_deg * 1000.0 * lean_deg, 0.01)

      steered = if index == 0 and at == 0 { F64(0.25).to_radians() } else { 0.0 }
      slip = motion.heading + steered - (pivot_mps - axle.at_m * turning) / 25.0
      force_n = [contact.left_n, contact.right_n].sum(
        load_n => tires.side_force_n(axle.wheels, load_n, slip, grip)
      )
      expect contact.side_force_n.is_near(force_n, 0.001) and force_n.abs() > 0.1
    }

    pivot_mps -= body.hitch_m * turning
  }
}

test "a train that only rocks, or only turns, isn't at rest" {
  model = Model(hay_last(), 0.8, 25.0)
  var state = model.running_straight()
  state.position[each(heading_index(5), lean_index(hay_last(), 5))] = 0.01
  acceleration = model.respond(state, :angle(0.0)).acceleration
  expect model.observe(state, gentle_bend).unrest
    >= acceleration[1..].sum(rate => rate.abs()) - 1e-9
}

test "the cab ends a lane change 1.46 m across, and the tail follows it there" {
  end = frame_at(hay_last(), moves.lane_change, each(10.0, 25.0), 40.0)
  expect end.cab_m.is_near(1.46, 1e-3) and end.tail_m.is_near(end.cab_m, 1e-3)
}

// A body of mass m at height h, on springs of stiffness k, leans by m a h / (k - m g h).
test "in a steady bend the last trailer leans outward by the textbook angle" {
  end = frame_at(hay_last(), gentle_bend, 20.0, 60.0)
  mass_height = 2600.0 * 0.8 + 7000.0 * 1.0 + 17_000.0 * 2.7
  stiffness = 5.0 * 21_000.0 * 57.29578
  expect end.cab_acceleration > 0.3 and end.unrest < 1e-6
  expect end.bodies[5].lean.is_near(
    mass_height * end.cab_acceleration / (stiffness - mass_height * gravity),
    1e-6,
  )
}

// With one axle under each body and no slip, the truck's radius is its wheelbase over the angle,
// and the kink at a hitch is the distance between the two axles, by way of the hitch, over that
// radius.
test "at a crawl the train turns as its geometry says" {
  end = frame_at(samples.train_as_listed(samples.single_axle_semi()), gentle_bend, 1.0, 120.0)
  radius_m = 5.0 / F64(0.5).to_radians()
  expect (end.cab_acceleration * radius_m).is_near(1.0, 0.01)
  expect ((end.bodies[0].heading - end.bodies[1].heading) * radius_m).is_near(9.6, 0.1)
}

test "much shorter steps give the same motion" {
  move = each(moves.standard)
  speed_mps = each(8.0, 28.0)
  usual = frame_at(hay_last(), move, speed_mps, 3.0)
  fine = frame_at(hay_last(), move, speed_mps, 3.0, 0.0005)
  expect usual.tail_m.is_near(fine.tail_m, 1e-3)
  for index, contact in usual.contacts {
    expect contact.left_n.is_near(fine.contacts[index].left_n, 10.0)
  }
}

// Slow speeds, light bodies, stiff springs and sharp tires are what make a long step blow up.
test "the longest step is stable for the stiffest trains that a file can describe" {
  var given = samples.triple()
  given.trailers.truncate(2)
  stiff = wheels(1.84, 4, each(21.0, 200.0), 20.0)
  given.dollies[0].wheels = stiff
  given.dollies[0].tare.mass_kg = 500.0
  given.trailers[steel].wheels = stiff
  given.trailers[steel].tare.mass_kg = 500.0
  given.trailers[steel].load.mass_kg = each(0.0, 60_000.0)

  train = samples.train(given, [cattle, steel])
  speed_mps = each(10.0, 200.0) / 3.6
  longest_s = Model(train, 0.8, speed_mps).longest_step_s()
  usual = frame_at(train, gentle_bend, speed_mps, 1.0, longest_s)
  fine = frame_at(train, gentle_bend, speed_mps, 1.0, min(longest_s / 3.0, 0.002))
  for index, contact in usual.contacts {
    expect contact.left_n.is_near(fine.contacts[index].left_n, 1.0)
    expect contact.side_force_n.is_near(fine.contacts[index].side_force_n, 1.0)
  }
}
