import ./fleet { Load, Trailer }
import ./measures
import ./moves { lane_change }
import ./samples { cattle, hay, semi, steel, train_as_listed }

fn cattle_last() -> Rig { samples.train(samples.triple(), [steel, hay, cattle]) }

fn steer(points: List<(F64, F64)>) -> Move { Move { name: "test", kind: :steer, points } }

const nudge = steer([(0.0, 0.0), (0.1, 0.001), (0.2, 0.0)])

fn Run.last(self) -> read Frame { @frames[@frames.size - 1] }

test "a lane change at a modest speed ends with the train straight again" {
  run = drive(cattle_last(), 0.8, lane_change, each(10, 60))
  expect run.failure is none
  expect run.last().tail_m.is_near(1.46, 0.01)
}

// At 130 km/h the swerve tips the middle trailer, which is tall too, before it reaches the last.
test "at speed a tall trailer lifts its wheels, and the run stops there" {
  (speed_kmh, body) = each((100, 5), (130, 3))
  run = drive(cattle_last(), 0.8, moves.swerve, speed_kmh)
  expect run.failure is some(failure)
    and failure.cause == :lift
    and failure.body == body
    and failure.time_s == run.last().time_s
  expect run.last().contacts.any(is_lifted)
}

test "exactly no load counts as lifted, on either side" {
  (left_n, right_n) = each((0.0, 9.0), (9.0, 0.0))
  contacts: List<Contact> = [Contact { body: 2, left_n, right_n, side_force_n: 0.0 }]
  frame = Frame { ..drive(cattle_last(), 0.8, lane_change, 60).frames[0], contacts }
  expect judge(frame, 0.8) == Failure { cause: :lift, body: 2, time_s: 0.0 }
}

// An axle of the body, with 1,000 N on it.
fn axle(body: Int, side_force_n: F64, left_n: F64 = 300.0) -> Contact {
  Contact { body, left_n, right_n: 1000.0 - left_n, side_force_n }
}

// Judges a made-up frame on a road whose grip is 0.5.
fn verdict(contacts: List<Contact>, headings_deg: [F64]) -> (Cause, Int)? {
  frame = Frame {
    time_s: 1.0,
    cab_m: 0.0,
    tail_m: 0.0,
    cab_acceleration: 0.0,
    unrest: 0.0,
    bodies: headings_deg.map(heading => dynamics.Motion {
      heading: heading.to_radians(),
      lean: 0.0,
      acceleration: 0.0,
    }),
    contacts,
  }

  judge(frame, 0.5).map(failure => (failure.cause, failure.body))
}

test "an axle slides at 90% of its grip, to either side" {
  side = each(1.0, -1.0)
  expect verdict([axle(0, 0.0), axle(1, side * 449.9)], []) == none
  expect verdict([axle(0, 0.0), axle(1, side * 450.0)], []) == (Cause.slide, 1)
}

test "a coupling jackknifes at 30°, to either side, wherever the train is heading" {
  side = each(1.0, -1.0)
  expect verdict([], [50.0, 50.0 + side * 29.99, 50.0 + side * 59.98]) == none
  expect verdict([], [50.0, 50.0, 50.0 + side * 30.01]) == (Cause.jackknife, 2)
  expect verdict([], [50.0, 50.0 + side * 30.01, 50.0]) == (Cause.jackknife, 1)
}

test "a lift is reported before any other failure, and the axle nearest the front is named" {
  sliding = [axle(0, 0.0), axle(1, 500.0), axle(2, 500.0)]
  lifted = [axle(3, 0.0, 0.0), axle(4, 0.0, -50.0)]
  expect verdict(sliding[..] + lifted, [0.0, 40.0]) == (Cause.lift, 3)
  expect verdict(sliding, []) == (Cause.slide, 1)
}

test "a hitch far behind the drive axles lifts the steer axle before the train moves" {
  var given = samples.triple()
  given.truck.hitch.at_m = 9.0
  run = drive(samples.train(given, [cattle, steel, hay]), 0.8, lane_change, 60)
  expect run.failure == Failure { cause: :lift, body: 0, time_s: 0.0 }
}

// The lightest axle lifts at a lean that follows from its load, and so does the bend that causes
// it.
test "a slowly tightening bend tips the last trailer near its static threshold" {
  run = drive(cattle_last(), 0.8, steer([(0.0, 0.0), (200.0, 6.0)]), 70)
  lightest_n = cattle_last().bodies[4..].flat_map(body => body.axles.map(axle => axle.load_n)).min()
    else panic("no axles")
  stiffness = 21_000.0 * 57.29578
  lean = lightest_n / 2.0 * 1.84 / stiffness
  mass_height = 2600.0 * 0.8 + 10_000.0 * 1.6 + 21_000.0 * 2.6
  threshold = lean * (5.0 * stiffness - mass_height * 9.80665) / mass_height
  expect run.failure is some(failure) and failure.cause == :lift and failure.body >= 4
  expect run.last().bodies[5].acceleration.is_near(threshold, 0.01 * threshold)
}

test "on ice the train slides, which isn't a pass" {
  expect drive(cattle_last(), 0.1, lane_change, 90).failure is some(failure)
    and failure.cause == :slide
}

test "a road with more grip holds a swerve that an ordinary one can't" {
  var low = copy samples.triple().trailers[steel]
  low.load.height_m = 0.1
  train = train_as_listed(semi(low))
  sharp = Move { name: "sharp", kind: :path, points: [(0.0, 0.0), (10.0, 0.45)] }
  expect drive(train, 0.8, sharp, 80).failure is some(failure) and failure.cause == :slide

  held = drive(train, 1.5, sharp, 80)
  expect held.failure is none and held.last().cab_m.is_near(0.45, 1e-3)
}

// The sidestep is over in 0.009 s, and its acceleration is 0 at both ends.
test "a sidestep that's shorter than a frame can't slip by unseen" {
  jolt = Move { name: "jolt", kind: :path, points: [(0.0, 0.0), (0.25, 0.01)] }
  expect drive(cattle_last(), 0.8, jolt, 100).failure is some(failure) and failure.cause == :slide
}

test "full lock folds the train" {
  run = drive(cattle_last(), 0.8, steer([(0.0, 0.0), (10.0, 25.0)]), 10)
  expect run.failure is some(failure) and failure.cause == :jackknife
}

test "a load too tall for its springs falls over after the slightest touch" {
  var given = samples.triple()
  given.trailers.truncate(2)
  given.trailers[cattle].wheels.roll_stiffness_knm_per_deg = 1.0
  given.dollies[0].wheels.roll_stiffness_knm_per_deg = 1.0
  train = samples.train(given, [steel, cattle])
  expect drive(train, 0.8, nudge, 40).failure is not none
}

test "left and right are mirror images" {
  left = drive(cattle_last(), 0.8, steer([(0.0, 0.0), (0.5, 1.0), (1.0, 0.0)]), 80)
  right = drive(cattle_last(), 0.8, steer([(0.0, 0.0), (0.5, -1.0), (1.0, 0.0)]), 80)
  expect left.frames.map(frame => frame.tail_m) == right.frames.map(frame => -frame.tail_m)
  expect left.frames.map(frame => frame.contacts[9].left_n)
    == right.frames.map(frame => frame.contacts[9].right_n)
}

test "any trailer's run ends, with finite numbers" (
  load: Load,
  wheels: fleet.Wheels,
  speed_kmh: Speed,
) {
  set_time_limit(120s)
  trailer = Trailer { ..samples.triple().trailers[steel], tail_m: 30.0, load, wheels }
  train = train_as_listed(semi(trailer))
  expect drive(train, 0.8, moves.flick, speed_kmh).last().tail_m.is_finite()
}

test "the train is looked at every 0.01 s or sooner, from the start" {
  frames = drive(cattle_last(), 0.8, each(moves.standard), each(15, 75)).frames
  expect frames[0].time_s == 0.0
  for index in 1..frames.size {
    expect 0.0 < frames[index].time_s - frames[index - 1].time_s < 0.010001
  }
}

// At a crawl the tail is still to come when the motion is over, and at speed the swaying lasts.
test "a run passes 2 s after the tail is through and the motion is under a millionth of its peak" {
  speed_kmh: Speed = each(10, 80)
  wait = Move {
    name: "wait",
    kind: :path,
    points: [(0.0, 0.0), (61.0, 1.0), (each(62.0, 400.0), 1.0)],
  }

  run = drive(cattle_last(), 0.8, wait, speed_kmh)
  peak = run.frames.map(frame => frame.unrest).max() else panic("no frames")
  restless = run.frames.last_where(frame => frame.unrest > peak / 1e6) else panic("no motion")
  through_s = (wait.points[2].0 + cattle_last().length_m()) * 3.6 / F64(speed_kmh)
  expect run.failure is none
  expect -1e-6 < run.last().time_s - (max(restless.time_s, through_s) + 2.0) < 0.010001
}

// With its weight almost over its only axle, the trailer is on the edge of snaking at 55 km/h.
test "a train that's still swaying when its time is up passes only if it's under 0.1% of its peak" {
  (speed_kmh, passes) = each((51, true), (52, false), (55, false))
  var trailer = copy samples.triple().trailers[steel]
  trailer.axles_m = [6.0]
  run = drive(train_as_listed(semi(trailer)), 0.8, nudge, speed_kmh)
  allowed_s = 0.2 + 120.0 + 10.0 * (5.1 + 12.6) * 3.6 / F64(speed_kmh)
  swaying = Failure { cause: :sway, body: 1, time_s: run.last().time_s }
  expect run.failure == if passes { none } else { swaying }
  expect 0.0 < run.last().time_s - allowed_s < 0.010001
}

// Above 96 km/h this truck doesn't straighten out by itself.
test "a motion that's still growing when the time is up fails, however small it is" {
  (speed_kmh, cause) = each((96, none), (97, some(Cause.sway)))
  train = train_as_listed(semi(samples.loaded(steel, 26_000.0), drive_cornering: 3.9))
  run = drive(train, 0.8, nudge, speed_kmh)
  peak = run.frames.map(frame => frame.unrest).max() else panic("no frames")
  expect run.last().time_s > 120.0 and run.last().unrest < peak / 1000.0
  expect run.failure?.cause == cause
}

// The most that the road can give an axle. A side that has lifted gives nothing.
fn road_limit_n(contact: Contact, grip: F64) -> F64 {
  grip * (max(contact.left_n, 0.0) + max(contact.right_n, 0.0))
}

test "on a path that's too sharp for the road, the steer axle pushes no harder than its grip" {
  sharp = Move { name: "sharp", kind: :path, points: [(0.0, 0.0), (5.0, each(3.0, -3.0))] }
  run = drive(cattle_last(), 0.1, sharp, 100)
  steer_axle = run.last().contacts[0]
  expect run.failure == Failure { cause: :slide, body: 0, time_s: run.frames[1].time_s }
  expect steer_axle.side_force_n.abs() == road_limit_n(steer_axle, 0.1)
  expect run.last().bodies[0].acceleration.abs() < 0.1 * rig.gravity
}

type GripHundredths = Int where 5 <= it <= 150
type Tenths = Int where 1 <= it <= 300

test "no axle ever pushes harder than the road allows, even as a run fails" (
  kind: moves.Kind,
  along: Tenths,
  across: Tenths,
  hundredths: GripHundredths,
  speed_kmh: Speed,
) {
  set_time_limit(120s)
  grip = F64(hundredths) / 100.0
  points: List<(F64, F64)> = [(0.0, 0.0), (F64(along) / 10.0, F64(across) / 10.0)]
  train = train_as_listed(semi(samples.triple().trailers[cattle]))
  run = drive(train, grip, Move { name: "any", kind, points }, speed_kmh)
  for frame in run.frames {
    for contact in frame.contacts {
      expect contact.side_force_n.abs() <= road_limit_n(contact, grip) + 1e-6
    }
  }
}

// The worst load transfer in the whole time that a run is allowed, however calm it gets.
fn transfer_if_watched(train: Rig, move: Move, speed_kmh: Speed) -> F64 {
  speed_mps = F64(speed_kmh) / 3.6
  model = Model(train, 0.8, speed_mps)
  step_s = model.longest_step_s()
  allowed_s = move.points[move.points.size - 1].0 + 120.0 + 10.0 * train.length_m() / speed_mps
  var state = model.running_straight(), worst = 0.0, looks = 0.0
  while looks * 0.01 < allowed_s {
    looks += 1.0
    model.advance(edit state, move, looks * 0.01, step_s)
    worst = max(worst, worst_transfer([model.observe(state, move)]))
  }

  worst
}

fn worst_transfer(frames: [Frame]) -> F64 {
  frames.flat_map(frame => frame.contacts.map(measures.load_transfer)).max() else panic("no axles")
}

type CorneringTenths = Int where 30 <= it <= 70
type Rise = Int where 1 <= it <= 30

// A run is likeliest to be passed too soon when it only just passes, so this looks for the fastest
// speed at which it does.
test "a run that has passed would come no closer to tipping if it went on" (
  tonnes: samples.LoadTonnes,
  cornering: CorneringTenths,
  rise: Rise,
  angle: Rise,
  is_held: Bool,
) {
  set_time_limit(120s)
  trailer = samples.loaded(steel, F64(tonnes) * 1000.0)
  train = train_as_listed(semi(trailer, drive_cornering: F64(cornering) / 10.0))
  rise_s = F64(rise) / 50.0
  degrees = F64(angle) / 10.0
  move = steer([(0.0, 0.0), (rise_s, degrees), (2.0 * rise_s, if is_held { degrees } else { 0.0 })])

  var passes_kmh = 30, fails_kmh = 201
  while fails_kmh - passes_kmh > 1 {
    middle_kmh = (passes_kmh + fails_kmh) / 2
    if drive(train, 0.8, move, middle_kmh).failure is none {
      passes_kmh = middle_kmh
    } else {
      fails_kmh = middle_kmh
    }
  }

  run = drive(train, 0.8, move, passes_kmh)
  expect run.failure is none
  expect transfer_if_watched(train, move, passes_kmh) < worst_transfer(run.frames) + 0.001
}
