// The equations of motion of a rig at a steady speed, and a step through time.
//
// The coordinates are the steer axle's distance to the left, then each body's heading to the left,
// then each lean group's lean to the right. Bodies lean about the road's surface. Angles between
// bodies are taken to be small, so every point's sideways position is a fixed weighted sum of the
// coordinates. Those weights are its *levers*. They also turn a force at the point into forces on
// the coordinates, and so the couplings' own forces never appear.
import math { dot }
import ./fleet { Wheels }
import ./matrix { Matrix, add_scaled }
import ./moves { Move, Steering }
import ./rig { Body, Rig, gravity }
import ./tires

// The roll damping of a suspension, as a multiple of its roll stiffness.
const roll_damping_s = 0.05

// A weight's own inertia is that of a box as long as its body.
const box_width_m = 2.5
const roll_gyration_m = 0.8

fn yaw_inertia(body: Body) -> F64 {
  body.mass_kg() * (body.length_m * body.length_m + box_width_m * box_width_m) / 12.0
}

fn roll_inertia(body: Body) -> F64 { body.mass_kg() * roll_gyration_m * roll_gyration_m }

fn coordinate_count(rig: Rig) -> Int { 1 + rig.bodies.size + rig.lean_groups() }
fn heading_index(body: Int) -> Int { 1 + body }
fn lean_index(rig: Rig, body: Int) -> Int { 1 + rig.bodies.size + rig.bodies[body].lean_group }

fn levers(rig: Rig, body: Int, at_m: F64, height_m: F64) -> List<F64> {
  var weights = List.filled(coordinate_count(rig), 0.0)
  weights[0] = 1.0
  for ahead in 0..body { weights[heading_index(ahead)] = -rig.bodies[ahead].hitch_m }
  weights[heading_index(body)] = -at_m
  weights[lean_index(rig, body)] = -height_m
  weights
}

type AxleModel {
  body: Int,
  lean: Int,
  levers: List<F64>,
  wheels: Wheels,
  load_n: F64,
  roll_stiffness: F64,
}

type BodyModel { lean: Int, center_levers: List<F64> }

pub type Model {
  pub readonly speed_mps: F64,
  grip: F64,
  inverse_mass: Matrix,
  toppling: List<F64>,     // gravity's moment on each coordinate, per radian of it
  axles: List<AxleModel>,  // The steer axle is first.
  bodies: List<BodyModel>,
  tail_levers: List<F64>,
}

pub spec fn Model.axle_count(self) -> Int { @axles.size }

pub fn Model.new(rig: Rig, grip: F64, speed_mps: F64) -> Model {
  claim result.axle_count() == rig.axle_count()

  size = coordinate_count(rig)
  var mass = Matrix.zero(size), toppling = List.filled(size, 0.0)
  var axles = List<AxleModel>(), bodies = List<BodyModel>()
  for index, body in rig.bodies {
    lean = lean_index(rig, index)
    mass.add_to_diagonal(heading_index(index), yaw_inertia(body))
    mass.add_to_diagonal(lean, roll_inertia(body))

    var center_levers = List.filled(size, 0.0)
    for weight in body.weights {
      weight_levers = levers(rig, index, weight.at_m, weight.height_m)
      mass.add_outer(weight_levers, weight.mass_kg)
      toppling[lean] += weight.mass_kg * gravity * weight.height_m
      add_scaled(edit center_levers, weight_levers, weight.mass_kg / body.mass_kg())
    }

    bodies.push(BodyModel { lean, center_levers })
    for axle in body.axles {
      axles.push(AxleModel {
        body: index,
        lean,
        levers: levers(rig, index, axle.at_m, 0.0),
        wheels: axle.wheels,
        load_n: axle.load_n,
        roll_stiffness: axle.roll_stiffness(),
      })
    }
  }

  tail_levers = levers(rig, rig.bodies.size - 1, rig.last().length_m, 0.0)
  Model { speed_mps, grip, inverse_mass: mass.inverse(), toppling, axles, bodies, tail_levers }
}

pub type State { time_s: F64, position: List<F64>, velocity: List<F64> }

pub fn Model.running_straight(self) -> State {
  zeros = List.filled(@toppling.size, 0.0)
  State { time_s: 0.0, position: zeros, velocity: zeros }
}

// Where one axle meets the road.
pub data Contact { body: Int, left_n: F64, right_n: F64, side_force_n: F64 }

type Response { contacts: List<Contact>, acceleration: List<F64> }

fn Model.respond(self, state: State, steering: Steering) -> Response {
  claim result.contacts.size == @axle_count()

  var forces = List.filled_by(@toppling.size, index => @toppling[index] * state.position[index])
  var contacts = List<Contact>()
  contacts.reserve(@axles.size)
  for index, axle in @axles {
    moment =
      axle.roll_stiffness * (state.position[axle.lean] + roll_damping_s * state.velocity[axle.lean])
    left_n = axle.load_n / 2.0 - moment / axle.wheels.track_m
    right_n = axle.load_n / 2.0 + moment / axle.wheels.track_m

    var slip =
      state.position[heading_index(axle.body)] - dot(axle.levers, state.velocity) / @speed_mps
    if index == 0 and steering is :angle(angle) { slip += angle }
    side_force_n = tires.side_force_n(axle.wheels, left_n, slip, @grip)
      + tires.side_force_n(axle.wheels, right_n, slip, @grip)

    forces[axle.lean] -= moment
    add_scaled(edit forces, axle.levers, side_force_n)
    contacts.push(Contact { body: axle.body, left_n, right_n, side_force_n })
  }

  var acceleration = @inverse_mass.times(forces)

  // On a path, the driver steers for whatever force keeps to it. If the road can't give that much,
  // the steer axle gets all that there is, and the run fails when the contact is judged.
  if steering is :acceleration(wanted) {
    edit steer_axle = contacts[0]
    per_newton = @inverse_mass.row(0)
    needed_n = steer_axle.side_force_n + (wanted - acceleration[0]) / per_newton[0]
    limit_n = @grip * (max(steer_axle.left_n, 0.0) + max(steer_axle.right_n, 0.0))
    force_n = needed_n.clamp(-limit_n, limit_n)
    add_scaled(edit acceleration, per_newton, force_n - steer_axle.side_force_n)
    steer_axle.side_force_n = force_n
  }

  Response { contacts, acceleration }
}

// Returns a step that's short enough to be stable. Slow speeds and light bodies on heavily loaded
// tires need short ones. The sums are traces, which stand in for the largest eigenvalues.
pub fn Model.longest_step_s(self) -> F64 {
  var decay = 0.0, frequency_squared = 0.0
  for axle in @axles {
    stiffness = tires.cornering(axle.wheels, 0.0) * axle.load_n.abs()
    per_newton = @inverse_mass.times(axle.levers)
    rocking = axle.roll_stiffness * @inverse_mass.row(axle.lean)[axle.lean]
    decay += stiffness * dot(axle.levers, per_newton) / @speed_mps + roll_damping_s * rocking
    frequency_squared += stiffness * per_newton[heading_index(axle.body)].abs() + rocking
  }

  // Runge-Kutta's limit is about 2.8.
  2.0 / (decay + frequency_squared.sqrt())
}

// Moves the state on to `until_s`, in equal steps of at most `step_s`.
pub fn Model.advance(self, edit state: State, move: Move, until_s: F64, step_s: F64) {
  duration_s = until_s - state.time_s
  steps = (duration_s / step_s).ceil().to_int() else panic("a step has a positive length")
  for _ in 0..steps { @step(edit state, move, duration_s / F64(steps)) }
  state.time_s = until_s
}

// One step of the classic fourth-order Runge-Kutta method.
fn Model.step(self, edit state: State, move: Move, step_s: F64) {
  start = copy state
  var probe = copy state
  for (weight, next_probe) in [(1.0, 0.5), (2.0, 0.5), (2.0, 1.0), (1.0, 1.0)] {
    acceleration = @respond(probe, move.steering(probe.time_s, @speed_mps)).acceleration
    add_scaled(edit state.position, probe.velocity, step_s * weight / 6.0)
    add_scaled(edit state.velocity, acceleration, step_s * weight / 6.0)

    ahead_s = step_s * next_probe
    probe.time_s = start.time_s + ahead_s
    for index, rate in acceleration {
      probe.position[index] = start.position[index] + ahead_s * probe.velocity[index]
      probe.velocity[index] = start.velocity[index] + ahead_s * rate
    }
  }

  state.time_s += step_s
}

// How one body is moving. The acceleration is sideways, at its center of gravity.
pub data Motion { heading: F64, lean: F64, acceleration: F64 }

// The whole train at one instant, in meters, seconds and radians.
pub data Frame {
  time_s: F64,
  cab_m: F64,  // the steer axle's distance to the left
  tail_m: F64,
  cab_acceleration: F64,
  unrest: F64,  // 0 when the train runs straight, or around a steady curve
  bodies: List<Motion>,
  contacts: List<Contact>,
}

pub fn Model.observe(self, state: State, move: Move) -> Frame {
  claim result.contacts.size == @axle_count()

  response = @respond(state, move.steering(state.time_s, @speed_mps))
  var bodies = List<Motion>(), unrest = 0.0
  for index, body in @bodies {
    bodies.push(Motion {
      heading: state.position[heading_index(index)],
      lean: state.position[body.lean],
      acceleration: dot(body.center_levers, response.acceleration),
    })

    unrest += response.acceleration[heading_index(index)].abs()
      + response.acceleration[body.lean].abs()
  }

  Frame {
    time_s: state.time_s,
    cab_m: state.position[0],
    tail_m: dot(@tail_levers, state.position),
    cab_acceleration: response.acceleration[0],
    unrest,
    bodies,
    contacts: response.contacts,
  }
}
