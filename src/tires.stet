// How hard tires push sideways.
import ./fleet { Wheels }

// The load at which a tire has its stated cornering coefficient.
const rated_load_n = 25_000.0

// Side force per radian of slip, per newton of load. It falls as the load rises, so an axle loses
// cornering power when its load moves to one side.
pub fn cornering(wheels: Wheels, side_load_n: F64) -> F64 {
  share_of_rating = side_load_n / (rated_load_n * F64(wheels.tires_per_side))
  wheels.cornering_per_rad * 4.0 / (3.0 + share_of_rating)
}

// Returns the force from one side of an axle. It grows with slip at first, and levels off at the
// road's grip.
pub fn side_force_n(wheels: Wheels, side_load_n: F64, slip_rad: F64, grip: F64) -> F64 {
  // The tire pushes no harder than the road allows, but for rounding.
  claim if side_load_n <= 0.0 { result == 0.0 }
  claim if 0.0 < side_load_n <= 1e12 and slip_rad.abs() <= 1e6 and 0.05 <= grip <= 1.5 {
    result.abs() <= grip * side_load_n * 1.000001 + 1e-6
  }

  if side_load_n <= 0.0 { return 0.0 }

  demand = cornering(wheels, side_load_n) * slip_rad / grip
  prove if side_load_n <= 1e12 and slip_rad.abs() <= 1e6 and 0.05 <= grip <= 1.5 {
    demand.abs() <= 1e9
  }

  grip * side_load_n * level_off(demand)
}

// Close to its argument near 0, and never beyond ±1.
fn level_off(demand: F64) -> F64 {
  claim if demand.abs() <= 1e9 { result.abs() <= 1.0000001 }

  demand / (1.0 + demand * demand).sqrt()
}

test "a small slip gives the stated force at the rated load" {
  wheels = Wheels {
    ..fleet.dual_wheels,
    tires_per_side: each(1..=4),
    cornering_per_rad: each(3.0, 6.5, 9.0),
  }

  load_n = 25_000.0 * F64(wheels.tires_per_side)
  expect side_force_n(wheels, load_n, 1e-4, 0.8)
    .is_near(wheels.cornering_per_rad * load_n * 1e-4, 1e-3)
}

test "a large slip uses all of the road's grip" {
  grip = each(0.1, 1.4)
  expect side_force_n(fleet.dual_wheels, 1000.0, 10.0, grip).is_near(grip * 1000.0, 1.0)
}

test "moving load across an axle costs it force" {
  even = 2.0 * side_force_n(fleet.dual_wheels, 30_000.0, 0.02, 0.8)
  uneven = side_force_n(fleet.dual_wheels, 50_000.0, 0.02, 0.8)
    + side_force_n(fleet.dual_wheels, 10_000.0, 0.02, 0.8)
  expect uneven < even
}

test "a tire pushes the way that it points, and never harder than the road allows" (
  wheels: Wheels,
  load_dan: i16,
  slip_mrad: i16,
  grip_percent: u8,
) {
  load_n = F64(load_dan) * 10.0
  grip = 0.05 + F64(grip_percent) / 100.0
  force_n = side_force_n(wheels, load_n, F64(slip_mrad) / 1000.0, grip)
  expect force_n.abs() <= grip * max(load_n, 0.0)
  expect force_n * F64(slip_mrad) >= 0.0
}
