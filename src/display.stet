// How a measure, a vehicle or a failure is shown, so that `run`'s summary and `compare`'s table
// agree.
import ./measures
import ./rig { Body, Rig }
import ./runs { Failure }

// Rounds first, so that a tiny negative number isn't shown as -0.00.
pub fn fixed(value: F64, places: u8) -> Text {
  require places <= 15

  (value.round_to(places) + 0.0).to_fixed(places)
}

// Only a tail that's within its lane shows 0.00 m.
pub fn off_lane_distance(distance_m: F64) -> Text {
  "{fixed(if distance_m > 0.0 { max(distance_m, 0.01) } else { 0.0 }, 2)} m"
}

// Whether the share is within every margin that its cell shows it to be within. A cell such as >99%
// shows it within none.
pub spec fn is_not_understated(share: F64, cell: Str) -> Bool {
  cell.starts_with(">")
    or (cell == "100%" and share <= 1.0)
    or any whole in 0..100 { cell == "{whole}%" and share <= F64(whole) / 100.0 }
}

// Shows the tightest margin that the share is within, or else that it's over `most`.
fn rounded_up(share: F64, most: Int) -> Text {
  proved require most < 100
  claim is_not_understated(share, result)

  for whole in 0..=most {
    if measures.is_within(share, whole) { return "{whole}%" }
  }

  ">{most}%"
}

// Only a lifted wheel shows 100%.
pub fn transfer_percent(share: F64) -> Text {
  claim is_not_understated(share, result)

  if share == 1.0 { "100%" } else { rounded_up(share, 99) }
}

// A run that passed never reached 90%, where an axle slides.
pub fn grip_percent(share: F64) -> Text {
  claim is_not_understated(share, result)

  rounded_up(share, 89)
}

pub fn body_name(body: Body) -> Text {
  if body.is_dolly { "{body.name}'s dolly" } else { body.name }
}

pub fn describe_failure(failure: Failure, rig: Rig) -> Text {
  "{body_name(rig.bodies[failure.body])} {failure.cause.verb}"
}

expect fixed(-0.001, 2) == "0.00"
expect transfer_percent(0.9999) == ">99%"
