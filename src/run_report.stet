// One run as text: a summary for a person, or every frame as CSV.
import unicode
import ./measures
import ./rig { Rig, gravity }
import ./runs { Failure, Run, Speed }

// Rounds first, so that a tiny negative number isn't shown as -0.00.
pub fn fixed(value: F64, places: u8) -> Text {
  require places <= 15

  (value.round_to(places) + 0.0).to_fixed(places)
}

// Only a tail that's within its lane shows 0.00 m.
pub fn off_lane_distance(distance_m: F64) -> Text {
  "{fixed(if distance_m > 0.0 { max(distance_m, 0.01) } else { 0.0 }, 2)} m"
}

// Whether the share is within every margin that its cell shows it to be within. A cell such as >99%
// shows it within none.
pub spec fn is_not_understated(share: F64, cell: Str) -> Bool {
  cell.starts_with(">")
    or (cell == "100%" and share <= 1.0)
    or any whole in 0..100 { cell == "{whole}%" and share <= F64(whole) / 100.0 }
}

// Shows the tightest margin that the share is within, or else that it's over `most`.
fn rounded_up(share: F64, most: Int) -> Text {
  proved require most < 100
  claim is_not_understated(share, result)

  for whole in 0..=most {
    if measures.is_within(share, whole) { return "{whole}%" }
  }

  ">{most}%"
}

// Only a lifted wheel shows 100%.
pub fn transfer_percent(share: F64) -> Text {
  claim is_not_understated(share, result)

  if share == 1.0 { "100%" } else { rounded_up(share, 99) }
}

// A run that passed never reached 90%, where an axle slides.
pub fn grip_percent(share: F64) -> Text {
  claim is_not_understated(share, result)

  rounded_up(share, 89)
}

// This rounds down, so that only a lifted wheel shows 1.
fn csv_share(share: F64) -> F64 { (share * 10_000.0).floor() / 10_000.0 }

pub fn describe(failure: Failure, rig: Rig) -> Text {
  "{rig.bodies[failure.body].name} {failure.cause.verb}"
}

// A bar with a mark for each 5% of load transfer.
fn bar(transfer: F64) -> Text {
  marks = (transfer * 20.0).floor().to_int(0, 20) else panic("load transfer is 0 to 1")
  "|{"#".repeat(marks).pad_end(20)}|"
}

pub fn summary(run: Run, rig: Rig, grip: F64, speed_kmh: Speed, lane_width_m: F64) -> Text {
  var rows: List<List<Text>> = [["Peaks", "Sideways", "Lean", "Load transfer"]]
  for index, body in rig.bodies {
    peaks = measures.body_peaks(run.frames, index)
    rows.push([
      body.name,
      "{fixed(peaks.acceleration / gravity, 2)} g",
      "{fixed(peaks.lean.to_degrees(), 1)}°",
      transfer_percent(peaks.transfer),
      bar(peaks.transfer),
    ])
  }

  unicode.format_table(rows, [:left, :right, :right, :right])
    + "\n"
    + verdict(run, rig, grip, speed_kmh, lane_width_m)
}

fn verdict(run: Run, rig: Rig, grip: F64, speed_kmh: Speed, lane_width_m: F64) -> Text {
  if run.failure is some(failure) {
    return "FAILED: {describe(failure, rig)} at {fixed(failure.time_s, 2)} s.\n"
  }

  measured = measures.measure(run, rig, grip, speed_kmh, lane_width_m)
  lane = if measured.out_of_lane_m > 0.0 {
    "{off_lane_distance(measured.out_of_lane_m)} out of its lane"
  } else {
    "within its lane"
  }

  "Passed. The last trailer feels {fixed(measured.growth, 2)} times the cab's swerve.\n"
    + "Its tail swings {fixed(measured.swing_m, 2)} m from the cab's path, {lane}.\n"
}

pub fn csv(run: Run, rig: Rig, speed_kmh: Speed) -> Text {
  var output = "time_s,cab_m,tail_m,tail_off_path_m"
  for body in rig.bodies {
    column = body.name.replace("'s ", ".")
    output.add(",{column}.heading_deg,{column}.sideways_g,{column}.lean_deg,{column}.transfer")
  }

  output.add("\n")
  offsets = measures.tail_offsets(run.frames, runs.passing_s(rig, speed_kmh))
  for at, frame in run.frames {
    var cells: List<F64> = [frame.time_s, frame.cab_m, frame.tail_m, offsets[at]]
    for index, motion in frame.bodies {
      cells.extend([
        motion.heading.to_degrees(),
        motion.acceleration / gravity,
        motion.lean.to_degrees(),
        csv_share(measures.body_transfer(frame, index)),
      ])
    }

    output.add("{cells.map(cell => fixed(cell, 4)).join(",")}\n")
  }

  output
}

expect fixed(-0.001, 2) == "0.00"
expect transfer_percent(0.9999) == ">99%"
