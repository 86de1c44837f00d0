// One run as text: a summary for a person, or every frame as CSV.
import unicode
import ./display { fixed, off_lane_distance, transfer_percent }
import ./measures
import ./rig { Rig, gravity }
import ./runs { Run, Speed }

// A bar with a mark for each 5% of load transfer.
fn bar(transfer: F64) -> Text {
  marks = (transfer * 20.0).floor().to_int(0, 20) else panic("load transfer is 0 to 1")
  "|{"#".repeat(marks).pad_end(20)}|"
}

pub fn summary(run: Run, rig: Rig, grip: F64, speed_kmh: Speed, lane_width_m: F64) -> Text {
  var rows: List<List<Text>> = [["Peaks", "Sideways", "Lean", "Load transfer"]]
  for index, body in rig.bodies {
    peaks = measures.body_peaks(run.frames, index)
    rows.push([
      display.body_name(body),
      "{fixed(peaks.acceleration / gravity, 2)} g",
      "{fixed(peaks.lean.to_degrees(), 1)}°",
      transfer_percent(peaks.transfer),
      bar(peaks.transfer),
    ])
  }

  unicode.format_table(rows, [:left, :right, :right, :right])
    + "\n"
    + verdict(run, rig, grip, speed_kmh, lane_width_m)
}

fn verdict(run: Run, rig: Rig, grip: F64, speed_kmh: Speed, lane_width_m: F64) -> Text {
  if run.failure is some(failure) {
    return "FAILED: {display.describe_failure(failure, rig)} at {fixed(failure.time_s, 2)} s.\n"
  }

  measured = measures.measure(run, rig, grip, speed_kmh, lane_width_m)
  lane = if measured.out_of_lane_m > 0.0 {
    "{off_lane_distance(measured.out_of_lane_m)} out of its lane"
  } else {
    "within its lane"
  }

  "Passed. The last trailer feels {fixed(measured.growth, 2)} times the cab's swerve.\n"
    + "Its tail swings {fixed(measured.swing_m, 2)} m from the cab's path, {lane}.\n"
}

// This rounds down, so that only a lifted wheel shows 1.
fn csv_share(share: F64) -> F64 { (share * 10_000.0).floor() / 10_000.0 }

pub fn csv(run: Run, rig: Rig, speed_kmh: Speed) -> Text {
  var output = "time_s,cab_m,tail_m,tail_off_path_m"
  for body in rig.bodies {
    column = if body.is_dolly { "{body.name}.dolly" } else { body.name }
    output.add(",{column}.heading_deg,{column}.sideways_g,{column}.lean_deg,{column}.transfer")
  }

  output.add("\n")
  offsets = measures.tail_offsets(run.frames, runs.passing_s(rig, speed_kmh))
  for at, frame in run.frames {
    var cells: List<F64> = [frame.time_s, frame.cab_m, frame.tail_m, offsets[at]]
    for index, motion in frame.bodies {
      cells.extend([
        motion.heading.to_degrees(),
        motion.acceleration / gravity,
        motion.lean.to_degrees(),
        csv_share(measures.body_transfer(frame, index)),
      ])
    }

    output.add("{cells.map(cell => fixed(cell, 4)).join(",")}\n")
  }

  output
}
