// What both commands say of a tail that leaves its lane.
import server/scenarios { CommandResult, run_command }
import ./main { footnote, with_study }
import ./measures
import ./moves
import ./runs
import ./samples
import ./study_files { trailer, triple_file }

type Micrometers = Int where -10_000 <= it < 90_000

// Gives the steel alone a lane that its tail leaves by this much, or stays within if it's negative.
fn expect_off_lane_shown(out_m: F64, shown: Str) {
  train = samples.train_as_listed(samples.semi(samples.triple().trailers[samples.steel]))
  driven = runs.drive(train, 0.8, moves.lane_change, 80)
  lane_m = 2.5 + 2.0 * (measures.measure(driven, train, 0.8, 80, 3.5).swing_m - out_m)
  source = triple_file()
    .set("speeds_kmh", [80])
    .set("lane_width_m", lane_m)
    .set_list("trailers", [trailer("steel")])
  with_study(source, () => {
    is_out = out_m > 0.0
    table = run_command("compare study.json --move lane-change").stdout
    expect table.lines()[1]
      == if is_out {
        "At that speed its tail can swing {shown} m out of its lane."
      } else {
        ""
      }

    expect table.lines().first_where(line => line.starts_with("steel ")) is some(row)
      and row.words().get(5) == shown
    expect run_command("run study.json --order steel --speed 80").stdout
      .ends_with(if is_out { ", {shown} m out of its lane.\n" } else { ", within its lane.\n" })
  })
}

// The tail swings 0.89 m, and is 2.5 m wide.
test "run measures against the file's lane" with scenarios {
  (width_m, verdict) = each((3.0, "0.64 m out of its lane"), (4.3, "within its lane"))
  with_study(triple_file().set("lane_width_m", width_m), () => {
    expect run_command("run study.json --order steel,hay,cattle --speed 80").stdout
      .ends_with("Its tail swings 0.89 m from the cab's path, {verdict}.\n")
  })
}

// At 70 km/h the tail swings 0.39 m, which is 0.04 m too much for this lane.
test "the advice has the suggested speed, and warns if the tail leaves its lane at all"
    with scenarios {
  with_study(triple_file().set("speeds_kmh", [85, 70]).set("lane_width_m", 3.2), () => {
    expect run_command("compare study.json --move lane-change").stdout.starts_with(
      "Suggested: cattle,hay,steel at up to 70 km/h, with load transfer within 60% and grip used within 60%.\n"
        + "At that speed its tail can swing 0.04 m out of its lane.\n"
    )
    expect run_command("run study.json --order cattle,hay,steel --speed 70").stdout
      .ends_with("Its tail swings 0.39 m from the cab's path, 0.04 m out of its lane.\n")
  })
}

// In a bend a slow tail cuts the corner, and a faster one slips back out to the cab's path.
test "the advice warns if the tail leaves its lane below the suggested speed" with scenarios {
  expected = """
    Suggested: hay,cattle,steel at up to 50 km/h, with load transfer within 60% and grip used within 60%.
    At 20 km/h its tail can swing 0.84 m out of its lane.

    Showing 1 of 6 orders, measured at 50 km/h.
    Each measure is the worst of: bend.

    Order             Speed  Growth   Swing  Off lane  Last  Worst  Grip  First failure
    hay,cattle,steel     50   1.00x  0.03 m    0.00 m   36%    55%   35%  none

    {footnote}
    """
  source = triple_file()
    .set("speeds_kmh", [30, 20, 50])
    .set("moves.doze.name", "bend")
    .set("moves.bend.points", [(0.0, 0.0), (8.0, 3.5)])
  with_study(source, () => {
    expect run_command("compare study.json --move bend --top 1")
      == CommandResult { stdout: expected }
  })
}

test "a tail that's out of its lane by 3 mm is shown as 0.01 m out" with scenarios {
  expected = """
    Suggested: cattle,hay,steel at up to 80 km/h, with load transfer within 60% and grip used within 60%.
    At that speed its tail can swing 0.01 m out of its lane.

    Showing 1 of 6 orders, measured at 80 km/h.
    Each measure is the worst of: lane-change.

    Order             Speed  Growth   Swing  Off lane  Last  Worst  Grip  First failure
    cattle,hay,steel     80   2.27x  0.88 m    0.01 m   52%    53%   45%  none

    {footnote}
    """
  with_study(triple_file().set("speeds_kmh", [80]).set("lane_width_m", 4.263), () => {
    expect run_command("compare study.json --move lane-change --top 1")
      == CommandResult { stdout: expected }

    run = run_command("run study.json --order cattle,hay,steel --speed 80")
    expect run.exit_code == 0
    expect run.stdout.ends_with("swings 0.88 m from the cab's path, 0.01 m out of its lane.\n")
  })
}

test "only a tail that's within its lane shows 0.00 m, and others show the nearest cm from 0.01" (
  out_um: Micrometers,
) with scenarios {
  cm = if out_um < 0 { 0 } else { max((out_um + 5000) / 10_000, 1) }
  expect_off_lane_shown((F64(out_um) + 0.5) / 1e6, "0.0{cm}")
}

test "the least distance out of the lane shows, and a larger one isn't rounded up" with scenarios {
  (out_m, shown) =
    each((-1e-12, "0.00"), (1e-12, "0.01"), (0.0049, "0.01"), (0.0149, "0.01"), (0.0151, "0.02"))
  expect_off_lane_shown(out_m, shown)
}
