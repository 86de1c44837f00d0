// What `compare` advises, and its table, for files whose dollies have no names.
import server/scenarios { CommandResult, run_command }
import ./fleet
import ./main { footnote, with_study }
import ./study_files { quad_file, triple_file }

const compared: Str = embed "../test/triple.out"

test "compare suggests an order and a speed for the example" with scenarios {
  set_time_limit(120s)
  with_study(triple_file(), () => {
    expect run_command("compare study.json") == CommandResult { stdout: compared }
  })
}

test "the speeds, margin, lane, moves and rows can be chosen" with scenarios {
  source =
    triple_file().set("speeds_kmh", [88, 50]).set("max_transfer_percent", 90).set("lane_width_m", 6)
  with_study(source, () => {
    lines = run_command("compare study.json --move kangaroo --move doze --top 1").stdout
      .lines()
      .map(line => "{line}")
    expect lines[0].ends_with(
      "steel at up to 88 km/h, with load transfer within 90% and grip used within 60%."
    )
    expect lines[2] == "Showing 1 of 6 orders, measured at 88 km/h."
    expect lines[3] == "Each measure is the worst of: kangaroo, doze."
    expect lines[6].contains(" 0.00 m ") and lines[7] == ""
  })
}

// With the same kingpin and a hitch on every trailer, all 24 orders couple.
test "the table lists ten orders unless it's told otherwise" with scenarios {
  source = quad_file()
    .set("speeds_kmh", [60])
    .set("trailers.tanker.kingpin", "90mm")
    .set("trailers.lead.hitch.size", "90mm")
    .set("trailers.hay.hitch", fleet.Hitch { kind: :drawbar, size: "50mm", at_m: 12.2 })
  with_study(source, () => {
    output = run_command("compare study.json --move flick").stdout
    expect output.contains("Showing 10 of 24 orders") and output.count("tanker") == 1 + 10
  })
}

test "a file with mixed couplings has only the orders that fit" with scenarios {
  expected = """
    Suggested: lead,tanker,steel,hay at up to 70 km/h, with load transfer within 60% and grip used within 60%.

    Showing 2 of 2 orders, measured at 70 km/h.
    Each measure is the worst of: swerve.

    Order                  Speed  Growth   Swing  Off lane  Last  Worst  Grip  First failure
    lead,tanker,steel,hay     70   1.47x  0.38 m    0.00 m   37%    37%   26%  100 km/h, swerve: hay lifts a wheel
    steel,lead,tanker,hay     70   1.48x  0.39 m    0.00 m   37%    37%   26%  100 km/h, swerve: hay lifts a wheel

    {footnote}
    """
  source = quad_file().set("speeds_kmh", [70, 80, 100])
  with_study(source, () => {
    expect run_command("compare study.json --move swerve") == CommandResult { stdout: expected }
  })
}

test "run and compare both drive on the file's road" with scenarios {
  with_study(triple_file().set("grip", 0.2).set("speeds_kmh", [60, 85]), () => {
    run = run_command("run study.json --order cattle,hay,steel --speed 85")
    expect run.exit_code == 1 and run.stdout.contains("FAILED: steel's dolly slides at ")
    expect run_command("compare study.json --move lane-change").stdout
      .lines()
      .any(
        line => line.starts_with("cattle,hay,steel ")
          and line.ends_with("85 km/h, lane-change: steel's dolly slides")
      )
  })
}

test "a wet road gets a lower speed than a dry one" with scenarios {
  set_time_limit(120s)
  with_study(triple_file().set("grip", 0.4), () => {
    expect run_command("compare study.json").stdout.starts_with(
      "Suggested: cattle,hay,steel at up to 70 km/h, with load transfer within 60% and grip used within 60%.\n"
    )
  })
}

test "the table is measured at the speed that the margin for grip allows" with scenarios {
  expected = """
    Suggested: cattle,hay,steel at up to 70 km/h, with load transfer within 60% and grip used within 60%.

    Showing 2 of 6 orders, measured at 70 km/h.
    Each measure is the worst of: swerve.

    Order             Speed  Growth   Swing  Off lane  Last  Worst  Grip  First failure
    cattle,hay,steel     70   1.63x  0.44 m    0.00 m   29%    33%   49%  85 km/h, swerve: steel slides
    hay,cattle,steel     70   1.63x  0.44 m    0.00 m   29%    37%   49%  85 km/h, swerve: steel slides

    {footnote}
    """
  with_study(triple_file().set("grip", 0.4).set("speeds_kmh", [65, 70, 75, 80, 85]), () => {
    expect run_command("compare study.json --move swerve --top 2")
      == CommandResult { stdout: expected }
  })
}

test "with the widest margin for grip, an axle that nearly slides shows >89%" with scenarios {
  expected = """
    Suggested: cattle,hay,steel at up to 84 km/h, with load transfer within 70% and grip used within 90%.
    At that speed its tail can swing 1.14 m out of its lane.

    Showing 2 of 6 orders, measured at 84 km/h.
    Each measure is the worst of: lane-change.

    Order             Speed  Growth   Swing  Off lane  Last  Worst  Grip  First failure
    cattle,hay,steel     84   2.37x  1.64 m    1.14 m   59%    61%  >89%  88 km/h, lane-change: steel's dolly slides
    hay,cattle,steel     84   2.37x  1.65 m    1.15 m   59%    67%  >89%  88 km/h, lane-change: steel's dolly slides

    {footnote}
    """
  source = triple_file()
    .set("grip", 0.398)
    .set("speeds_kmh", [80, 84, 88])
    .set("max_grip_percent", 90)
    .set("max_transfer_percent", 70)
  with_study(source, () => {
    expect run_command("compare study.json --move lane-change --top 2")
      == CommandResult { stdout: expected }
  })
}

test "nothing is suggested if the steer axle breaks the margin for grip" with scenarios {
  expected = """
    No suggestion: even at the slowest speed, no order passes with load transfer within 60% and grip used within 60%.

    Showing 1 of 6 orders, measured at 45 km/h.
    Each measure is the worst of: flick.

    Order             Speed  Growth   Swing  Off lane  Last  Worst  Grip  First failure
    cattle,hay,steel   none   0.12x  0.08 m    0.00 m    4%    10%   73%  none

    {footnote}
    """
  with_study(triple_file().set("grip", 0.15).set("speeds_kmh", [45, 60]), () => {
    expect run_command("compare study.json --move flick --top 1")
      == CommandResult { exit_code: 1, stdout: expected }
  })
}

test "nothing is suggested if every order fails at the slowest speed" with scenarios {
  with_study(triple_file().set("grip", 0.05).set("speeds_kmh", [60]), () => {
    result = run_command("compare study.json")
    expect result.exit_code == 1 and result.stdout.starts_with("No suggestion: ")
    expect result.stdout.count("60 km/h, lane-change: truck slides") == 6
  })
}

test "an order with no suggested speed says so, and one that fails shows dashes" with scenarios {
  with_study(triple_file().set("speeds_kmh", [85]), () => {
    result = run_command("compare study.json --move lane-change")
    lines = result.stdout.lines()
    expect lines[0]
      == "No suggestion: even at the slowest speed, no order passes with load transfer within 60% and grip used within 60%."
    expect lines[6] == "cattle,hay,steel   none   2.57x  1.24 m    0.74 m   66%    66%   56%  none"
    expect lines[11]
      == "hay,steel,cattle   none       -       -         -     -      -     -  85 km/h, lane-change: cattle lifts a wheel"
  })
}

test "orders over the margin rank below the good ones, and those that fail come last"
    with scenarios {
  expected = """
    Suggested: cattle,hay,steel at up to 86 km/h, with load transfer within 80% and grip used within 60%.
    At that speed its tail can swing 0.82 m out of its lane.

    Showing 6 of 6 orders, measured at 86 km/h.
    Each measure is the worst of: lane-change.

    Order             Speed  Growth   Swing  Off lane  Last  Worst  Grip  First failure
    cattle,hay,steel     86   2.62x  1.32 m    0.82 m   69%    69%   59%  none
    hay,cattle,steel     86   2.63x  1.33 m    0.83 m   69%    74%   59%  none
    steel,cattle,hay   none   2.60x  1.33 m    0.83 m   98%    98%   59%  none
    cattle,steel,hay   none   2.60x  1.33 m    0.83 m   98%    98%   59%  none
    steel,hay,cattle   none       -       -         -     -      -     -  86 km/h, lane-change: cattle lifts a wheel
    hay,steel,cattle   none       -       -         -     -      -     -  86 km/h, lane-change: cattle lifts a wheel

    {footnote}
    """
  source = triple_file().set("speeds_kmh", [86]).set("max_transfer_percent", 80)
  with_study(source, () => {
    expect run_command("compare study.json --move lane-change")
      == CommandResult { stdout: expected }
  })
}

test "the table doesn't contradict advice that no order is within the margin" with scenarios {
  with_study(triple_file().set("speeds_kmh", [80]).set("max_transfer_percent", 52), () => {
    result = run_command("compare study.json --top 2")
    lines = result.stdout.lines()
    expect result.exit_code == 1
    expect lines[0]
      == "No suggestion: even at the slowest speed, no order passes with load transfer within 52% and grip used within 60%."
    expect lines[6] == "cattle,hay,steel   none   2.27x  0.88 m    0.38 m   52%    53%   45%  none"
    expect lines[7] == "hay,cattle,steel   none   2.27x  0.89 m    0.39 m   52%    59%   45%  none"
  })
}

test "nothing is suggested if no order couples" with scenarios {
  with_study(triple_file().set("dollies.0.eye", "40mm"), () => {
    expect run_command("compare study.json")
      == CommandResult { exit_code: 1, stdout: "No order couples all of the trailers.\n" }
  })
}
