// What `run` prints for one order: its summary and its CSV.
import server/scenarios { CommandResult, run_command }
import ./main { with_study }
import ./study_files { trailer, triple_file }

const passed_run = """
  steel,hay,cattle: lane-change at 80 km/h

  Peaks           Sideways  Lean  Load transfer
  truck             0.13 g  0.7°            19%  |###                 |
  steel             0.13 g  0.7°            24%  |####                |
  hay's dolly       0.20 g  1.1°            46%  |#########           |
  hay               0.19 g  1.1°            48%  |#########           |
  cattle's dolly    0.28 g  2.2°            74%  |##############      |
  cattle            0.29 g  2.2°            82%  |################    |

  Passed. The last trailer feels 2.31 times the cab's swerve.
  Its tail swings 0.89 m from the cab's path, 0.39 m out of its lane.

  """

test "run shows the swerve growing down the train" with scenarios {
  with_study(triple_file(), () => {
    expect run_command("run study.json --order steel,hay,cattle --speed 80")
      == CommandResult { stdout: passed_run }
  })
}

test "a run that fails says where and when, and its CSV stops there" with scenarios {
  with_study(triple_file(), () => {
    command = "run study.json --order steel,hay,cattle --speed 100 --move swerve"
    summary = run_command(command)
    expect summary.exit_code == 1
    expect summary.stdout.ends_with("FAILED: cattle lifts a wheel at 3.05 s.\n")
    expect summary.stdout.contains(" 100%  |####################|\n")

    trace = run_command("{command} --csv")
    lines = trace.stdout.lines()
    expect trace.exit_code == 1 and lines.all(line => line.count(",") == 27)
    expect lines[0].ends_with(",cattle.transfer")
    expect lines.filter(line => line.ends_with(",1.0000")) == lines.last_items(1)
    expect lines[lines.size - 1].starts_with("3.0544,")
  })
}

test "a move of the file's own can lift a wheel, and the summary has the peaks until then"
    with scenarios {
  expected = """
    steel,hay,cattle: jerk at 105 km/h

    Peaks           Sideways  Lean  Load transfer
    truck             0.11 g  0.6°            17%  |###                 |
    steel             0.12 g  0.6°            22%  |####                |
    hay's dolly       0.20 g  1.2°            51%  |##########          |
    hay               0.21 g  1.2°            54%  |##########          |
    cattle's dolly    0.36 g  2.6°            92%  |##################  |
    cattle            0.35 g  2.6°           100%  |####################|

    FAILED: cattle lifts a wheel at 4.09 s.

    """
  source = triple_file()
    .set("moves.doze.name", "jerk")
    .set("moves.jerk.points", [(0.0, 0.0), (0.5, 1.5), (1.5, -1.5), (2.0, 0.0)])
  with_study(source, () => {
    expect run_command("run study.json --order steel,hay,cattle --speed 105 --move jerk")
      == CommandResult { exit_code: 1, stdout: expected }
  })
}

// With the cattle at this height, their trailer's load transfer peaks at over 99.995%.
test "a wheel that only just stays down isn't shown as lifted" with scenarios {
  with_study(triple_file().set("trailers.cattle.load.height_m", 3.1886), () => {
    command = "run study.json --order steel,hay,cattle --speed 80"
    summary = run_command(command)
    expect summary.exit_code == 0 and summary.stdout.contains(" >99% ")

    trace = run_command("{command} --csv").stdout
    expect trace.contains(",0.9999\n") and not trace.contains(",1.0000\n")
  })
}

test "the summary rounds up while its bars round down, with a hitch right at its limit"
    with scenarios {
  source = triple_file()
    .set("trailers.cattle.load.height_m", 2.65)
    .set("trailers.steel.load.height_m", 1.8)
    .set("trailers.cattle.hitch.at_m", 12.6)
  expected = """
    steel,hay,cattle: lane-change at 84 km/h

    Peaks           Sideways  Lean  Load transfer
    truck             0.14 g  0.8°            23%  |####                |
    steel             0.15 g  0.8°            30%  |#####               |
    hay's dolly       0.23 g  1.3°            54%  |##########          |
    hay               0.22 g  1.3°            57%  |###########         |
    cattle's dolly    0.33 g  2.7°            91%  |##################  |
    cattle            0.35 g  2.7°           >99%  |################### |

    Passed. The last trailer feels 2.54 times the cab's swerve.
    Its tail swings 1.19 m from the cab's path, 0.69 m out of its lane.

    """
  with_study(source, () => {
    expect run_command("run study.json --order steel,hay,cattle --speed 84")
      == CommandResult { stdout: expected }
  })
}

test "the CSV's tail strays as far as the summary's" with scenarios {
  with_study(triple_file(), () => {
    trace = run_command("run study.json --order cattle,hay,steel --speed 70 --csv").stdout
    offsets = trace.lines()[1..].filter_map(line => line.split(',').get(3)?.to_float())
    expect offsets.map(offset => offset.abs().round_to(2)).max() == 0.39
    expect trace.contains(",hay.dolly.heading_deg,")
  })
}

test "a wheel that's lifted before the train moves leaves one row in the CSV" with scenarios {
  headings = [
    "time_s,cab_m,tail_m,tail_off_path_m",
    "truck.heading_deg,truck.sideways_g,truck.lean_deg,truck.transfer",
    "steel.heading_deg,steel.sideways_g,steel.lean_deg,steel.transfer",
    "hay.dolly.heading_deg,hay.dolly.sideways_g,hay.dolly.lean_deg,hay.dolly.transfer",
    "hay.heading_deg,hay.sideways_g,hay.lean_deg,hay.transfer",
  ]
  row = "0.0000,".repeat(7) + "1.0000" + ",0.0000".repeat(12)
  source = triple_file()
    .set("truck.hitch.at_m", 9)
    .set_list("trailers", [trailer("steel"), trailer("hay")])
  with_study(source, () => {
    expect run_command("run study.json --order steel,hay --speed 60 --csv")
      == CommandResult { exit_code: 1, stdout: "{headings.join(",")}\n{row}\n" }
  })
}

test "a load of exactly 100 kg is driven, and so is an empty trailer" with scenarios {
  expected = """
    cattle,hay,steel: lane-change at 70 km/h

    Peaks          Sideways  Lean  Load transfer
    truck            0.10 g  0.8°            24%  |####                |
    cattle           0.11 g  0.8°            30%  |#####               |
    hay's dolly      0.14 g  0.1°            12%  |##                  |
    hay              0.12 g  0.1°            13%  |##                  |
    steel's dolly    0.17 g  0.1°            13%  |##                  |
    steel            0.14 g  0.1°            17%  |###                 |

    Passed. The last trailer feels 1.44 times the cab's swerve.
    Its tail swings 0.29 m from the cab's path, within its lane.

    """
  source = triple_file().set("trailers.steel.load.mass_kg", 100).set("trailers.hay.load.mass_kg", 0)
  with_study(source, () => {
    expect run_command("run study.json --order cattle,hay,steel --speed 70")
      == CommandResult { stdout: expected }
  })
}

test "breaking the margin for grip doesn't fail a run" with scenarios {
  with_study(triple_file().set("grip", 0.4).set("max_grip_percent", 1), () => {
    result = run_command("run study.json --order cattle,hay,steel --speed 80")
    expect result.exit_code == 0 and result.stdout.contains("Passed.")
  })
}
