// These tests run the real main on a simulated machine.
import server/scenarios { CommandResult, run_command, write_file }
import ./fleet
import ./measures
import ./moves
import ./samples
import ./study_files { Source, long, quad_file, single, trailer, tri, triple_file }

fn with_study(source: Source, scene: fn()) {
  scenarios.run(main, autostart: false, files: [("study.json", source.tree.json())], scene)
}

fn refused(message: Str) -> CommandResult {
  CommandResult { exit_code: 2, stderr: "tailswing: {message}\n" }
}

test "a file that's missing or wrong is refused" with scenarios {
  with_study(triple_file().set("trailers.hay.name", "steel"), () => {
    expect run_command("run study.json --order hay --speed 80")
      == refused("two trailers are named steel")
    expect run_command("run x --order hay --speed 80") == refused(`"x": no such file or folder`)
  })
}

test "both commands refuse a hitch that's far behind its tail, or a drawbar ahead of the axles"
    with scenarios {
  (name, hitch_m, message) = each(
    ("cattle", 25.0, `"trailers[0]": its hitch can't be more than 1 m behind its tail`),
    ("hay", 1.22, `"trailers[2]": its drawbar hitch can't be ahead of its foremost axle`),
  )

  with_study(triple_file().set("trailers.{name}.hitch.at_m", hitch_m), () => {
    expect run_command("run study.json --order cattle,steel,hay --speed 80") == refused(message)
    expect run_command("compare study.json") == refused(message)
  })
}

const passed_run = """
  steel,hay,cattle: lane-change at 80 km/h

  Peaks           Sideways  Lean  Load transfer
  truck             0.13 g  0.7°            19%  |###                 |
  steel             0.13 g  0.7°            24%  |####                |
  hay's dolly       0.20 g  1.1°            46%  |#########           |
  hay               0.19 g  1.1°            48%  |#########           |
  cattle's dolly    0.28 g  2.2°            74%  |##############      |
  cattle            0.29 g  2.2°            82%  |################    |

  Passed. The last trailer feels 2.31 times the cab's swerve.
  Its tail swings 0.89 m from the cab's path, 0.39 m out of its lane.

  """

test "run shows the swerve growing down the train" with scenarios {
  with_study(triple_file(), () => {
    expect run_command("run study.json --order steel,hay,cattle --speed 80")
      == CommandResult { stdout: passed_run }
  })
}

test "a run that fails says where and when, and its CSV stops there" with scenarios {
  with_study(triple_file(), () => {
    command = "run study.json --order steel,hay,cattle --speed 100 --move swerve"
    summary = run_command(command)
    expect summary.exit_code == 1
    expect summary.stdout.ends_with("FAILED: cattle lifts a wheel at 3.05 s.\n")
    expect summary.stdout.contains(" 100%  |####################|\n")

    trace = run_command("{command} --csv")
    lines = trace.stdout.lines()
    expect trace.exit_code == 1 and lines.all(line => line.count(",") == 27)
    expect lines[0].ends_with(",cattle.transfer")
    expect lines.filter(line => line.ends_with(",1.0000")) == lines.last_items(1)
    expect lines[lines.size - 1].starts_with("3.0544,")
  })
}

// With the cattle at this height, their trailer's load transfer peaks at over 99.995%.
test "a wheel that only just stays down isn't shown as lifted" with scenarios {
  with_study(triple_file().set("trailers.cattle.load.height_m", 3.1886), () => {
    command = "run study.json --order steel,hay,cattle --speed 80"
    summary = run_command(command)
    expect summary.exit_code == 0 and summary.stdout.contains(" >99% ")

    trace = run_command("{command} --csv").stdout
    expect trace.contains(",0.9999\n") and not trace.contains(",1.0000\n")
  })
}

test "the summary rounds up while its bars round down, with a hitch right at its limit"
    with scenarios {
  source = triple_file()
    .set("trailers.cattle.load.height_m", 2.65)
    .set("trailers.steel.load.height_m", 1.8)
    .set("trailers.cattle.hitch.at_m", 12.6)
  expected = """
    steel,hay,cattle: lane-change at 84 km/h

    Peaks           Sideways  Lean  Load transfer
    truck             0.14 g  0.8°            23%  |####                |
    steel             0.15 g  0.8°            30%  |#####               |
    hay's dolly       0.23 g  1.3°            54%  |##########          |
    hay               0.22 g  1.3°            57%  |###########         |
    cattle's dolly    0.33 g  2.7°            91%  |##################  |
    cattle            0.35 g  2.7°           >99%  |################### |

    Passed. The last trailer feels 2.54 times the cab's swerve.
    Its tail swings 1.19 m from the cab's path, 0.69 m out of its lane.

    """
  with_study(source, () => {
    expect run_command("run study.json --order steel,hay,cattle --speed 84")
      == CommandResult { stdout: expected }
  })
}

test "run refuses a wrong order, move or speed" with scenarios {
  with_study(triple_file(), () => {
    expect run_command("run study.json --order hay,hay,steel --speed 80")
      == refused("hay is in the order twice")
    expect run_command("run study.json --order hay,cattle,steel --speed 80 --move x")
      == refused(`there's no move named "x". There are: lane-change, swerve, flick, kangaroo, doze`)
    expect run_command("run study.json --order hay,cattle,steel --speed 0")
      == refused("--speed: must be 10 to 200 km/h (see --help)")
  })
}

const compared: Str = embed "../test/triple.out"

test "compare suggests an order and a speed for the example" with scenarios {
  set_time_limit(120s)
  with_study(triple_file(), () => {
    expect run_command("compare study.json") == CommandResult { stdout: compared }
  })
}

test "the speeds, margin, lane, moves and rows can be chosen" with scenarios {
  source =
    triple_file().set("speeds_kmh", [88, 50]).set("max_transfer_percent", 90).set("lane_width_m", 6)
  with_study(source, () => {
    lines = run_command("compare study.json --move kangaroo --move doze --top 1").stdout
      .lines()
      .map(line => "{line}")
    expect lines[0].ends_with(
      "steel at up to 88 km/h, with load transfer within 90% and grip used within 60%."
    )
    expect lines[2] == "Showing 1 of 6 orders, measured at 88 km/h."
    expect lines[3] == "Each measure is the worst of: kangaroo, doze."
    expect lines[6].contains(" 0.00 m ") and lines[7] == ""
  })
}

// With the same kingpin and a hitch on every trailer, all 24 orders couple.
test "the table lists ten orders unless it's told otherwise" with scenarios {
  source = quad_file()
    .set("speeds_kmh", [60])
    .set("trailers.tanker.kingpin", "90mm")
    .set("trailers.lead.hitch.size", "90mm")
    .set("trailers.hay.hitch", fleet.Hitch { kind: :drawbar, size: "50mm", at_m: 12.2 })
  with_study(source, () => {
    output = run_command("compare study.json --move flick").stdout
    expect output.contains("Showing 10 of 24 orders") and output.count("tanker") == 1 + 10
  })
}

test "run and compare both drive on the file's road" with scenarios {
  with_study(triple_file().set("grip", 0.2).set("speeds_kmh", [60, 85]), () => {
    run = run_command("run study.json --order cattle,hay,steel --speed 85")
    expect run.exit_code == 1 and run.stdout.contains("FAILED: steel's dolly slides at ")
    expect run_command("compare study.json --move lane-change").stdout
      .lines()
      .any(
        line => line.starts_with("cattle,hay,steel ")
          and line.ends_with("85 km/h, lane-change: steel's dolly slides")
      )
  })
}

// The tail swings 0.89 m, and is 2.5 m wide.
test "run measures against the file's lane" with scenarios {
  (width_m, verdict) = each((3.0, "0.64 m out of its lane"), (4.3, "within its lane"))
  with_study(triple_file().set("lane_width_m", width_m), () => {
    expect run_command("run study.json --order steel,hay,cattle --speed 80").stdout
      .ends_with("Its tail swings 0.89 m from the cab's path, {verdict}.\n")
  })
}

test "a wet road gets a lower speed than a dry one" with scenarios {
  set_time_limit(120s)
  with_study(triple_file().set("grip", 0.4), () => {
    expect run_command("compare study.json").stdout.starts_with(
      "Suggested: cattle,hay,steel at up to 70 km/h, with load transfer within 60% and grip used within 60%.\n"
    )
  })
}

const footnote = """
  Speed is the order's own suggested km/h. Last and Worst are the load transfer of the last
  trailer and of any axle. At 100% a wheel lifts.
  Grip is the most of its grip that any axle uses. At 90% it slides.

  """

test "the table is measured at the speed that the margin for grip allows" with scenarios {
  expected = """
    Suggested: cattle,hay,steel at up to 70 km/h, with load transfer within 60% and grip used within 60%.

    Showing 2 of 6 orders, measured at 70 km/h.
    Each measure is the worst of: swerve.

    Order             Speed  Growth   Swing  Off lane  Last  Worst  Grip  First failure
    cattle,hay,steel     70   1.63x  0.44 m    0.00 m   29%    33%   49%  85 km/h, swerve: steel slides
    hay,cattle,steel     70   1.63x  0.44 m    0.00 m   29%    37%   49%  85 km/h, swerve: steel slides

    {footnote}
    """
  with_study(triple_file().set("grip", 0.4).set("speeds_kmh", [65, 70, 75, 80, 85]), () => {
    expect run_command("compare study.json --move swerve --top 2")
      == CommandResult { stdout: expected }
  })
}

test "with the widest margin for grip, an axle that nearly slides shows >89%" with scenarios {
  expected = """
    Suggested: cattle,hay,steel at up to 84 km/h, with load transfer within 70% and grip used within 90%.
    At that speed its tail can swing 1.14 m out of its lane.

    Showing 2 of 6 orders, measured at 84 km/h.
    Each measure is the worst of: lane-change.

    Order             Speed  Growth   Swing  Off lane  Last  Worst  Grip  First failure
    cattle,hay,steel     84   2.37x  1.64 m    1.14 m   59%    61%  >89%  88 km/h, lane-change: steel's dolly slides
    hay,cattle,steel     84   2.37x  1.65 m    1.15 m   59%    67%  >89%  88 km/h, lane-change: steel's dolly slides

    {footnote}
    """
  source = triple_file()
    .set("grip", 0.398)
    .set("speeds_kmh", [80, 84, 88])
    .set("max_grip_percent", 90)
    .set("max_transfer_percent", 70)
  with_study(source, () => {
    expect run_command("compare study.json --move lane-change --top 2")
      == CommandResult { stdout: expected }
  })
}

test "nothing is suggested if the steer axle breaks the margin for grip" with scenarios {
  expected = """
    No suggestion: even at the slowest speed, no order passes with load transfer within 60% and grip used within 60%.

    Showing 1 of 6 orders, measured at 45 km/h.
    Each measure is the worst of: flick.

    Order             Speed  Growth   Swing  Off lane  Last  Worst  Grip  First failure
    cattle,hay,steel   none   0.12x  0.08 m    0.00 m    4%    10%   73%  none

    {footnote}
    """
  with_study(triple_file().set("grip", 0.15).set("speeds_kmh", [45, 60]), () => {
    expect run_command("compare study.json --move flick --top 1")
      == CommandResult { exit_code: 1, stdout: expected }
  })
}

test "breaking the margin for grip doesn't fail a run" with scenarios {
  with_study(triple_file().set("grip", 0.4).set("max_grip_percent", 1), () => {
    result = run_command("run study.json --order cattle,hay,steel --speed 80")
    expect result.exit_code == 0 and result.stdout.contains("Passed.")
  })
}

test "nothing is suggested if every order fails at the slowest speed" with scenarios {
  with_study(triple_file().set("grip", 0.05).set("speeds_kmh", [60]), () => {
    result = run_command("compare study.json")
    expect result.exit_code == 1 and result.stdout.starts_with("No suggestion: ")
    expect result.stdout.count("60 km/h, lane-change: truck slides") == 6
  })
}

test "an order with no suggested speed says so, and one that fails shows dashes" with scenarios {
  with_study(triple_file().set("speeds_kmh", [85]), () => {
    result = run_command("compare study.json --move lane-change")
    lines = result.stdout.lines()
    expect lines[0]
      == "No suggestion: even at the slowest speed, no order passes with load transfer within 60% and grip used within 60%."
    expect lines[6] == "cattle,hay,steel   none   2.57x  1.24 m    0.74 m   66%    66%   56%  none"
    expect lines[11]
      == "hay,steel,cattle   none       -       -         -     -      -     -  85 km/h, lane-change: cattle lifts a wheel"
  })
}

test "the table doesn't contradict advice that no order is within the margin" with scenarios {
  with_study(triple_file().set("speeds_kmh", [80]).set("max_transfer_percent", 52), () => {
    result = run_command("compare study.json --top 2")
    lines = result.stdout.lines()
    expect result.exit_code == 1
    expect lines[0]
      == "No suggestion: even at the slowest speed, no order passes with load transfer within 52% and grip used within 60%."
    expect lines[6] == "cattle,hay,steel   none   2.27x  0.88 m    0.38 m   52%    53%   45%  none"
    expect lines[7] == "hay,cattle,steel   none   2.27x  0.89 m    0.39 m   52%    59%   45%  none"
  })
}

// At 70 km/h the tail swings 0.39 m, which is 0.04 m too much for this lane.
test "the advice has the suggested speed, and warns if the tail leaves its lane at all"
    with scenarios {
  with_study(triple_file().set("speeds_kmh", [85, 70]).set("lane_width_m", 3.2), () => {
    expect run_command("compare study.json --move lane-change").stdout.starts_with(
      "Suggested: cattle,hay,steel at up to 70 km/h, with load transfer within 60% and grip used within 60%.\n"
        + "At that speed its tail can swing 0.04 m out of its lane.\n"
    )
    expect run_command("run study.json --order cattle,hay,steel --speed 70").stdout
      .ends_with("Its tail swings 0.39 m from the cab's path, 0.04 m out of its lane.\n")
  })
}

// In a bend a slow tail cuts the corner, and a faster one slips back out to the cab's path.
test "the advice warns if the tail leaves its lane below the suggested speed" with scenarios {
  source =
    triple_file().set("speeds_kmh", [30, 20, 50]).set("moves.doze.points", [(0.0, 0.0), (8.0, 3.5)])
  with_study(source, () => {
    expect run_command("compare study.json --move doze").stdout.starts_with(
      "Suggested: hay,cattle,steel at up to 50 km/h, with load transfer within 60% and grip used within 60%.\n"
        + "At 20 km/h its tail can swing 0.84 m out of its lane.\n\n"
    )
  })
}

test "the CSV's tail strays as far as the summary's" with scenarios {
  with_study(triple_file(), () => {
    trace = run_command("run study.json --order cattle,hay,steel --speed 70 --csv").stdout
    offsets = trace.lines()[1..].filter_map(line => line.split(',').get(3)?.to_float())
    expect offsets.map(offset => offset.abs().round_to(2)).max() == 0.39
    expect trace.contains(",hay.dolly.heading_deg,")
  })
}

test "nothing is suggested if no order couples" with scenarios {
  with_study(triple_file().set("dollies.0.eye", "40mm"), () => {
    expect run_command("compare study.json")
      == CommandResult { exit_code: 1, stdout: "No order couples all of the trailers.\n" }
  })
}

test "compare refuses an empty list of speeds" with scenarios {
  with_study(triple_file().set("speeds_kmh", List<Int>()), () => {
    expect run_command("compare study.json") == refused(`"speeds_kmh": must have a speed`)
  })
}

test "both commands refuse a margin for grip that's over 90" with scenarios {
  with_study(triple_file().set("max_grip_percent", 91), () => {
    expect run_command(
      each("compare study.json", "run study.json --order hay,cattle,steel --speed 80")
    ) == refused(`"max_grip_percent": must be 1 to 90`)
  })
}

test "with one tandem and one single, the best order is good for 75 km/h" with scenarios {
  expected = """
    Suggested: cattle,single+hay,long+steel at up to 75 km/h, with load transfer within 60% and grip used within 60%.
    At that speed its tail can swing 0.11 m out of its lane.

    Showing 4 of 12 orders, measured at 75 km/h.
    Each measure is the worst of: swerve.

    Order                         Speed  Growth   Swing  Off lane  Last  Worst  Grip  First failure
    cattle,single+hay,long+steel     75   1.99x  0.61 m    0.11 m   40%    57%   35%  none
    cattle,long+hay,single+steel     75   1.99x  0.61 m    0.11 m   51%    51%   35%  90 km/h, swerve: steel lifts a wheel
    hay,long+cattle,single+steel     75   2.00x  0.62 m    0.12 m   51%    51%   36%  90 km/h, swerve: steel lifts a wheel
    cattle,single+steel,long+hay     75   2.00x  0.61 m    0.11 m   58%    58%   36%  90 km/h, swerve: hay lifts a wheel

    {footnote}
    """
  source = triple_file().set("speeds_kmh", [70, 75, 80, 90]).set_list("dollies", [long(), single()])
  with_study(source, () => {
    expect run_command("compare study.json --move swerve --top 4")
      == CommandResult { stdout: expected }
  })
}

test "compare counts the orders that it left out for overloading a dolly" with scenarios {
  expected = """
    Suggested: cattle,long+hay,tri+steel at up to 80 km/h, with load transfer within 60% and grip used within 60%.
    At that speed its tail can swing 0.37 m out of its lane.

    Showing 3 of 26 orders, measured at 80 km/h.
    Each measure is the worst of: lane-change.
    Left out 16 orders that overload a dolly.

    Order                      Speed  Growth   Swing  Off lane  Last  Worst  Grip  First failure
    cattle,long+hay,tri+steel     80   2.22x  0.87 m    0.37 m   42%    52%   44%  none
    hay,long+cattle,tri+steel     80   2.23x  0.87 m    0.37 m   42%    59%   44%  none
    cattle,tri+hay,long+steel     80   2.22x  0.86 m    0.36 m   51%    56%   44%  none

    {footnote}
    """
  short = long()
    .set("name", "short")
    .set("count", 0)
    .set("axles_m", [2.2, 3.5])
    .set("tare", fleet.Weight { mass_kg: 2400.0, at_m: 2.6, height_m: 0.8 })
    .set("hitch.at_m", 2.8)
  dollies = [single().set("max_load_kg", 9000), long().set("count", 2), tri(), short]
  with_study(triple_file().set("speeds_kmh", [75, 80, 85]).set_list("dollies", dollies), () => {
    expect run_command("compare study.json --move lane-change --top 3")
      == CommandResult { stdout: expected }
  })
}

test "orders that tie go by their trailers, and then by their dollies from the front"
    with scenarios {
  expected = """
    Suggested: y+b,x+a at up to 80 km/h, with load transfer within 60% and grip used within 60%.
    At that speed its tail can swing 0.22 m out of its lane.

    Showing 2 of 2 orders, measured at 80 km/h.
    Each measure is the worst of: lane-change.

    Order    Speed  Growth   Swing  Off lane  Last  Worst  Grip  First failure
    y+b,x+a     80   2.11x  0.72 m    0.22 m   49%    49%   42%  none
    y+a,x+b     80   2.11x  0.72 m    0.22 m   49%    49%   42%  none

    {footnote}
    """
  source = triple_file()
    .set("speeds_kmh", [70, 80])
    .set("truck.tare", fleet.Weight { mass_kg: 22_000.0, at_m: 3.8, height_m: 1.5 })
    .set("truck.hitch", fleet.Hitch { kind: :drawbar, size: "50mm", at_m: 7.2 })
    .set_list("dollies", [long().set("name", "y"), long().set("name", "x")])
    .set_list("trailers", [trailer("steel").set("name", "b"), trailer("steel").set("name", "a")])
  with_study(source, () => {
    command = "compare study.json --move lane-change"
    expect run_command(command) == CommandResult { stdout: expected }

    // With a limit, x is no longer like y, but drives the same.
    write_file("study.json", source.set("dollies.x.max_load_kg", 20_000).tree.json())
    expect run_command(command).stdout.lines()[7..12].map(line => "{line.cut(' ').0}")
      == ["y+b,x+a", "x+b,y+a", "y+a,x+b", "x+a,y+b", ""]
  })
}

test "one order that's left out is counted even if there's no suggestion" with scenarios {
  source = triple_file()
    .set("speeds_kmh", [150])
    .set_list("dollies", [single().set("max_load_kg", 9000)])
    .set_list("trailers", [trailer("steel"), trailer("hay")])
  with_study(source, () => {
    result = run_command("compare study.json --move swerve")
    expect result.exit_code == 1 and result.stdout.starts_with("No suggestion: ")
    expect result.stdout.contains(
      "Showing 1 of 1 order, measured at 150 km/h.\nEach measure is the worst of: swerve.\n"
        + "Left out 1 order that overloads a dolly.\n\nOrder "
    )
  })
}

const quad_run = "run study.json --order steel,tri+lead,tanker,long+hay --speed 72"

test "run takes a dolly that's exactly at its limit, and names it after its trailer"
    with scenarios {
  expected = """
    steel,tri+lead,tanker,long+hay: lane-change at 72 km/h

    Peaks         Sideways  Lean  Load transfer
    truck           0.10 g  0.5°            15%  |##                  |
    steel           0.10 g  0.5°            19%  |###                 |
    lead's dolly    0.14 g  0.6°            31%  |######              |
    lead            0.12 g  0.6°            20%  |###                 |
    tanker          0.13 g  0.6°            24%  |####                |
    hay's dolly     0.17 g  0.9°            39%  |#######             |
    hay             0.16 g  0.9°            43%  |########            |

    Passed. The last trailer feels 1.62 times the cab's swerve.
    Its tail swings 0.46 m from the cab's path, within its lane.

    """
  with_study(quad_file().set_list("dollies", [long(), tri().set("max_load_kg", 11100)]), () => {
    expect run_command(quad_run) == CommandResult { stdout: expected }
    expect run_command("{quad_run} --csv").stdout.contains(",lead.dolly.heading_deg,")
  })
}

test "run refuses a dolly that's overloaded by what the vehicles behind pass forward"
    with scenarios {
  limit = each(11_050, 11_099)
  with_study(quad_file().set_list("dollies", [long(), tri().set("max_load_kg", limit)]), () => {
    expect run_command(each(quad_run, "{quad_run} --csv"))
      == refused("dolly tri carries 11100 kg under lead, which is over its limit of {limit} kg")
  })
}

test "run refuses more of a dolly than the yard has" with scenarios {
  with_study(triple_file().set_list("dollies", [long(), single()]), () => {
    expect run_command("run study.json --order cattle,long+hay,long+steel --speed 80")
      == refused("dolly long is used more often than its count of 1")
  })
}

test "compare says why the yard has no order" with scenarios {
  uncoupled = "No order couples all of the trailers.\n"
  misfit = tri().set("count", 3).set("eye", "40mm")
  (first, second, expected) = each(
    (long(), misfit, uncoupled + "The yard is 1 dolly short.\n"),
    (
      long().set("count", 0).set("max_load_kg", 0),
      misfit,
      uncoupled + "The yard is 2 dollies short.\n",
    ),
    (long().set("hitch.size", "50mm"), misfit, uncoupled),
    (
      single().set("count", 2).set("max_load_kg", 9000),
      long().set("count", 0),
      "Every order overloads a dolly.\n",
    ),
  )

  with_study(triple_file().set_list("dollies", [first, second]), () => {
    expect run_command("compare study.json") == CommandResult { exit_code: 1, stdout: expected }
  })
}

test "both commands refuse two dollies of one name" with scenarios {
  with_study(triple_file().set_list("dollies", [long(), long()]), () => {
    expect run_command(each("compare study.json", quad_run))
      == refused("two dollies are named long")
  })
}

test "an order that leaves out dollies is answered just as the one in its first line"
    with scenarios {
  options = each("--speed 80", "--speed 80 --csv", "--speed 110 --move swerve")
  with_study(triple_file().set_list("dollies", [long(), tri()]), () => {
    expected = run_command("run study.json --order cattle,long+hay,tri+steel {options}")
    expect expected.exit_code == Int(options.contains("110"))
    expect expected.stdout.starts_with("cattle,long+hay,tri+steel: ") != options.contains("csv")
    for typed in ["cattle,hay,steel", "cattle,long+hay,steel", "cattle,hay,tri+steel"] {
      expect run_command("run study.json --order {typed} {options}") == expected
    }
  })
}

test "trailers that are given alone get the first dolly in the file" with scenarios {
  expected = """
    cattle,long+hay,long+steel: lane-change at 80 km/h

    Peaks          Sideways  Lean  Load transfer
    truck            0.12 g  1.1°            33%  |######              |
    cattle           0.15 g  1.1°            41%  |########            |
    hay's dolly      0.22 g  1.2°            50%  |#########           |
    hay              0.21 g  1.2°            53%  |##########          |
    steel's dolly    0.31 g  1.4°            44%  |########            |
    steel            0.28 g  1.4°            52%  |##########          |

    Passed. The last trailer feels 2.27 times the cab's swerve.
    Its tail swings 0.88 m from the cab's path, 0.38 m out of its lane.

    """
  source = triple_file().set_list("dollies", [long().set("count", 2), tri().set("count", 2)])
  with_study(source, () => {
    expect run_command("run study.json --order cattle,hay,steel --speed 80")
      == CommandResult { stdout: expected }
  })
}

test "the first dolly in the file is whichever is listed first" with scenarios {
  expected = """
    cattle,tri+hay,tri+steel: swerve at 75 km/h

    Peaks          Sideways  Lean  Load transfer
    truck            0.11 g  1.0°            29%  |#####               |
    cattle           0.13 g  1.0°            35%  |######              |
    hay's dolly      0.17 g  0.7°            44%  |########            |
    hay              0.16 g  0.7°            33%  |######              |
    steel's dolly    0.22 g  0.8°            37%  |#######             |
    steel            0.20 g  0.8°            30%  |#####               |

    Passed. The last trailer feels 1.80 times the cab's swerve.
    Its tail swings 0.58 m from the cab's path, 0.08 m out of its lane.

    """
  source = triple_file().set_list("dollies", [tri().set("count", 2), long().set("count", 2)])
  with_study(source, () => {
    expect run_command("run study.json --order cattle,hay,steel --speed 75 --move swerve")
      == CommandResult { stdout: expected }
  })
}

test "some dollies may be named and others left out" with scenarios {
  expected = """
    cattle,long+hay,tri+steel: lane-change at 80 km/h

    Peaks          Sideways  Lean  Load transfer
    truck            0.12 g  1.1°            33%  |######              |
    cattle           0.15 g  1.1°            41%  |########            |
    hay's dolly      0.22 g  1.2°            50%  |#########           |
    hay              0.20 g  1.2°            52%  |##########          |
    steel's dolly    0.31 g  1.1°            52%  |##########          |
    steel            0.28 g  1.1°            42%  |########            |

    Passed. The last trailer feels 2.22 times the cab's swerve.
    Its tail swings 0.87 m from the cab's path, 0.37 m out of its lane.

    """
  with_study(triple_file().set_list("dollies", [long().set("count", 2), tri()]), () => {
    expect run_command("run study.json --order cattle,hay,tri+steel --speed 80")
      == CommandResult { stdout: expected }
  })
}

test "a dolly that's put in fits the drawbar ahead and the kingpin" with scenarios {
  expected = """
    cattle,tri+steel,small+hay: lane-change at 70 km/h

    Peaks          Sideways  Lean  Load transfer
    truck            0.10 g  0.8°            24%  |####                |
    cattle           0.11 g  0.8°            30%  |#####               |
    steel's dolly    0.14 g  0.5°            23%  |####                |
    steel            0.12 g  0.5°            18%  |###                 |
    hay's dolly      0.17 g  0.9°            37%  |#######             |
    hay              0.15 g  0.9°            41%  |########            |

    Passed. The last trailer feels 1.62 times the cab's swerve.
    Its tail swings 0.38 m from the cab's path, within its lane.

    """
  big_eye = single().set("name", "big-eye").set("max_load_kg", 9000).set("eye", "76mm")
  small = long().set("name", "small").set("count", 1).set("hitch.size", "50mm")
  source =
    triple_file().set("trailers.hay.kingpin", "50mm").set_list("dollies", [big_eye, small, tri()])
  with_study(source, () => {
    expect run_command("run study.json --order cattle,steel,hay --speed 70")
      == CommandResult { stdout: expected }
  })
}

test "a trailer that couples directly gets no dolly" with scenarios {
  expected = """
    lead,cattle,long+hay: flick at 80 km/h

    Peaks        Sideways  Lean  Load transfer
    truck          0.15 g  0.5°            16%  |###                 |
    lead           0.08 g  0.5°            15%  |##                  |
    cattle         0.08 g  0.5°            18%  |###                 |
    hay's dolly    0.11 g  0.6°            26%  |#####               |
    hay            0.11 g  0.6°            28%  |#####               |

    Passed. The last trailer feels 0.44 times the cab's swerve.
    Its tail swings 0.30 m from the cab's path, within its lane.

    """
  lead = trailer("steel")
    .set("name", "lead")
    .set("tail_m", 11.0)
    .set("axles_m", [7.4, 8.7, 10.0])
    .set("tare", fleet.Weight { mass_kg: 6500.0, at_m: 6.0, height_m: 1.0 })
    .set("load", fleet.Weight { mass_kg: 16_000.0, at_m: 3.8, height_m: 1.8 })
    .set("hitch", fleet.Hitch { kind: :fifth_wheel, size: "90mm", at_m: 8.9 })
  source = triple_file()
    .set_list("dollies", [long().set("count", 2), tri()])
    .set_list("trailers", [lead, trailer("cattle"), trailer("hay")])
  with_study(source, () => {
    expect run_command("run study.json --order lead,cattle,hay --speed 80 --move flick")
      == CommandResult { stdout: expected }
  })
}

test "run refuses a trailer that no dolly fits" with scenarios {
  source = triple_file()
    .set("trailers.hay.kingpin", "50mm")
    .set_list("dollies", [long().set("count", 2), tri()])
  with_study(source, () => {
    expect run_command("run study.json --order cattle,steel,hay --speed 80")
      == refused("hay can't be coupled behind steel")
  })
}

test "run refuses a plus sign with no name before it" with scenarios {
  with_study(triple_file().set_list("dollies", [long().set("count", 2), tri()]), () => {
    expect run_command("run study.json --order cattle,+hay,tri+steel --speed 80")
      == refused(`there's no dolly named ""`)
  })
}

test "both commands refuse a load that's typed in tonnes" with scenarios {
  with_study(triple_file().set("trailers.cattle.load.mass_kg", 21), () => {
    expect run_command(
      each("compare study.json --move flick", "run study.json --order steel,hay,cattle --speed 85")
    )
      == refused(
        `"trailers[0].load": must weigh at least 100 kg. Loads are in kg, and an empty trailer's is 0`
      )
  })
}

test "a load of exactly 100 kg is driven, and so is an empty trailer" with scenarios {
  expected = """
    cattle,hay,steel: lane-change at 70 km/h

    Peaks          Sideways  Lean  Load transfer
    truck            0.10 g  0.8°            24%  |####                |
    cattle           0.11 g  0.8°            30%  |#####               |
    hay's dolly      0.14 g  0.1°            12%  |##                  |
    hay              0.12 g  0.1°            13%  |##                  |
    steel's dolly    0.17 g  0.1°            13%  |##                  |
    steel            0.14 g  0.1°            17%  |###                 |

    Passed. The last trailer feels 1.44 times the cab's swerve.
    Its tail swings 0.29 m from the cab's path, within its lane.

    """
  source = triple_file().set("trailers.steel.load.mass_kg", 100).set("trailers.hay.load.mass_kg", 0)
  with_study(source, () => {
    expect run_command("run study.json --order cattle,hay,steel --speed 70")
      == CommandResult { stdout: expected }
  })
}

test "run refuses a second move, which would hide the first one's failure" with scenarios {
  command = "run study.json --order cattle,hay,steel --speed 100 --move lane-change"
  with_study(triple_file(), () => {
    expect run_command(command).exit_code == 1
    expect run_command("{command} --move flick") == refused("--move was given twice (see --help)")
  })
}

test "an option that takes one value can't be repeated, even with the same one" with scenarios {
  run = "run study.json --order cattle,hay,steel --speed 80 --move flick"
  (command, option, same, other) = each(
    (run, "--order", "cattle,hay,steel", "hay,cattle,steel"),
    (run, "--speed", "80", "70"),
    (run, "--move", "flick", "swerve"),
    ("compare study.json --top 1", "--top", "1", "2"),
  )

  with_study(triple_file(), () => {
    for repeat in ["{option} {same}", "{option} {other}", "{option}={other}"] {
      expect run_command("{command} {repeat}") == refused("{option} was given twice (see --help)")
    }
  })
}

test "--csv may be repeated, since that drops nothing" with scenarios {
  command = "run study.json --order cattle,hay,steel --speed 80 --move flick --csv"
  with_study(triple_file(), () => {
    once = run_command(command)
    expect once.exit_code == 0 and run_command("{command} --csv") == once
  })
}

test "six alike dollies with their own names give no two orders that are equivalent"
    with scenarios {
  expected = """
    Suggested: cattle,d1+hay,d2+hay2,d3+steel at up to 75 km/h, with load transfer within 60% and grip used within 60%.
    At that speed its tail can swing 0.48 m out of its lane.

    Showing 4 of 24 orders, measured at 75 km/h.
    Each measure is the worst of: lane-change.

    Order                           Speed  Growth   Swing  Off lane  Last  Worst  Grip  First failure
    cattle,d1+hay,d2+hay2,d3+steel     75   2.64x  0.98 m    0.48 m   53%    57%   46%  none
    cattle,d1+hay2,d2+hay,d3+steel     75   2.64x  0.98 m    0.48 m   53%    57%   46%  none
    hay,d1+cattle,d2+hay2,d3+steel     75   2.65x  0.98 m    0.48 m   53%    57%   46%  none
    hay2,d1+cattle,d2+hay,d3+steel     75   2.65x  0.98 m    0.48 m   53%    57%   46%  none

    {footnote}
    """
  source = triple_file()
    .set("speeds_kmh", [70, 75, 80])
    .set_list("dollies", List.filled_by(6, at => long().set("name", "d{at + 1}")))
    .set_list("trailers", [
      trailer("cattle"),
      trailer("steel"),
      trailer("hay"),
      trailer("hay").set("name", "hay2"),
    ])
  with_study(source, () => {
    expect run_command("compare study.json --move lane-change --top 4")
      == CommandResult { stdout: expected }
  })
}

// The longs are alike, but for the one that's rated, and so are the singles.
fn mixed_yard() -> Source {
  weak = single().set("max_load_kg", 9000)
  triple_file().set("speeds_kmh", [75, 80]).set_list("dollies", [
    long().set("name", "away").set("count", 0),
    weak.set("name", "s1"),
    long().set("name", "d1"),
    long().set("name", "rated").set("max_load_kg", 16_000),
    long().set("name", "d2").set("count", 2).set("wheels", fleet.dual_wheels),
    weak.set("name", "s2"),
  ])
}

test "a limit makes a dolly different, and a count or a default that's written out doesn't"
    with scenarios {
  expected = """
    Suggested: cattle,d1+hay,rated+steel at up to 80 km/h, with load transfer within 60% and grip used within 60%.
    At that speed its tail can swing 0.38 m out of its lane.

    Showing 5 of 26 orders, measured at 80 km/h.
    Each measure is the worst of: lane-change.
    Left out 22 orders that overload a dolly.

    Order                      Speed  Growth   Swing  Off lane  Last  Worst  Grip  First failure
    cattle,d1+hay,rated+steel     80   2.27x  0.88 m    0.38 m   52%    53%   45%  none
    cattle,d1+hay,d2+steel        80   2.27x  0.88 m    0.38 m   52%    53%   45%  none
    cattle,rated+hay,d1+steel     80   2.27x  0.88 m    0.38 m   52%    53%   45%  none
    hay,d1+cattle,rated+steel     80   2.27x  0.89 m    0.39 m   52%    59%   45%  none
    hay,d1+cattle,d2+steel        80   2.27x  0.89 m    0.39 m   52%    59%   45%  none

    {footnote}
    """
  with_study(mixed_yard(), () => {
    expect run_command("compare study.json --move lane-change --top 5")
      == CommandResult { stdout: expected }
  })
}

test "run takes alike dollies in places where compare doesn't list them" with scenarios {
  expected = """
    cattle,d2+hay,d1+steel: lane-change at 80 km/h

    Peaks          Sideways  Lean  Load transfer
    truck            0.12 g  1.1°            33%  |######              |
    cattle           0.15 g  1.1°            41%  |########            |
    hay's dolly      0.22 g  1.2°            50%  |#########           |
    hay              0.21 g  1.2°            53%  |##########          |
    steel's dolly    0.31 g  1.4°            44%  |########            |
    steel            0.28 g  1.4°            52%  |##########          |

    Passed. The last trailer feels 2.27 times the cab's swerve.
    Its tail swings 0.88 m from the cab's path, 0.38 m out of its lane.

    """
  with_study(mixed_yard(), () => {
    expect run_command("run study.json --order cattle,d2+hay,d1+steel --speed 80")
      == CommandResult { stdout: expected }
  })
}

test "a tail that's out of its lane by 3 mm is shown as 0.01 m out" with scenarios {
  expected = """
    Suggested: cattle,hay,steel at up to 80 km/h, with load transfer within 60% and grip used within 60%.
    At that speed its tail can swing 0.01 m out of its lane.

    Showing 1 of 6 orders, measured at 80 km/h.
    Each measure is the worst of: lane-change.

    Order             Speed  Growth   Swing  Off lane  Last  Worst  Grip  First failure
    cattle,hay,steel     80   2.27x  0.88 m    0.01 m   52%    53%   45%  none

    {footnote}
    """
  with_study(triple_file().set("speeds_kmh", [80]).set("lane_width_m", 4.263), () => {
    expect run_command("compare study.json --move lane-change --top 1")
      == CommandResult { stdout: expected }

    run = run_command("run study.json --order cattle,hay,steel --speed 80")
    expect run.exit_code == 0
    expect run.stdout.ends_with("swings 0.88 m from the cab's path, 0.01 m out of its lane.\n")
  })
}

// Gives the steel alone a lane that its tail leaves by this much, or stays within if it's negative.
fn expect_off_lane_shown(out_m: F64, shown: Str) {
  train = samples.train_as_listed(samples.semi(samples.triple().trailers[samples.steel]))
  driven = runs.drive(train, 0.8, moves.lane_change, 80)
  lane_m = 2.5 + 2.0 * (measures.measure(driven, train, 0.8, 80, 3.5).swing_m - out_m)
  source = triple_file()
    .set("speeds_kmh", [80])
    .set("lane_width_m", lane_m)
    .set_list("trailers", [trailer("steel")])
  with_study(source, () => {
    is_out = out_m > 0.0
    table = run_command("compare study.json --move lane-change").stdout
    expect table.lines()[1]
      == if is_out {
        "At that speed its tail can swing {shown} m out of its lane."
      } else {
        ""
      }

    expect table.lines().first_where(line => line.starts_with("steel ")) is some(row)
      and row.words().get(5) == shown
    expect run_command("run study.json --order steel --speed 80").stdout
      .ends_with(if is_out { ", {shown} m out of its lane.\n" } else { ", within its lane.\n" })
  })
}

type Micrometers = Int where -10_000 <= it < 90_000

test "only a tail that's within its lane shows 0.00 m, and others show the nearest cm from 0.01" (
  out_um: Micrometers,
) with scenarios {
  cm = if out_um < 0 { 0 } else { max((out_um + 5000) / 10_000, 1) }
  expect_off_lane_shown((F64(out_um) + 0.5) / 1e6, "0.0{cm}")
}

test "the least distance out of the lane shows, and a larger one isn't rounded up" with scenarios {
  (out_m, shown) =
    each((-1e-12, "0.00"), (1e-12, "0.01"), (0.0049, "0.01"), (0.0149, "0.01"), (0.0151, "0.02"))
  expect_off_lane_shown(out_m, shown)
}
