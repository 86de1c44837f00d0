// Both commands with a yard of named dollies, which have counts and limits.
import server/scenarios { CommandResult, run_command }
import ./fleet
import ./main { footnote, refused, with_study }
import ./study_files { long, quad_file, single, trailer, tri, triple_file }

const quad_run = "run study.json --order steel,tri+lead,tanker,long+hay --speed 72"

test "with one tandem and one single, the best order is good for 75 km/h" with scenarios {
  expected = """
    Suggested: cattle,single+hay,long+steel at up to 75 km/h, with load transfer within 60% and grip used within 60%.
    At that speed its tail can swing 0.11 m out of its lane.

    Showing 4 of 12 orders, measured at 75 km/h.
    Each measure is the worst of: swerve.

    Order                         Speed  Growth   Swing  Off lane  Last  Worst  Grip  First failure
    cattle,single+hay,long+steel     75   1.99x  0.61 m    0.11 m   40%    57%   35%  none
    cattle,long+hay,single+steel     75   1.99x  0.61 m    0.11 m   51%    51%   35%  90 km/h, swerve: steel lifts a wheel
    hay,long+cattle,single+steel     75   2.00x  0.62 m    0.12 m   51%    51%   36%  90 km/h, swerve: steel lifts a wheel
    cattle,single+steel,long+hay     75   2.00x  0.61 m    0.11 m   58%    58%   36%  90 km/h, swerve: hay lifts a wheel

    {footnote}
    """
  source = triple_file().set("speeds_kmh", [70, 75, 80, 90]).set_list("dollies", [long(), single()])
  with_study(source, () => {
    expect run_command("compare study.json --move swerve --top 4")
      == CommandResult { stdout: expected }
  })
}

test "compare counts the orders that it left out for overloading a dolly" with scenarios {
  expected = """
    Suggested: cattle,long+hay,tri+steel at up to 80 km/h, with load transfer within 60% and grip used within 60%.
    At that speed its tail can swing 0.37 m out of its lane.

    Showing 3 of 26 orders, measured at 80 km/h.
    Each measure is the worst of: lane-change.
    Left out 16 orders that overload a dolly.

    Order                      Speed  Growth   Swing  Off lane  Last  Worst  Grip  First failure
    cattle,long+hay,tri+steel     80   2.22x  0.87 m    0.37 m   42%    52%   44%  none
    hay,long+cattle,tri+steel     80   2.23x  0.87 m    0.37 m   42%    59%   44%  none
    cattle,tri+hay,long+steel     80   2.22x  0.86 m    0.36 m   51%    56%   44%  none

    {footnote}
    """
  short = long()
    .set("name", "short")
    .set("count", 0)
    .set("axles_m", [2.2, 3.5])
    .set("tare", fleet.Weight { mass_kg: 2400.0, at_m: 2.6, height_m: 0.8 })
    .set("hitch.at_m", 2.8)
  dollies = [single().set("max_load_kg", 9000), long().set("count", 2), tri(), short]
  with_study(triple_file().set("speeds_kmh", [75, 80, 85]).set_list("dollies", dollies), () => {
    expect run_command("compare study.json --move lane-change --top 3")
      == CommandResult { stdout: expected }
  })
}

test "one order that's left out is counted even if there's no suggestion" with scenarios {
  source = triple_file()
    .set("speeds_kmh", [150])
    .set_list("dollies", [single().set("max_load_kg", 9000)])
    .set_list("trailers", [trailer("steel"), trailer("hay")])
  with_study(source, () => {
    result = run_command("compare study.json --move swerve")
    expect result.exit_code == 1 and result.stdout.starts_with("No suggestion: ")
    expect result.stdout.contains(
      "Showing 1 of 1 order, measured at 150 km/h.\nEach measure is the worst of: swerve.\n"
        + "Left out 1 order that overloads a dolly.\n\nOrder "
    )
  })
}

test "compare says why the yard has no order" with scenarios {
  uncoupled = "No order couples all of the trailers.\n"
  misfit = tri().set("count", 3).set("eye", "40mm")
  (first, second, expected) = each(
    (long(), misfit, uncoupled + "The yard is 1 dolly short.\n"),
    (
      long().set("count", 0).set("max_load_kg", 0),
      misfit,
      uncoupled + "The yard is 2 dollies short.\n",
    ),
    (long().set("hitch.size", "50mm"), misfit, uncoupled),
    (
      single().set("count", 2).set("max_load_kg", 9000),
      long().set("count", 0),
      "Every order overloads a dolly.\n",
    ),
  )

  with_study(triple_file().set_list("dollies", [first, second]), () => {
    expect run_command("compare study.json") == CommandResult { exit_code: 1, stdout: expected }
  })
}

test "run takes a dolly that's exactly at its limit, and names it after its trailer"
    with scenarios {
  expected = """
    steel,tri+lead,tanker,long+hay: lane-change at 72 km/h

    Peaks         Sideways  Lean  Load transfer
    truck           0.10 g  0.5°            15%  |##                  |
    steel           0.10 g  0.5°            19%  |###                 |
    lead's dolly    0.14 g  0.6°            31%  |######              |
    lead            0.12 g  0.6°            20%  |###                 |
    tanker          0.13 g  0.6°            24%  |####                |
    hay's dolly     0.17 g  0.9°            39%  |#######             |
    hay             0.16 g  0.9°            43%  |########            |

    Passed. The last trailer feels 1.62 times the cab's swerve.
    Its tail swings 0.46 m from the cab's path, within its lane.

    """
  with_study(quad_file().set_list("dollies", [long(), tri().set("max_load_kg", 11100)]), () => {
    expect run_command(quad_run) == CommandResult { stdout: expected }
    expect run_command("{quad_run} --csv").stdout.contains(",lead.dolly.heading_deg,")
  })
}

test "run refuses a dolly that's overloaded by what the vehicles behind pass forward"
    with scenarios {
  limit = each(11_050, 11_099)
  with_study(quad_file().set_list("dollies", [long(), tri().set("max_load_kg", limit)]), () => {
    expect run_command(each(quad_run, "{quad_run} --csv"))
      == refused("dolly tri carries 11100 kg under lead, which is over its limit of {limit} kg")
  })
}

test "run refuses more of a dolly than the yard has" with scenarios {
  with_study(triple_file().set_list("dollies", [long(), single()]), () => {
    expect run_command("run study.json --order cattle,long+hay,long+steel --speed 80")
      == refused("dolly long is used more often than its count of 1")
  })
}

test "run refuses a plus sign with no name before it" with scenarios {
  with_study(triple_file().set_list("dollies", [long().set("count", 2), tri()]), () => {
    expect run_command("run study.json --order cattle,+hay,tri+steel --speed 80")
      == refused(`there's no dolly named ""`)
  })
}

test "both commands refuse two dollies of one name" with scenarios {
  with_study(triple_file().set_list("dollies", [long(), long()]), () => {
    expect run_command(each("compare study.json", quad_run))
      == refused("two dollies are named long")
  })
}
