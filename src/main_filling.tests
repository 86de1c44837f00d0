// `run` with an order that leaves dollies out.
import server/scenarios { CommandResult, run_command }
import ./fleet
import ./main { refused, with_study }
import ./study_files { long, single, trailer, tri, triple_file }

test "an order that leaves out dollies is answered just as the one in its first line"
    with scenarios {
  options = each("--speed 80", "--speed 80 --csv", "--speed 110 --move swerve")
  with_study(triple_file().set_list("dollies", [long(), tri()]), () => {
    expected = run_command("run study.json --order cattle,long+hay,tri+steel {options}")
    expect expected.exit_code == Int(options.contains("110"))
    expect expected.stdout.starts_with("cattle,long+hay,tri+steel: ") != options.contains("csv")
    for typed in ["cattle,hay,steel", "cattle,long+hay,steel", "cattle,hay,tri+steel"] {
      expect run_command("run study.json --order {typed} {options}") == expected
    }
  })
}

test "trailers that are given alone get the first dolly in the file" with scenarios {
  expected = """
    cattle,long+hay,long+steel: lane-change at 80 km/h

    Peaks          Sideways  Lean  Load transfer
    truck            0.12 g  1.1°            33%  |######              |
    cattle           0.15 g  1.1°            41%  |########            |
    hay's dolly      0.22 g  1.2°            50%  |#########           |
    hay              0.21 g  1.2°            53%  |##########          |
    steel's dolly    0.31 g  1.4°            44%  |########            |
    steel            0.28 g  1.4°            52%  |##########          |

    Passed. The last trailer feels 2.27 times the cab's swerve.
    Its tail swings 0.88 m from the cab's path, 0.38 m out of its lane.

    """
  source = triple_file().set_list("dollies", [long().set("count", 2), tri().set("count", 2)])
  with_study(source, () => {
    expect run_command("run study.json --order cattle,hay,steel --speed 80")
      == CommandResult { stdout: expected }
  })
}

test "the first dolly in the file is whichever is listed first" with scenarios {
  expected = """
    cattle,tri+hay,tri+steel: swerve at 75 km/h

    Peaks          Sideways  Lean  Load transfer
    truck            0.11 g  1.0°            29%  |#####               |
    cattle           0.13 g  1.0°            35%  |######              |
    hay's dolly      0.17 g  0.7°            44%  |########            |
    hay              0.16 g  0.7°            33%  |######              |
    steel's dolly    0.22 g  0.8°            37%  |#######             |
    steel            0.20 g  0.8°            30%  |#####               |

    Passed. The last trailer feels 1.80 times the cab's swerve.
    Its tail swings 0.58 m from the cab's path, 0.08 m out of its lane.

    """
  source = triple_file().set_list("dollies", [tri().set("count", 2), long().set("count", 2)])
  with_study(source, () => {
    expect run_command("run study.json --order cattle,hay,steel --speed 75 --move swerve")
      == CommandResult { stdout: expected }
  })
}

test "a trailer leaves the first dolly for one behind that needs it, unless it's named there"
    with scenarios {
  expected = """
    cattle,single+hay,long+steel: lane-change at 70 km/h

    Peaks          Sideways  Lean  Load transfer
    truck            0.10 g  0.8°            24%  |####                |
    cattle           0.11 g  0.8°            30%  |#####               |
    hay's dolly      0.15 g  1.0°            24%  |####                |
    hay              0.14 g  1.0°            45%  |########            |
    steel's dolly    0.19 g  0.8°            26%  |#####               |
    steel            0.16 g  0.8°            30%  |#####               |

    Passed. The last trailer feels 1.72 times the cab's swerve.
    Its tail swings 0.40 m from the cab's path, within its lane.

    """
  source =
    triple_file().set_list("dollies", [long().set("count", 1), single().set("max_load_kg", 9000)])
  with_study(source, () => {
    expect run_command("run study.json --order cattle,hay,steel --speed 70")
      == CommandResult { stdout: expected }
    expect run_command("run study.json --order cattle,long+hay,steel --speed 70") == refused(
      "dolly single carries 12779 kg under steel, which is over its limit of 9000 kg."
        + " That's in cattle,long+hay,single+steel,"
        + " and no other way to fill in the order avoids an overload"
    )
  })
}

test "some dollies may be named and others left out" with scenarios {
  expected = """
    cattle,long+hay,tri+steel: lane-change at 80 km/h

    Peaks          Sideways  Lean  Load transfer
    truck            0.12 g  1.1°            33%  |######              |
    cattle           0.15 g  1.1°            41%  |########            |
    hay's dolly      0.22 g  1.2°            50%  |#########           |
    hay              0.20 g  1.2°            52%  |##########          |
    steel's dolly    0.31 g  1.1°            52%  |##########          |
    steel            0.28 g  1.1°            42%  |########            |

    Passed. The last trailer feels 2.22 times the cab's swerve.
    Its tail swings 0.87 m from the cab's path, 0.37 m out of its lane.

    """
  with_study(triple_file().set_list("dollies", [long().set("count", 2), tri()]), () => {
    expect run_command("run study.json --order cattle,hay,tri+steel --speed 80")
      == CommandResult { stdout: expected }
  })
}

test "a dolly that's put in fits the drawbar ahead and the kingpin" with scenarios {
  expected = """
    cattle,tri+steel,small+hay: lane-change at 70 km/h

    Peaks          Sideways  Lean  Load transfer
    truck            0.10 g  0.8°            24%  |####                |
    cattle           0.11 g  0.8°            30%  |#####               |
    steel's dolly    0.14 g  0.5°            23%  |####                |
    steel            0.12 g  0.5°            18%  |###                 |
    hay's dolly      0.17 g  0.9°            37%  |#######             |
    hay              0.15 g  0.9°            41%  |########            |

    Passed. The last trailer feels 1.62 times the cab's swerve.
    Its tail swings 0.38 m from the cab's path, within its lane.

    """
  big_eye = single().set("name", "big-eye").set("max_load_kg", 9000).set("eye", "76mm")
  small = long().set("name", "small").set("count", 1).set("hitch.size", "50mm")
  source =
    triple_file().set("trailers.hay.kingpin", "50mm").set_list("dollies", [big_eye, small, tri()])
  with_study(source, () => {
    expect run_command("run study.json --order cattle,steel,hay --speed 70")
      == CommandResult { stdout: expected }
  })
}

test "a trailer that couples directly gets no dolly" with scenarios {
  expected = """
    lead,cattle,long+hay: flick at 80 km/h

    Peaks        Sideways  Lean  Load transfer
    truck          0.15 g  0.5°            16%  |###                 |
    lead           0.08 g  0.5°            15%  |##                  |
    cattle         0.08 g  0.5°            18%  |###                 |
    hay's dolly    0.11 g  0.6°            26%  |#####               |
    hay            0.11 g  0.6°            28%  |#####               |

    Passed. The last trailer feels 0.44 times the cab's swerve.
    Its tail swings 0.30 m from the cab's path, within its lane.

    """
  lead = trailer("steel")
    .set("name", "lead")
    .set("tail_m", 11.0)
    .set("axles_m", [7.4, 8.7, 10.0])
    .set("tare", fleet.Weight { mass_kg: 6500.0, at_m: 6.0, height_m: 1.0 })
    .set("load", fleet.Weight { mass_kg: 16_000.0, at_m: 3.8, height_m: 1.8 })
    .set("hitch", fleet.Hitch { kind: :fifth_wheel, size: "90mm", at_m: 8.9 })
  source = triple_file()
    .set_list("dollies", [long().set("count", 2), tri()])
    .set_list("trailers", [lead, trailer("cattle"), trailer("hay")])
  with_study(source, () => {
    expect run_command("run study.json --order lead,cattle,hay --speed 80 --move flick")
      == CommandResult { stdout: expected }
  })
}

test "run refuses a trailer that no dolly fits" with scenarios {
  source = triple_file()
    .set("trailers.hay.kingpin", "50mm")
    .set_list("dollies", [long().set("count", 2), tri()])
  with_study(source, () => {
    expect run_command("run study.json --order cattle,steel,hay --speed 80")
      == refused("hay can't be coupled behind steel")
  })
}
