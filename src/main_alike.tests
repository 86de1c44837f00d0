// Both commands with dollies that differ only in their names and counts.
import server/scenarios { CommandResult, run_command, write_file }
import ./fleet
import ./main { footnote, with_study }
import ./study_files { Source, long, single, trailer, triple_file }

// The longs are alike, but for the one that's rated, and so are the singles.
fn mixed_yard() -> Source {
  weak = single().set("max_load_kg", 9000)
  triple_file().set("speeds_kmh", [75, 80]).set_list("dollies", [
    long().set("name", "away").set("count", 0),
    weak.set("name", "s1"),
    long().set("name", "d1"),
    long().set("name", "rated").set("max_load_kg", 16_000),
    long().set("name", "d2").set("count", 2).set("wheels", fleet.dual_wheels),
    weak.set("name", "s2"),
  ])
}

test "six alike dollies with their own names give no two orders that are equivalent"
    with scenarios {
  expected = """
    Suggested: cattle,d1+hay,d2+hay2,d3+steel at up to 75 km/h, with load transfer within 60% and grip used within 60%.
    At that speed its tail can swing 0.48 m out of its lane.

    Showing 4 of 24 orders, measured at 75 km/h.
    Each measure is the worst of: lane-change.

    Order                           Speed  Growth   Swing  Off lane  Last  Worst  Grip  First failure
    cattle,d1+hay,d2+hay2,d3+steel     75   2.64x  0.98 m    0.48 m   53%    57%   46%  none
    cattle,d1+hay2,d2+hay,d3+steel     75   2.64x  0.98 m    0.48 m   53%    57%   46%  none
    hay,d1+cattle,d2+hay2,d3+steel     75   2.65x  0.98 m    0.48 m   53%    57%   46%  none
    hay2,d1+cattle,d2+hay,d3+steel     75   2.65x  0.98 m    0.48 m   53%    57%   46%  none

    {footnote}
    """
  source = triple_file()
    .set("speeds_kmh", [70, 75, 80])
    .set_list("dollies", List.filled_by(6, at => long().set("name", "d{at + 1}")))
    .set_list("trailers", [
      trailer("cattle"),
      trailer("steel"),
      trailer("hay"),
      trailer("hay").set("name", "hay2"),
    ])
  with_study(source, () => {
    expect run_command("compare study.json --move lane-change --top 4")
      == CommandResult { stdout: expected }
  })
}

test "a limit makes a dolly different, and a count or a default that's written out doesn't"
    with scenarios {
  expected = """
    Suggested: cattle,d1+hay,rated+steel at up to 80 km/h, with load transfer within 60% and grip used within 60%.
    At that speed its tail can swing 0.38 m out of its lane.

    Showing 5 of 26 orders, measured at 80 km/h.
    Each measure is the worst of: lane-change.
    Left out 22 orders that overload a dolly.

    Order                      Speed  Growth   Swing  Off lane  Last  Worst  Grip  First failure
    cattle,d1+hay,rated+steel     80   2.27x  0.88 m    0.38 m   52%    53%   45%  none
    cattle,d1+hay,d2+steel        80   2.27x  0.88 m    0.38 m   52%    53%   45%  none
    cattle,rated+hay,d1+steel     80   2.27x  0.88 m    0.38 m   52%    53%   45%  none
    hay,d1+cattle,rated+steel     80   2.27x  0.89 m    0.39 m   52%    59%   45%  none
    hay,d1+cattle,d2+steel        80   2.27x  0.89 m    0.39 m   52%    59%   45%  none

    {footnote}
    """
  with_study(mixed_yard(), () => {
    expect run_command("compare study.json --move lane-change --top 5")
      == CommandResult { stdout: expected }
  })
}

test "dollies whose axles are listed in a different order aren't alike" with scenarios {
  expected = """
    Suggested: hay,a+steel at up to 80 km/h, with load transfer within 60% and grip used within 60%.

    Showing 4 of 4 orders, measured at 80 km/h.
    Each measure is the worst of: lane-change.

    Order        Speed  Growth   Swing  Off lane  Last  Worst  Grip  First failure
    hay,a+steel     80   1.51x  0.43 m    0.00 m   35%    36%   31%  none
    hay,b+steel     80   1.51x  0.43 m    0.00 m   35%    36%   31%  none
    steel,a+hay     80   1.53x  0.43 m    0.00 m   50%    50%   31%  none
    steel,b+hay     80   1.53x  0.43 m    0.00 m   50%    50%   31%  none

    {footnote}
    """
  source = triple_file()
    .set("speeds_kmh", [70, 80])
    .set_list("dollies", [
      long().set("name", "a").set("count", 1),
      long().set("name", "b").set("count", 1).set("axles_m", [5.2, 3.9]),
      long().set("name", "c").set("count", 1),
    ])
    .set_list("trailers", [trailer("steel"), trailer("hay")])
  with_study(source, () => {
    expect run_command("compare study.json --move lane-change")
      == CommandResult { stdout: expected }
  })
}

test "orders that tie go by their trailers, and then by their dollies from the front"
    with scenarios {
  expected = """
    Suggested: y+b,x+a at up to 80 km/h, with load transfer within 60% and grip used within 60%.
    At that speed its tail can swing 0.22 m out of its lane.

    Showing 2 of 2 orders, measured at 80 km/h.
    Each measure is the worst of: lane-change.

    Order    Speed  Growth   Swing  Off lane  Last  Worst  Grip  First failure
    y+b,x+a     80   2.11x  0.72 m    0.22 m   49%    49%   42%  none
    y+a,x+b     80   2.11x  0.72 m    0.22 m   49%    49%   42%  none

    {footnote}
    """
  source = triple_file()
    .set("speeds_kmh", [70, 80])
    .set("truck.tare", fleet.Weight { mass_kg: 22_000.0, at_m: 3.8, height_m: 1.5 })
    .set("truck.hitch", fleet.Hitch { kind: :drawbar, size: "50mm", at_m: 7.2 })
    .set_list("dollies", [long().set("name", "y"), long().set("name", "x")])
    .set_list("trailers", [trailer("steel").set("name", "b"), trailer("steel").set("name", "a")])
  with_study(source, () => {
    command = "compare study.json --move lane-change"
    expect run_command(command) == CommandResult { stdout: expected }

    // With a limit, x is no longer like y, but drives the same.
    write_file("study.json", source.set("dollies.x.max_load_kg", 20_000).tree.json())
    expect run_command(command).stdout.lines()[7..12].map(line => "{line.cut(' ').0}")
      == ["y+b,x+a", "x+b,y+a", "y+a,x+b", "x+a,y+b", ""]
  })
}

test "run takes alike dollies in places where compare doesn't list them" with scenarios {
  expected = """
    cattle,d2+hay,d1+steel: lane-change at 80 km/h

    Peaks          Sideways  Lean  Load transfer
    truck            0.12 g  1.1°            33%  |######              |
    cattle           0.15 g  1.1°            41%  |########            |
    hay's dolly      0.22 g  1.2°            50%  |#########           |
    hay              0.21 g  1.2°            53%  |##########          |
    steel's dolly    0.31 g  1.4°            44%  |########            |
    steel            0.28 g  1.4°            52%  |##########          |

    Passed. The last trailer feels 2.27 times the cab's swerve.
    Its tail swings 0.88 m from the cab's path, 0.38 m out of its lane.

    """
  with_study(mixed_yard(), () => {
    expect run_command("run study.json --order cattle,d2+hay,d1+steel --speed 80")
      == CommandResult { stdout: expected }
  })
}
