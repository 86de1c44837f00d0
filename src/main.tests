// These tests run the real main on a simulated machine. This file has the mistakes in a file or a
// command, and the helpers for the main_*.tests files, which each take one subject.
import server/scenarios { CommandResult, run_command }
import ./study_files { Source, triple_file }

// Runs the scene on a machine that has this file as study.json.
pub fn with_study(source: Source, scene: fn()) {
  scenarios.run(main, autostart: false, files: [("study.json", source.tree.json())], scene)
}

pub fn refused(message: Str) -> CommandResult {
  CommandResult { exit_code: 2, stderr: "tailswing: {message}\n" }
}

// The lines under `compare`'s table.
pub const footnote = """
  Speed is the order's own suggested km/h. Last and Worst are the load transfer of the last
  trailer and of any axle. At 100% a wheel lifts.
  Grip is the most of its grip that any axle uses. At 90% it slides.

  """

test "a file that's missing or wrong is refused" with scenarios {
  with_study(triple_file().set("trailers.hay.name", "steel"), () => {
    expect run_command("run study.json --order hay --speed 80")
      == refused("two trailers are named steel")
    expect run_command("run x --order hay --speed 80") == refused(`"x": no such file or folder`)
  })
}

test "both commands refuse a hitch that's far behind its tail, or a drawbar ahead of the axles"
    with scenarios {
  (name, hitch_m, message) = each(
    ("cattle", 25.0, `"trailers[0]": its hitch can't be more than 1 m behind its tail`),
    ("hay", 1.22, `"trailers[2]": its drawbar hitch can't be ahead of its foremost axle`),
  )

  with_study(triple_file().set("trailers.{name}.hitch.at_m", hitch_m), () => {
    expect run_command("run study.json --order cattle,steel,hay --speed 80") == refused(message)
    expect run_command("compare study.json") == refused(message)
  })
}

test "both commands refuse a load that's typed in tonnes" with scenarios {
  with_study(triple_file().set("trailers.cattle.load.mass_kg", 21), () => {
    expect run_command(
      each("compare study.json --move flick", "run study.json --order steel,hay,cattle --speed 85")
    )
      == refused(
        `"trailers[0].load": must weigh at least 100 kg. Loads are in kg, and an empty trailer's is 0`
      )
  })
}

test "both commands refuse a margin for grip that's over 90" with scenarios {
  with_study(triple_file().set("max_grip_percent", 91), () => {
    expect run_command(
      each("compare study.json", "run study.json --order hay,cattle,steel --speed 80")
    ) == refused(`"max_grip_percent": must be 1 to 90`)
  })
}

test "compare refuses an empty list of speeds" with scenarios {
  with_study(triple_file().set("speeds_kmh", List<Int>()), () => {
    expect run_command("compare study.json") == refused(`"speeds_kmh": must have a speed`)
  })
}

test "run refuses a wrong order, move or speed" with scenarios {
  with_study(triple_file(), () => {
    expect run_command("run study.json --order hay,hay,steel --speed 80")
      == refused("hay is in the order twice")
    expect run_command("run study.json --order hay,cattle,steel --speed 80 --move x")
      == refused(`there's no move named "x". There are: lane-change, swerve, flick, kangaroo, doze`)
    expect run_command("run study.json --order hay,cattle,steel --speed 0")
      == refused("--speed: must be 10 to 200 km/h (see --help)")
  })
}

test "run refuses a second move, which would hide the first one's failure" with scenarios {
  command = "run study.json --order cattle,hay,steel --speed 100 --move lane-change"
  with_study(triple_file(), () => {
    expect run_command(command).exit_code == 1
    expect run_command("{command} --move flick") == refused("--move was given twice (see --help)")
  })
}

test "an option that takes one value can't be repeated, even with the same one" with scenarios {
  run = "run study.json --order cattle,hay,steel --speed 80 --move flick"
  (command, option, same, other) = each(
    (run, "--order", "cattle,hay,steel", "hay,cattle,steel"),
    (run, "--speed", "80", "70"),
    (run, "--move", "flick", "swerve"),
    ("compare study.json --top 1", "--top", "1", "2"),
  )

  with_study(triple_file(), () => {
    for repeat in ["{option} {same}", "{option} {other}", "{option}={other}"] {
      expect run_command("{command} {repeat}") == refused("{option} was given twice (see --help)")
    }
  })
}

test "--csv may be repeated, since that drops nothing" with scenarios {
  command = "run study.json --order cattle,hay,steel --speed 80 --move flick --csv"
  with_study(triple_file(), () => {
    once = run_command(command)
    expect once.exit_code == 0 and run_command("{command} --csv") == once
  })
}
