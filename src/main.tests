// These tests run the real main on a simulated machine.
import server/scenarios { CommandResult, run_command }
import ./samples { triple_json }

fn with_study(source: Str, scene: fn()) {
  scenarios.run(main, autostart: false, files: [("study.json", source)], scene)
}

fn refused(message: Str) -> CommandResult {
  CommandResult { exit_code: 2, stderr: "tailswing: {message}\n" }
}

test "a file that's missing or wrong is refused" with scenarios {
  with_study(triple_json.replace(`"hay"`, `"steel"`), () => {
    expect run_command("study.json") == refused("two trailers are named steel")
    expect run_command("x") == refused(`"x": no such file or folder`)
  })
}
