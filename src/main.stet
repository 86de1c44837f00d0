// The command line. Only this module reads files and prints.
import cli
import io
import system
import ./filling
import ./orders
import ./overloads
import ./ranking
import ./ranking_report
import ./rig
import ./run_report
import ./runs { Speed }
import ./spelling
import ./study { Study }

// Simulates a swerve rippling back through a road train.
type Command =
  | compare(file: cli.File, CompareOptions)  // find the best order and speed
  | run(file: cli.File, RunOptions)          // drive one order through one move

data CompareOptions {
  moves: List<Text>,  // try only this move, which may be repeated
  top: Rows = 10,     // how many orders to list
}

type Rows = Int where it >= 1

data RunOptions {
  order: Text,                 // the trailers from the front: a,dolly+b, or a,b to be given a dolly
  speed: Speed,                // in km/h
  move: Text = "lane-change",  // a standard move, or one from the file
  csv: Bool,                   // print every instant, in place of the summary
}

Command is cli.Cli

CompareOptions is cli.Cli { moves as "--move NAME" }

RunOptions is cli.Cli {
  order as "--order NAMES", speed as "--speed KMH", move as "--move NAME"
}

// What to print, and whether the train came through.
data Answer { output: Text, is_good: Bool }

fn compare_all(given: Study, options: CompareOptions) -> Answer {
  claim before ranking.compare(compared, tried) {
    given.has_fleet(compared) and given.has_plan(tried, options.moves)
  }

  fleet = given.fleet()
  plan = given.plan(options.moves)
  ranked = ranking.compare(fleet, plan)
  Answer {
    output: ranking_report.report(ranked, fleet, plan, options.top),
    is_good: ranked.assessments.first() is some(best) and best.suggested_kmh is not none,
  }
}

fn run_one(given: Study, options: RunOptions) -> Answer {
  // What's driven is the order that was checked, on the file's road, as the options say.
  claim before runs.drive(driven, grip, move, speed_kmh) {
    grip == given.grip
      and speed_kmh == options.speed
      and given.has_move(move, options.move)
      and any spelling.parse(vehicles, words) returned typed {
        given.has_fleet(vehicles)
          and words == options.order.parts(',')
          and spelling.has_names(vehicles, typed, words)
          and any filling.fill(_, _) returned checked {
            filling.keeps(checked, typed)
              and orders.is_permitted(vehicles, checked)
              and rig.is_train_of(driven, vehicles, checked)
              and overloads.is_within_limits(driven, vehicles, checked)
          }
      }
  }

  claim if succeeds {
    any runs.drive(_, _, _, _) returned ended { result.is_good == (ended.failure is none) }
  }

  fleet = given.fleet()
  order = filling.fill(fleet, spelling.parse(fleet, options.order.split(',').list()))
  train = rig.assemble(fleet, order)
  run = runs.drive(train, given.grip, given.move_named(options.move), options.speed)
  output = if options.csv {
    run_report.csv(run, train, options.speed)
  } else {
    "{spelling.spell(fleet, order)}: {options.move} at {options.speed} km/h\n\n"
      + run_report.summary(run, train, given.grip, options.speed, given.lane_width_m)
  }

  Answer { output, is_good: run.failure is none }
}

fn answer(command: Command) -> Answer {
  match command {
    :compare(file, options) => compare_all(study.parse(io.read(file.path())), options)
    :run(file, options) => run_one(study.parse(io.read(file.path())), options)
  }
}

fn report_error(exit_code: u8, message: Str) -> u8 {
  io.report(exit_code, "tailswing: {system.unquoted_line(message)}")
}

fn main() -> u8 {
  command = cli.read<Command>("tailswing", reject_repeats: true) catch e { return cli.report(e) }
  found = answer(command) catch e {
    return match e {
      io.Error(error) => report_error(2, "{error}")
      study.Invalid(invalid) => report_error(2, invalid.message)
      orders.Refusal(refusal) => report_error(2, refusal.message)
    }
  }

  io.with_stdout(print => print(found.output)) catch e {
    return report_error(3, "the output is incomplete: {e}")
  }

  if found.is_good { 0 } else { 1 }
}
