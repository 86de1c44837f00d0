import ./couplings
import ./samples { cattle, hay, steel }

fn passed(speed_kmh: Speed, transfer: F64, growth: F64 = 1.0, grip_used: F64 = 0.0) -> Trial {
  measured = Measures {
    growth,
    swing_m: growth / 2.0,
    out_of_lane_m: growth / 4.0,
    last_transfer: transfer / 2.0,
    worst_transfer: transfer,
    grip_used,
  }

  Trial { speed_kmh, move: "swerve", outcome: :passed(measured) }
}

fn failed(speed_kmh: Speed) -> Trial {
  Trial {
    speed_kmh,
    move: "swerve",
    outcome: :failed(Failure { cause: :lift, body: 1, time_s: 1.0 }),
  }
}

fn margins(transfer_percent: Percent, grip_percent: GripPercent = 90) -> Margins {
  Margins { transfer_percent, grip_percent }
}

test "a pass above a failure isn't suggested, whatever order they were tried in" {
  expect suggest_speed([passed(90, 0.1), failed(70), passed(50, 0.1), passed(60, 0.1)], margins(60))
    == 60
}

test "one failed move rules out its speed" {
  expect suggest_speed([passed(50, 0.1), passed(60, 0.1), failed(60)], margins(60)) == 50
  expect suggest_speed([passed(60, 0.1), failed(60)], margins(60)) == none
  expect suggest_speed([], margins(60)) == none
}

test "the margin may be reached, but not passed" {
  trials = [passed(50, 0.5), passed(60, 0.501), passed(70, 0.2)]
  expect suggest_speed(trials, margins(50)) == 50
  expect suggest_speed(trials, margins(49)) == none
  expect suggest_speed(trials, margins(100)) == 70
}

test "exactly at any margin is within it, and the next number up isn't" {
  margin = each(1..=100)
  share = F64(margin) / 100.0
  expect suggest_speed([passed(50, share), passed(60, share.nextafter(2.0))], margins(margin)) == 50
}

test "grip used may reach its margin too, and a speed above one that breaks it isn't suggested" {
  margin = each(1..=90)
  share = F64(margin) / 100.0
  trials = [
    passed(70, 0.1),
    passed(60, 0.1),
    passed(60, 0.1, grip_used: share.nextafter(1.0)),
    passed(50, 0.1, grip_used: share),
  ]
  expect suggest_speed(trials, margins(100, margin)) == 50
}

test "each measure at a speed comes from its own worst move" {
  trials: List<Trial> = [
    failed(90),
    passed(50, 0.5, 1.0, 0.25),
    passed(50, 0.25, 2.0, 0.125),
    passed(70, 0.9),
    failed(70),
  ]
  assessment = Assessment {
    order: [couplings.Link { trailer: 0, dolly: none }],
    trials,
    suggested_kmh: 50,
  }

  expect assessment.worst_at(50) == Measures {
    growth: 2.0,
    swing_m: 1.0,
    out_of_lane_m: 0.5,
    last_transfer: 0.25,
    worst_transfer: 0.5,
    grip_used: 0.25,
  }

  expect assessment.worst_at(70) == none
  expect assessment.first_failure() is some((trial, _)) and trial.speed_kmh == 70
}

test "an order is tried at every speed with every move, and fails where its runs do" {
  given = samples.triple()
  plan = Plan {
    grip: 0.8,
    lane_width_m: 3.5,
    speeds_kmh: [100, 60, 80],
    moves: moves.standard,
    margins: margins(60),
  }

  assessment = assess(given, samples.order(given, [steel, hay, cattle]), plan)
  expect assessment.trials.size == 9 and assessment.suggested_kmh == 60
  for speed_kmh in plan.speeds_kmh {
    for move in plan.moves {
      run = runs.drive(samples.train(given, [steel, hay, cattle]), 0.8, move, speed_kmh)
      expect assessment.trials.any(
        trial => trial.speed_kmh == speed_kmh
          and trial.move == move.name
          and (trial.outcome is :passed(_)) == (run.failure is none)
      )
    }
  }
}

test "the plan's own grip and lane are the ones that are tried" {
  given = samples.triple()
  plan = Plan {
    grip: 0.2,
    lane_width_m: 2.6,
    speeds_kmh: [100, 60],
    moves: [moves.lane_change],
    margins: margins(100),
  }

  assessment = assess(given, samples.order(given, [steel, hay, cattle]), plan)
  expect assessment.first_failure() is some((trial, failure))
    and trial.speed_kmh == 100
    and failure.cause == :slide
  expect assessment.worst_at(60) is some(worst)
    and worst.out_of_lane_m.is_near(worst.swing_m - 0.05, 1e-9)
}
