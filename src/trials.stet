// One order's runs at every speed and move, and the speed that they support.
import ./fleet { Fleet }
import ./measures { Measures }
import ./moves { Move }
import ./orders { Order }
import ./rig { Rig }
import ./runs { Failure, Speed }

pub type Percent = Int where 1 <= it <= 100
pub type GripPercent = Int where 1 <= it <= 90

// The most load transfer and grip used that any axle may have, up to a suggested speed.
pub data Margins { transfer_percent: Percent, grip_percent: GripPercent }

// What every order is put through.
pub data Plan {
  grip: F64,
  lane_width_m: F64,
  speeds_kmh: List<Speed>,
  moves: List<Move>,
  margins: Margins,
}

pub type Outcome = passed(Measures) | failed(Failure)

pub data Trial { speed_kmh: Speed, move: Text, outcome: Outcome }

fn try_move(rig: Rig, plan: Plan, move: Move, speed_kmh: Speed) -> Trial {
  claim result.speed_kmh == speed_kmh and result.move == move.name
  claim if runs.drive(rig, plan.grip, move, speed_kmh) returns run {
    if keeps_margins(result, plan.margins) { is_safe(run, plan) }
  }

  claim if runs.drive(rig, plan.grip, move, speed_kmh) returns run {
    match result.outcome {
      :failed(failure) => identical(run.failure, some(failure))
      :passed(measured) => run.failure is none
        and identical(measured, measures.measure(run, rig, plan.grip, speed_kmh, plan.lane_width_m))
    }
  }

  run = runs.drive(rig, plan.grip, move, speed_kmh)
  outcome: Outcome = if run.failure is some(failure) {
    :failed(failure)
  } else {
    :passed(measures.measure(run, rig, plan.grip, speed_kmh, plan.lane_width_m))
  }

  Trial { speed_kmh, move: move.name, outcome }
}

fn keeps_margins(trial: Trial, margins: Margins) -> Bool {
  trial.outcome is :passed(measured)
    and measures.is_within(measured.worst_transfer, margins.transfer_percent)
    and measures.is_within(measured.grip_used, margins.grip_percent)
}

spec fn is_good_up_to(trials: [Trial], speed_kmh: Int, margins: Margins) -> Bool {
  every trial in trials {
    if trial.speed_kmh <= speed_kmh {
      trial.outcome is :passed(measured)
        and measured.worst_transfer <= F64(margins.transfer_percent) / 100.0
        and measured.grip_used <= F64(margins.grip_percent) / 100.0
    }
  }
}

// Returns the fastest tested speed up to which every run keeps both margins. A speed that passes
// above one that didn't is no good, since the train has to go through the slower one to reach it.
fn suggest_speed(trials: [Trial], margins: Margins) -> Speed? {
  claim if result is some(speed) {
    is_good_up_to(trials, speed, margins) and trials.any(trial => trial.speed_kmh == speed)
  }

  claim every trial in trials {
    if is_good_up_to(trials, trial.speed_kmh, margins) {
      result is some(speed) and speed >= trial.speed_kmh
    }
  }

  slowest_bad =
    trials.filter(trial => not keeps_margins(trial, margins)).min_by(trial => trial.speed_kmh)
  fastest_good = try trials
    .filter(trial => if slowest_bad is some(bad) { trial.speed_kmh < bad.speed_kmh } else { true })
    .max_by(trial => trial.speed_kmh)
  fastest_good.speed_kmh
}

pub type Assessment {
  pub readonly order: Order,
  pub readonly trials: List<Trial>,
  pub readonly suggested_kmh: Speed?,
}
  // The suggested speed lies below every tested speed that failed.
  claim if @suggested_kmh is some(speed) {
    every trial in @trials {
      if trial.outcome is :failed(_) { speed < trial.speed_kmh }
    }
  }

pub spec fn Assessment.is_good_for(self, speed_kmh: Int) -> Bool {
  @suggested_kmh is some(suggested_kmh) and speed_kmh <= suggested_kmh
}

pub spec fn is_safe(run: runs.Run, plan: Plan) -> Bool {
  run.failure is none and every frame in run.frames {
    every contact in frame.contacts {
      measures.load_transfer(contact) <= F64(plan.margins.transfer_percent) / 100.0
        and contact.side_force_n.abs() / (plan.grip * (contact.left_n + contact.right_n))
          <= F64(plan.margins.grip_percent) / 100.0
    }
  }
}

pub fn assess(fleet: Fleet, order: Order, plan: Plan) -> Assessment {
  proved require orders.is_permitted(fleet, order)
  claim result.order == order
  claim result.suggested_kmh == suggest_speed(result.trials, plan.margins)

  // Every speed and move of the plan is on record, and nothing else is.
  claim every speed_kmh in plan.speeds_kmh {
    every move in plan.moves {
      any trial in result.trials {
        identical(trial, try_move(rig.assemble(fleet, order), plan, move, speed_kmh))
      }
    }
  }

  claim every trial in result.trials {
    plan.speeds_kmh.has(trial.speed_kmh) and any move in plan.moves {
      identical(trial, try_move(rig.assemble(fleet, order), plan, move, trial.speed_kmh))
    }
  }

  // So up to the suggested speed, no run of the plan fails, and no axle ever goes over a margin.
  claim every speed_kmh in plan.speeds_kmh {
    every move in plan.moves {
      if result.is_good_for(speed_kmh)
          and runs.drive(rig.assemble(fleet, order), plan.grip, move, speed_kmh) returns run {
        is_safe(run, plan)
      }
    }
  }

  train = rig.assemble(fleet, order)
  var trials = List<Trial>()
  for row, speed_kmh in plan.speeds_kmh {
    // A run might panic, so the last claim needs to know that each one so far has returned.
    invariant every done_kmh in plan.speeds_kmh[..row] {
      every move in plan.moves { try_move(train, plan, move, done_kmh) returns _ }
    }

    for move in plan.moves { trials.push(try_move(train, plan, move, speed_kmh)) }
  }

  Assessment { order, suggested_kmh: suggest_speed(trials, plan.margins), trials }
}

// The failed run with the lowest speed.
pub fn Assessment.first_failure(self) -> (Trial, Failure)? {
  @trials
    .filter_map(trial => if trial.outcome is :failed(failure) { (trial, failure) } else { none })
    .min_by(((trial, _)) => trial.speed_kmh)
}

pub data OffLane { speed_kmh: Speed, distance_m: F64 }

// Returns the farthest that the tail leaves its lane, and at what speed, for someone who keeps to
// the suggested speed or below. It's none if the tail stays in its lane.
pub fn Assessment.off_lane(self) -> OffLane? {
  claim every trial in @trials {
    if @is_good_for(trial.speed_kmh) and trial.outcome is :passed(measured) {
      measured.out_of_lane_m <= (result?.distance_m else 0.0)
    }
  }

  claim if result is some(off) {
    off.distance_m > 0.0 and @is_good_for(off.speed_kmh) and any trial in @trials {
      trial.speed_kmh == off.speed_kmh
        and trial.outcome is :passed(measured)
        and measured.out_of_lane_m == off.distance_m
    }
  }

  suggested_kmh = try @suggested_kmh
  var farthest: OffLane? = none
  for trial in @trials {
    if trial.speed_kmh <= suggested_kmh
        and trial.outcome is :passed(measured)
        and measured.out_of_lane_m > (farthest?.distance_m else 0.0) {
      farthest = OffLane { speed_kmh: trial.speed_kmh, distance_m: measured.out_of_lane_m }
    }
  }

  farthest
}

// Whether the value is the largest that a measure has in the runs that passed at this speed.
spec fn is_largest(
  value: F64,
  trials: [Trial],
  speed_kmh: Int,
  measure: fn(Measures) -> F64,
) -> Bool {
  (every trial in trials {
    if trial.speed_kmh == speed_kmh and trial.outcome is :passed(measured) {
      measure(measured) <= value
    }
  })
    and (value == 0.0 or any trial in trials {
      trial.speed_kmh == speed_kmh
        and trial.outcome is :passed(measured)
        and measure(measured) == value
    })
}

// Returns the worst of each measure over all the moves at a tested speed, or none if one failed.
pub fn Assessment.worst_at(self, speed_kmh: Speed) -> Measures? {
  claim (result is none)
    == @trials.any(trial => trial.speed_kmh == speed_kmh and trial.outcome is :failed(_))
  claim if result is some(worst) {
    is_largest(worst.last_transfer, @trials, speed_kmh, measured => measured.last_transfer)
      and is_largest(worst.worst_transfer, @trials, speed_kmh, measured => measured.worst_transfer)
      and is_largest(worst.grip_used, @trials, speed_kmh, measured => measured.grip_used)
      and is_largest(worst.swing_m, @trials, speed_kmh, measured => measured.swing_m)
      and is_largest(worst.out_of_lane_m, @trials, speed_kmh, measured => measured.out_of_lane_m)
      and is_largest(worst.growth, @trials, speed_kmh, measured => measured.growth)
  }

  var worst = Measures {
    growth: 0.0,
    swing_m: 0.0,
    out_of_lane_m: 0.0,
    last_transfer: 0.0,
    worst_transfer: 0.0,
    grip_used: 0.0,
  }

  for trial in @trials {
    if trial.speed_kmh != speed_kmh { continue }
    :passed(measured) = trial.outcome else return none
    worst = Measures {
      growth: max(worst.growth, measured.growth),
      swing_m: max(worst.swing_m, measured.swing_m),
      out_of_lane_m: max(worst.out_of_lane_m, measured.out_of_lane_m),
      last_transfer: max(worst.last_transfer, measured.last_transfer),
      worst_transfer: max(worst.worst_transfer, measured.worst_transfer),
      grip_used: max(worst.grip_used, measured.grip_used),
    }
  }

  worst
}
