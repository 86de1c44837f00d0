import ./moves
import ./samples { cattle, hay, steel }
import ./spelling

fn plan(
  speeds_kmh: List<Speed>,
  max_transfer_percent: trials.Percent = 60,
  grip: F64 = 0.8,
  max_grip_percent: trials.GripPercent = 60,
) -> Plan {
  Plan {
    grip,
    lane_width_m: 3.5,
    speeds_kmh,
    moves: [moves.lane_change, moves.swerve],
    margins: trials.Margins {
      transfer_percent: max_transfer_percent,
      grip_percent: max_grip_percent,
    },
  }
}

test "the low load goes last" {
  given = samples.triple()
  ranking = compare(given, plan([60, 70, 75, 80, 90]))
  expect ranking.assessments.size == 6
  expect given.trailers[ranking.assessments[0].order[2].trailer].name == "steel"
  expect ranking.assessments[0].suggested_kmh == ranking.at_kmh
}

test "with no good speed, the orders are measured at the slowest" {
  ranking = compare(samples.triple(), plan([120, 85]))
  expect ranking.at_kmh == 85
  expect ranking.assessments.all(assessment => assessment.suggested_kmh is none)
  expect ranking.assessments[0].worst_at(85) is not none
    and ranking.assessments[5].worst_at(85) is none
}

// At 40 km/h a swerve dies away down the train, so the tall load would be safest at the back.
test "the last trailer decides, even if the other order is easier on its worst axle" {
  var given = samples.triple()
  given.trailers.truncate(2)
  ranked = compare(given, plan([40])).assessments
  expect ranked.map(assessment => spelling.spell(given, assessment.order))
    == ["cattle,steel", "steel,cattle"]
  expect ranked[0].worst_at(40) is some(best)
    and ranked[1].worst_at(40) is some(other)
    and best.last_transfer < other.last_transfer
    and best.worst_transfer > other.worst_transfer
}

// At 95 km/h the flick's swaying is soon over, but it leaves the truck in a bend that slowly
// tightens by itself, until the trailer tips 40 s later.
test "a speed at which the train slowly veers off and tips isn't suggested" {
  tried = Plan { ..plan([85, 95]), moves: moves.standard }
  given = samples.semi(samples.loaded(steel, 26_000.0), drive_cornering: 3.9)
  best = compare(given, tried).assessments[0]
  expect best.suggested_kmh == 85
  expect best.first_failure() is some((trial, failure))
    and trial.move == "flick"
    and failure.cause == :lift
    and failure.time_s.is_near(40.15, 0.01)
}

fn measured(last_transfer: F64, swing_m: F64, growth: F64, others: F64) -> Measures {
  Measures {
    last_transfer,
    swing_m,
    growth,
    out_of_lane_m: others,
    worst_transfer: others,
    grip_used: others,
  }
}

test "speed counts most, then the last trailer's load transfer, then swing, and then growth" {
  // Each beats the next by one thing, and loses to it by all that count for less.
  best_first = [
    standing(80, measured(0.5, 0.5, 2.0, 0.9)),
    standing(80, measured(0.5, 0.5, 2.1, 0.8)),
    standing(80, measured(0.5, 0.6, 1.9, 0.7)),
    standing(80, measured(0.6, 0.4, 1.8, 0.6)),
    standing(75, measured(0.4, 0.3, 1.7, 0.5)),
    standing(75, none),
    standing(none, measured(0.3, 0.2, 1.6, 0.4)),
    standing(none, none),
  ]
  for place in 1..best_first.size { expect best_first[place - 1] < best_first[place] }
}

test "orders that tie in everything go by their trailers' places in the file" {
  given = samples.triple()
  names: List<fleet.Name> = ["z", "y", "x"]
  same = Fleet {
    ..given,
    trailers: names.map(name => fleet.Trailer { ..given.trailers[steel], name }),
  }

  expect compare(same, plan([60])).assessments
      .map(assessment => spelling.spell(same, assessment.order))
    == ["z,y,x", "z,x,y", "y,z,x", "y,x,z", "x,z,y", "x,y,z"]
}

// With no moves, all of the orders tie.
test "orders that tie stay as the search sorted them, whatever their dollies" {
  var given = samples.yard([("weak", 2), ("a", 1), ("rated", 1), ("b", 1)])
  given.dollies[0].max_load_kg = 9000.0
  given.dollies[2].max_load_kg = 16_000.0
  found = search.find(given)
  ranking = compare(given, Plan { ..plan([60]), moves: [] })
  expect ranking.assessments.map(assessment => assessment.order) == found.usable
  expect ranking.overloaded == found.overloaded and found.usable.size == 26
}

// The last trailer's peak load transfer, straight from the frames, or none if the order isn't good
// for this speed: if a run at or below it fails, or goes over a margin.
fn plain_last_transfer(given: Fleet, order: [Int], tried: Plan, speed_kmh: Speed) -> F64? {
  train = samples.train(given, order)
  var last = 0.0
  for slower_kmh in tried.speeds_kmh.filter(other => other <= speed_kmh) {
    for move in tried.moves {
      run = runs.drive(train, tried.grip, move, slower_kmh)
      if run.failure is not none { return none }
      for contact in run.frames.flat_map(frame => frame.contacts) {
        transfer =
          1.0 - 2.0 * min(contact.left_n, contact.right_n) / (contact.left_n + contact.right_n)
        if transfer > F64(tried.margins.transfer_percent) / 100.0 { return none }

        road_n = tried.grip * (contact.left_n + contact.right_n)
        if 100.0 * contact.side_force_n.abs() > F64(tried.margins.grip_percent) * road_n {
          return none
        }

        if slower_kmh == speed_kmh and contact.body == train.bodies.size - 1 {
          last = max(last, transfer)
        }
      }
    }
  }

  last
}

type LoadHeightDm = Int where 10 <= it <= 35

test "no order is good for a higher speed than the best, or safer at the same one" (
  loads: [(samples.LoadTonnes, LoadHeightDm); 2],
  limit: trials.Percent,
  grip_limit: trials.GripPercent,
  is_wet: Bool,
) {
  set_time_limit(120s)
  var given = samples.triple()
  given.trailers.truncate(2)
  for index, (tonnes, height_dm) in loads {
    given.trailers[index].load.mass_kg = F64(tonnes) * 1000.0
    given.trailers[index].load.height_m = F64(height_dm) / 10.0
  }

  tried = plan([105, 60, 85], limit, if is_wet { 0.3 } else { 0.8 }, grip_limit)
  best = compare(given, tried).assessments[0]
  for order in [[cattle, steel], [steel, cattle]] {
    for speed_kmh in tried.speeds_kmh {
      transfer = plain_last_transfer(given, order, tried, speed_kmh)
      if best.suggested_kmh != speed_kmh {
        expect transfer is none or speed_kmh < (best.suggested_kmh else 0)
      } else if order[0] == best.order[0].trailer {
        expect transfer is some(own)
          and best.worst_at(speed_kmh) is some(worst)
          and own.is_near(worst.last_transfer, 1e-9)
      } else if transfer is some(other) {
        expect best.worst_at(speed_kmh) is some(worst) and worst.last_transfer <= other + 1e-9
      }
    }
  }
}

test "each order drives just as its equivalent that's listed" {
  given = samples.yard([("a", 1), ("b", 2), ("c", 1)])
  tried = plan([80])
  ranked = compare(given, tried).assessments
  expect ranked.size == 6
  for order in samples.permitted(given) {
    listed =
      ranked.first_where(best => samples.trailers_of(best.order) == samples.trailers_of(order))
    expect listed?.trials == trials.assess(given, order, tried).trials
  }
}

// Only the hay is light enough for the small dolly, so it can't be the trailer without one.
test "orders that overload a dolly are counted, and not ranked" {
  var given = samples.yard([("small", 1), ("long", 1)])
  given.dollies[0].max_load_kg = 9000.0
  ranking = compare(given, plan([60]))
  spelled = ranking.assessments.map(assessment => spelling.spell(given, assessment.order))
  expect ranking.overloaded == 8
  expect spelled.sorted() == [
    "cattle,long+steel,small+hay",
    "cattle,small+hay,long+steel",
    "steel,long+cattle,small+hay",
    "steel,small+hay,long+cattle",
  ]
}
