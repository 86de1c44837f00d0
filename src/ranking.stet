// The orders that the search finds, assessed and ranked.
import parallel
import ./alike
import ./fleet { Fleet }
import ./measures { Measures }
import ./orders { Order }
import ./overloads
import ./rig
import ./runs { Speed }
import ./search
import ./trials { Assessment, Plan }

// The best order is first. Orders are measured against each other at one speed, `at_kmh`: the
// highest that's suggested for any of them, or else the slowest that was tested. `overloaded`
// counts the orders that were left out.
pub data Ranking { at_kmh: Speed, assessments: List<Assessment>, overloaded: Int }

spec fn is_better(one: Assessment, other: Assessment, at_kmh: Speed) -> Bool {
  if one.suggested_kmh != other.suggested_kmh {
    return (one.suggested_kmh else 0) > (other.suggested_kmh else 0)
  }

  own = one.worst_at(at_kmh) else return false
  rival = other.worst_at(at_kmh) else return true
  if own.last_transfer != rival.last_transfer { return own.last_transfer < rival.last_transfer }
  if own.swing_m != rival.swing_m { return own.swing_m < rival.swing_m }
  own.growth < rival.growth
}

// Whether no order is better than one that's listed above it.
spec fn is_ranked(ranking: Ranking) -> Bool {
  every place, assessment in ranking.assessments {
    every above in 0..place {
      not is_better(assessment, ranking.assessments[above], ranking.at_kmh)
    }
  }
}

// Whether no order is good for a higher speed than the first, or keeps its last trailer farther
// from tipping at the same speed.
pub spec fn has_safest_first(assessments: [Assessment]) -> Bool {
  every other in assessments {
    if other.suggested_kmh is some(other_kmh) {
      assessments[0].suggested_kmh is some(best_kmh)
        and best_kmh >= other_kmh
        and if best_kmh == other_kmh {
          assessments[0].worst_at(best_kmh) is some(best)
            and other.worst_at(best_kmh) is some(rival)
            and best.last_transfer <= rival.last_transfer
        }
    }
  }
}

pub fn compare(fleet: Fleet, plan: Plan) -> Ranking {
  require not fleet.trailers.is_empty()
  claim every assessment in result.assessments { orders.is_permitted(fleet, assessment.order) }
  claim every assessment in result.assessments { alike.is_canonical(fleet, assessment.order) }
  claim every assessment in result.assessments {
    overloads.is_within_limits(rig.assemble(fleet, assessment.order), fleet, assessment.order)
  }

  // Every order that can be coupled without an overload has just one equivalent there.
  claim every order: Order {
    if orders.is_permitted(fleet, order)
        and rig.assemble(fleet, order) returns train
        and overloads.is_within_limits(train, fleet, order) {
      result.assessments.count(assessment => alike.are_equivalent(fleet, assessment.order, order))
        == 1
    }
  }

  // Each was put through this plan, so what `assess` claims holds for it.
  claim every assessment in result.assessments {
    identical(assessment, trials.assess(fleet, assessment.order, plan))
  }

  claim is_ranked(result)
  claim has_safest_first(result.assessments)
  claim plan.speeds_kmh.has(result.at_kmh)

  slowest_kmh = plan.speeds_kmh.min() else panic("a plan has a speed")
  found = search.find(fleet)
  rank(assess_all(fleet, found.usable, plan), slowest_kmh, found.overloaded)
}

fn assess_all(fleet: Fleet, usable: [Order], plan: Plan) -> List<Assessment> {
  proved require every order in usable { orders.is_permitted(fleet, order) }
  claim result.size == usable.size
  claim every assessment in result {
    if assessment.suggested_kmh is some(speed_kmh) { plan.speeds_kmh.has(speed_kmh) }
  }

  claim every at, order in usable {
    result[at].order == order and identical(result[at], trials.assess(fleet, order, plan))
  }

  parallel.map(usable, order => trials.assess(fleet, order, plan))
}

fn rank(assessments: [Assessment], slowest_kmh: Speed, overloaded: Int) -> Ranking {
  claim is_permutation(result.assessments, assessments)
  claim is_ranked(result)
  claim has_safest_first(result.assessments)
  claim result.at_kmh == (result.assessments.first()?.suggested_kmh else slowest_kmh)

  at_kmh = assessments.filter_map(assessment => assessment.suggested_kmh).max() else slowest_kmh
  Ranking {
    at_kmh,
    assessments: assessments.sorted_by(
      assessment => standing(assessment.suggested_kmh, assessment.worst_at(at_kmh))
    ),
    overloaded,
  }
}

// Lower is better: a higher speed, then a last trailer farther from tipping, then less tail swing,
// and then less growth. Failing at the common speed is worse than any measure.
fn standing(suggested_kmh: Speed?, at_common_speed: Measures?) -> (Int, F64, F64, F64) {
  slowness = if suggested_kmh is some(speed) { -speed } else { 0 }
  worst = at_common_speed else return (slowness, F64.infinity(), 0.0, 0.0)
  (slowness, worst.last_transfer, worst.swing_m, worst.growth)
}
