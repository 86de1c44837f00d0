// Every permitted order, assessed and ranked.
import parallel
import ./fleet { Fleet }
import ./orders { Order }
import ./runs { Speed }
import ./trials { Assessment, Plan }

// The best order is first. Orders are measured against each other at one speed, `at_kmh`: the
// highest that's suggested for any of them, or else the slowest that was tested.
pub data Ranking { at_kmh: Speed, assessments: List<Assessment> }

pub fn compare(fleet: Fleet, plan: Plan) -> Ranking {
  claim every assessment in result.assessments { orders.is_permitted(fleet, assessment.order) }
  claim every order: Order {
    if orders.is_permitted(fleet, order) {
      result.assessments.any(assessment => assessment.order == order)
    }
  }

  slowest_kmh = plan.speeds_kmh.min() else panic("a plan has a speed")
  permitted = orders.permitted(fleet)
  rank(parallel.map(permitted, order => trials.assess(fleet, order, plan)), slowest_kmh)
}

fn rank(assessments: [Assessment], slowest_kmh: Speed) -> Ranking {
  claim is_permutation(result.assessments, assessments)

  at_kmh = assessments.filter_map(assessment => assessment.suggested_kmh).max() else slowest_kmh
  Ranking { at_kmh, assessments: assessments.sorted_by(assessment => standing(assessment, at_kmh)) }
}

// Lower is better: a higher speed, then a last trailer farther from tipping, then less tail swing,
// and then less growth. Failing at the common speed is worse than any measure.
fn standing(assessment: Assessment, at_kmh: Speed) -> (Int, F64, F64, F64) {
  slowness = if assessment.suggested_kmh is some(speed) { -speed } else { 0 }
  worst = assessment.worst_at(at_kmh) else return (slowness, F64.infinity(), 0.0, 0.0)
  (slowness, worst.last_transfer, worst.swing_m, worst.growth)
}
