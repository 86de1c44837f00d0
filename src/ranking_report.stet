// A ranking as text: the advice, and a table of the orders.
import unicode
import ./display { fixed, grip_percent, is_not_understated, off_lane_distance, transfer_percent }
import ./fleet { Fleet }
import ./orders
import ./ranking { Ranking, has_safest_first }
import ./rig
import ./runs { Speed }
import ./spelling
import ./trials { Assessment, Plan }
import ./yard

// The table has the best `top` orders.
pub fn report(ranking: Ranking, fleet: Fleet, plan: Plan, top: Int) -> Text {
  // Only permitted orders are shown.
  proved require every assessment in ranking.assessments {
    orders.is_permitted(fleet, assessment.order)
  }

  // The first is the one that's suggested.
  proved require has_safest_first(ranking.assessments)

  best = ranking.assessments.first() else return no_orders(ranking, fleet)
  shown = ranking.assessments.first_items(top)

  var rows: List<List<Text>> = [
    ["Order", "Speed", "Growth", "Swing", "Off lane", "Last", "Worst", "Grip", "First failure"],
  ]
  for assessment in shown { rows.push(row(assessment, ranking.at_kmh, fleet)) }

  count = ranking.assessments.size.with_noun("order", "orders")
  """
    {advice(best, fleet, plan)}

    Showing {shown.size} of {count}, measured at {ranking.at_kmh} km/h.
    Each measure is the worst of: {plan.moves.map(move => move.name).join(", ")}.
    {left_out(ranking.overloaded)}
    {unicode.format_table(rows, [:left, :right, :right, :right, :right, :right, :right, :right])}
    Speed is the order's own suggested km/h. Last and Worst are the load transfer of the last
    trailer and of any axle. At 100% a wheel lifts.
    Grip is the most of its grip that any axle uses. At 90% it slides.

    """
}

fn no_orders(ranking: Ranking, fleet: Fleet) -> Text {
  if ranking.overloaded > 0 { return "Every order overloads a dolly.\n" }

  var text = "No order couples all of the trailers.\n"
  if fleet.has_yard() and yard.fewest_extra(fleet) is some(extra) {
    text.add("The yard is {extra.with_noun("dolly", "dollies")} short.\n")
  }

  text
}

fn left_out(overloaded: Int) -> Text {
  if overloaded == 0 { return "" }
  "Left out {overloaded.with_noun("order that overloads", "orders that overload")} a dolly.\n"
}

fn advice(best: Assessment, fleet: Fleet, plan: Plan) -> Text {
  limits = "load transfer within {plan.margins.transfer_percent}%"
    + " and grip used within {plan.margins.grip_percent}%"
  speed_kmh = best.suggested_kmh
    else return "No suggestion: even at the slowest speed, no order passes with {limits}."

  var text =
    "Suggested: {spelling.spell(fleet, best.order)} at up to {speed_kmh} km/h, with {limits}."
  if best.off_lane() is some(off) {
    at = if off.speed_kmh == speed_kmh { "that speed" } else { "{off.speed_kmh} km/h" }
    text.add("\nAt {at} its tail can swing {off_lane_distance(off.distance_m)} out of its lane.")
  }

  text
}

fn row(assessment: Assessment, at_kmh: Speed, fleet: Fleet) -> List<Text> {
  proved require orders.is_permitted(fleet, assessment.order)
  claim result[0] == spelling.spell(fleet, assessment.order)
  claim if assessment.worst_at(at_kmh) is some(worst) {
    is_not_understated(worst.last_transfer, result[5])
      and is_not_understated(worst.worst_transfer, result[6])
      and is_not_understated(worst.grip_used, result[7])
  }

  speed = if assessment.suggested_kmh is some(speed_kmh) { "{speed_kmh}" } else { "none" }
  measured: List<Text> = if assessment.worst_at(at_kmh) is some(worst) {
    [
      "{fixed(worst.growth, 2)}x",
      "{fixed(worst.swing_m, 2)} m",
      off_lane_distance(worst.out_of_lane_m),
      transfer_percent(worst.last_transfer),
      transfer_percent(worst.worst_transfer),
      grip_percent(worst.grip_used),
    ]
  } else {
    ["-", "-", "-", "-", "-", "-"]
  }

  failure = if assessment.first_failure() is some((trial, why)) {
    "{trial.speed_kmh} km/h, {trial.move}: {display.describe_failure(why, rig.assemble(fleet, assessment.order))}"
  } else {
    "none"
  }

  cells: List<Text> = [spelling.spell(fleet, assessment.order), speed]
  cells + measured + [failure]
}
