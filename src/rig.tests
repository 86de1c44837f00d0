import ./display
import ./samples { cattle, hay, steel }

fn axle_loads_kg(body: Body) -> List<F64> {
  body.axles.map(axle => (axle.load_n / gravity).round())
}

test "a dolly goes behind each drawbar hitch, and leans with its own trailer" {
  train = samples.train(samples.triple(), [steel, cattle, hay])
  expect train.bodies.map(display.body_name)
    == ["truck", "steel", "cattle's dolly", "cattle", "hay's dolly", "hay"]
  expect train.bodies.map(body => body.lean_group) == [0, 0, 1, 1, 2, 2]
  expect train.length_m().is_near(5.1 + 12.2 + 4.5 + 11.3 + 4.5 + 12.6, 1e-9)
}

test "a trailer on another's fifth wheel needs no dolly, and leans with it" {
  var given = samples.triple()
  given.trailers[steel].hitch = fleet.Hitch { kind: :fifth_wheel, size: "90mm", at_m: 10.0 }
  train = samples.train(given, [steel, cattle, hay])
  expect train.bodies.map(body => body.lean_group) == [0, 0, 0, 1, 1]
}

test "the tail is as wide and as far back as the last trailer's, which needs no hitch" {
  var given = samples.triple()
  given.trailers[cattle].width_m = 2.8
  given.trailers[steel].width_m = 2.2
  given.trailers[cattle].hitch = none
  train = samples.train(given, [steel, hay, cattle])
  expect train.tail_width_m == 2.8
  expect train.length_m().is_near(5.1 + 12.2 + 4.5 + 12.2 + 4.5 + 11.6, 1e-9)
}

test "a truck or a dolly ends at its last axle, however the file lists them" {
  var given = samples.triple()
  given.truck.drive_axles_m = [5.95, 4.6]
  given.dollies[0].axles_m = [5.2, 3.9]
  train = samples.train(given, [steel, cattle, hay])
  expect train.bodies.map(body => body.length_m) == [5.95, 12.6, 5.2, 11.6, 5.2, 12.6]
  expect train == samples.train(samples.triple(), [steel, cattle, hay])
}

// The trailer's 32 t are 5.70625 m along its 9.5 m wheelbase, so its axles carry 19,221 kg and its
// kingpin 12,779 kg. The drive axles carry (10,500 * 2.4 + 12,779 * 5.1) / 5.275 = 17,132 kg.
test "one trailer's axle loads match a sum by hand" {
  train = samples.train_as_listed(samples.semi(samples.triple().trailers[steel]))
  expect axle_loads_kg(train.bodies[1]) == [6407.0, 6407.0, 6407.0]
  expect axle_loads_kg(train.bodies[0]) == [6147.0, 8566.0, 8566.0]
}

test "the road balances the whole train's weight, and its moment" {
  given = samples.triple()
  for order in samples.permitted(given) {
    var force = 0.0, moment = 0.0, pivot_m = 0.0
    for body in assemble(given, order).bodies {
      force += body.axles.sum(axle => axle.load_n) - gravity * body.mass_kg()
      moment += body.axles.sum(axle => axle.load_n * (pivot_m + axle.at_m))
      moment -= body.weights.sum(weight => gravity * weight.mass_kg * (pivot_m + weight.at_m))
      pivot_m += body.hitch_m
    }

    expect force.abs() < 1e-6 and moment.abs() < 1e-6
  }
}

test "each trailer rides on the dolly that its order names" {
  var given = samples.yard([("long", 1), ("spare", 1), ("single", 1)])
  given.dollies[2].axles_m = [2.8]
  train = assemble(given, samples.typed(given, "cattle,single+hay,long+steel"))
  expect train.bodies.map(body => (display.body_name(body), body.axles.size)) == [
    ("truck", 3),
    ("cattle", 3),
    ("hay's dolly", 1),
    ("hay", 3),
    ("steel's dolly", 2),
    ("steel", 3),
  ]
}
