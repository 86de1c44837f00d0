import ./samples { steel }

// The hay's 24 t are 5.75 m along its 9.1 m wheelbase, so its kingpin carries 8,835.2 kg.
test "a load is rounded to the nearest kg, and may be exactly at its limit" {
  var given = samples.yard([("long", 1), ("last", 1)])
  order = samples.typed(given, "cattle,long+steel,last+hay")
  expect find(given, order) == none

  given.dollies[1].max_load_kg = each(8835.0, 200_000.0)
  expect find(given, order) == none

  limit_kg = each(0.0, 8834.0, 8834.9)
  given.dollies[1].max_load_kg = limit_kg
  expect find(given, order) == Overload { dolly: "last", trailer: "hay", load_kg: 8835.0, limit_kg }
}

test "half a kg rounds up" {
  var given = samples.yard([("long", 1)])
  given.dollies[0].max_load_kg = 0.0
  given.trailers.truncate(2)
  given.trailers[steel].tare.at_m = 4.75  // This is half of the steel's wheelbase.
  given.trailers[steel].load.at_m = 4.75
  for half_kg in 10_000..10_200 {
    given.trailers[steel].load.mass_kg = F64(2 * half_kg - 7000 + 1)
    expect find(given, samples.typed(given, "cattle,long+steel"))?.load_kg == F64(half_kg + 1)
  }
}

test "a fifth wheel that's pulled upward isn't overloaded" {
  var given = samples.yard([("long", 1)])
  given.dollies[0].max_load_kg = 0.0
  given.trailers.truncate(2)
  given.trailers[steel].load.at_m = 12.0
  expect find(given, samples.typed(given, "cattle,long+steel")) == none
}

test "of two overloaded dollies, the one nearer the front is named" {
  var given = samples.yard([("a", 1), ("b", 1)])
  for edit dolly in given.dollies { dolly.max_load_kg = 5000.5 }
  expect refuse_overload(given, samples.typed(given, "cattle,b+steel,a+hay")) fails Refusal {
    message: "dolly b carries 12695 kg under steel, which is over its limit of 5000.5 kg",
  }
}

type Decimeters = Int where 0 <= it <= 110
type CargoTonnes = Int where 0 <= it <= 40
data Cargo { tonnes: CargoTonnes, at_dm: Decimeters, has_fifth_wheel: Bool }

// What's behind a fifth wheel is held up by that and by the road. So this takes the weight of it
// all, less what its axles carry.
test "a dolly carries all that's behind it and isn't on the road" (
  cargoes: [Cargo; 3],
  plates_dm: [Decimeters; 3],
  truck: fleet.HitchKind,
) {
  var given = samples.yard([("a", 1), ("b", 1), ("c", 1)])
  given.truck.hitch = fleet.Hitch { ..given.truck.hitch, kind: truck, size: "90mm" }
  for index, cargo in cargoes {
    given.trailers[index].load.mass_kg = F64(cargo.tonnes) * 1000.0
    given.trailers[index].load.at_m = F64(cargo.at_dm) / 10.0
    kind: fleet.HitchKind = if cargo.has_fifth_wheel { :fifth_wheel } else { :drawbar }
    given.trailers[index].hitch = fleet.Hitch { kind, size: "90mm", at_m: 11.0 }
    given.dollies[index].eye = "90mm"
    given.dollies[index].hitch.at_m = F64(plates_dm[index]) / 10.0
  }

  for order in samples.permitted(given) {
    bodies = rig.assemble(given, order).bodies
    for link in order {
      index = link.dolly else continue
      at = bodies.find_where(
        body => not body.is_dolly and body.name == given.trailers[link.trailer].name
      ) else panic("lost")
      expected_kg =
        bodies[at..].sum(body => body.mass_kg() - body.axles.sum(axle => axle.load_n) / rig.gravity)

      var limited = copy given
      limited.dollies[index].max_load_kg = 0.0
      expect (find(limited, order)?.load_kg else 0.0).is_near(max(expected_kg, 0.0), 0.5001)
    }
  }
}
