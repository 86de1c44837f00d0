import ./samples

fn spelled_orders(given: Fleet) -> List<Text> { permitted(given).map(order => spell(given, order)) }

test "trailers with the same couplings go in any order, each listed once" {
  expect permitted(samples.triple().fleet()).map(order => samples.trailers_of(order))
    == [[0, 1, 2], [0, 2, 1], [1, 0, 2], [1, 2, 0], [2, 0, 1], [2, 1, 0]]
}

test "a trailer with no hitch goes last, and two of them can't be coupled" {
  var given = samples.triple().fleet()
  given.trailers[0].hitch = none
  expect spelled_orders(given) == ["steel,hay,cattle", "hay,steel,cattle"]
  given.trailers[1].hitch = none
  expect permitted(given).is_empty()
}

test "a small kingpin needs a small fifth wheel, on a trailer or on a dolly" {
  var given = samples.triple().fleet()
  given.trailers[2].kingpin = "50mm"
  expect permitted(given).is_empty()

  small = Hitch { kind: :fifth_wheel, size: "50mm", at_m: 4.5 }
  given.trailers[1].hitch = small
  expect spelled_orders(given) == ["cattle,steel,hay", "steel,hay,cattle"]

  given.dollies.push(Dolly { ..given.dollies[0], hitch: small })
  expect spelled_orders(given) == ["cattle,steel,hay", "cattle,hay,steel", "steel,hay,cattle"]
}

test "a drawbar hitch needs a dolly whose eye fits" {
  var given = samples.triple().fleet()
  given.dollies[0].eye = "40mm"
  expect permitted(given).is_empty()
}

test "of several dollies that fit, the first is used" {
  var given = samples.triple().fleet()
  usual = given.dollies[0]
  wrong_eye = Dolly { ..usual, eye: "40mm" }
  wrong_plate = Dolly { ..usual, hitch: Hitch { ..usual.hitch, size: "50mm" } }
  long = Dolly { ..usual, axles_m: [6.0] }
  (first, second) = each((usual, long), (long, usual))
  given.dollies = [wrong_eye, wrong_plate, first, second]
  expect couplings(given, [Link { trailer: 1, dolly: none }], 0) == [Link { trailer: 0, dolly: 2 }]
}

test "an order that's spelled out is checked" {
  var given = samples.triple().fleet()
  given.trailers[0].hitch = none
  expect named(given, ["hay", "steel", "cattle"]) == [
    Link { trailer: 2, dolly: none },
    Link { trailer: 1, dolly: 0 },
    Link { trailer: 0, dolly: 0 },
  ]
  expect named(given, ["hay", "steel"]) fails Refusal {
    message: "the order has to name all 3 trailers",
  }

  expect named(given, ["hay", "hay", "cattle"]) fails Refusal {
    message: "hay is in the order twice",
  }

  expect named(given, ["ore"]) fails Refusal { message: `there's no trailer named "ore"` }
  expect named(given, ["cattle", "hay", "steel"]) fails Refusal {
    message: "hay can't be coupled behind cattle",
  }
}

test "a trailer that doesn't fit the truck can't be named first" {
  var given = samples.triple().fleet()
  given.trailers[2].kingpin = "50mm"
  expect named(given, ["hay", "steel", "cattle"]) fails Refusal {
    message: "hay can't be coupled behind the truck",
  }
}

type Fitting = large | small
data Ends { kingpin: Fitting, hitch: (fleet.HitchKind, Fitting)? }

// The triple, with other couplings. Its dolly has a large eye and a large fifth wheel.
fn with_ends(ends: [Ends]) -> Fleet {
  var given = samples.triple().fleet()
  given.truck.hitch.size = "large"
  given.dollies[0].eye = "large"
  given.dollies[0].hitch.size = "large"
  for index, end in ends {
    given.trailers[index].kingpin = end.kingpin.name
    given.trailers[index].hitch =
      end.hitch.map(((kind, size)) => Hitch { kind, size: size.name, at_m: 10.0 })
  }

  given
}

test "an order can be named just if it's listed, and the list is sorted, with no repeats" (
  ends: [Ends; 3],
) {
  given = with_ends(ends)
  var accepted = List<Order>()
  for number in 0..27 {
    names = [number / 9, number / 3 % 3, number % 3].map(index => given.trailers[index].name[..])
    accepted.push(named(given, names) catch _ { continue })
  }

  expect accepted == permitted(given)
  for order in accepted {
    expect named(given, spell(given, order).split(',').list()) == order
  }
}
