import ./filling
import ./samples { permitted }

fn spelled_orders(given: Fleet) -> List<Text> { permitted(given).map(order => spell(given, order)) }

test "trailers with the same couplings go in any order, each listed once" {
  expect permitted(samples.triple().fleet()).map(order => samples.trailers_of(order))
    == [[0, 1, 2], [0, 2, 1], [1, 0, 2], [1, 2, 0], [2, 0, 1], [2, 1, 0]]
}

test "a trailer with no hitch goes last, and two of them can't be coupled" {
  var given = samples.triple().fleet()
  given.trailers[0].hitch = none
  expect spelled_orders(given) == ["steel,hay,cattle", "hay,steel,cattle"]
  given.trailers[1].hitch = none
  expect permitted(given).is_empty()
}

test "a small kingpin needs a small fifth wheel, on a trailer or on a dolly" {
  var given = samples.triple().fleet()
  given.trailers[2].kingpin = "50mm"
  expect permitted(given).is_empty()

  small = Hitch { kind: :fifth_wheel, size: "50mm", at_m: 4.5 }
  given.trailers[1].hitch = small
  expect spelled_orders(given) == ["cattle,steel,hay", "steel,hay,cattle"]

  given.dollies.push(Dolly { ..given.dollies[0], hitch: small })
  expect spelled_orders(given) == ["cattle,steel,hay", "cattle,hay,steel", "steel,hay,cattle"]
}

test "a drawbar hitch needs a dolly whose eye fits" {
  var given = samples.triple().fleet()
  given.dollies[0].eye = "40mm"
  expect permitted(given).is_empty()
}

test "of several dollies that fit, the first is used" {
  var given = samples.triple().fleet()
  usual = given.dollies[0]
  wrong_eye = Dolly { ..usual, eye: "40mm" }
  wrong_plate = Dolly { ..usual, hitch: Hitch { ..usual.hitch, size: "50mm" } }
  long = Dolly { ..usual, axles_m: [6.0] }
  (first, second) = each((usual, long), (long, usual))
  given.dollies = [wrong_eye, wrong_plate, first, second]
  expect couplings(given, [Link { trailer: 1, dolly: none }], 0) == [Link { trailer: 0, dolly: 2 }]
}

test "an order that's spelled out is checked" {
  var given = samples.triple().fleet()
  given.trailers[0].hitch = none
  expect named(given, ["hay", "steel", "cattle"]) == [
    Link { trailer: 2, dolly: none },
    Link { trailer: 1, dolly: 0 },
    Link { trailer: 0, dolly: 0 },
  ]
  expect named(given, ["hay", "steel"]) fails Refusal {
    message: "the order has to name all 3 trailers",
  }

  expect named(given, ["hay", "hay", "cattle"]) fails Refusal {
    message: "hay is in the order twice",
  }

  expect named(given, ["ore"]) fails Refusal { message: `there's no trailer named "ore"` }
  expect named(given, ["cattle", "hay", "steel"]) fails Refusal {
    message: "hay can't be coupled behind cattle",
  }
}

test "a trailer that doesn't fit the truck can't be named first" {
  var given = samples.triple().fleet()
  given.trailers[2].kingpin = "50mm"
  expect named(given, ["hay", "steel", "cattle"]) fails Refusal {
    message: "hay can't be coupled behind the truck",
  }
}

type Fitting = large | small
data Ends { kingpin: Fitting, hitch: (fleet.HitchKind, Fitting)? }

// The triple, with other couplings. Its dolly has a large eye and a large fifth wheel.
fn with_ends(ends: [Ends]) -> Fleet {
  var given = samples.triple().fleet()
  given.truck.hitch.size = "large"
  given.dollies[0].eye = "large"
  given.dollies[0].hitch.size = "large"
  for index, end in ends {
    given.trailers[index].kingpin = end.kingpin.name
    given.trailers[index].hitch =
      end.hitch.map(((kind, size)) => Hitch { kind, size: size.name, at_m: 10.0 })
  }

  given
}

test "an order can be named just if it's listed, and the list is sorted, with no repeats" (
  ends: [Ends; 3],
) {
  given = with_ends(ends)
  var accepted = List<Order>()
  for number in 0..27 {
    names = [number / 9, number / 3 % 3, number % 3].map(index => given.trailers[index].name[..])
    accepted.push(named(given, names) catch _ { continue })
  }

  expect accepted == permitted(given)
  for order in accepted {
    expect named(given, spell(given, order).split(',').list()) == order
  }
}

test "a yard's dollies go every way that their counts allow, sorted by trailers and then dollies" {
  expect spelled_orders(samples.yard([("y", none), ("none", 0), ("x", 2)])).first_items(4) == [
    "cattle,y+steel,x+hay",
    "cattle,x+steel,y+hay",
    "cattle,x+steel,x+hay",
    "cattle,y+hay,x+steel",
  ]
}

test "dollies of one name are alike, and one is too few for three trailers" {
  expect permitted(samples.yard([("long", each(2, 99))])).size == 6
  expect permitted(samples.yard([("long", none)])).is_empty()
}

fn refusal(given: Fleet, spelled: Str) -> Text {
  _ = named(given, spelled.split(',').list()) catch e { return e.message }
  "accepted"
}

test "a wrong dolly is refused by its name, and a trailer that none fits by its own" {
  var given = samples.yard([("long", none), ("spare", 0), ("eye", 2), ("plate", 2), ("hay", 1)])
  given.dollies[2].eye = "40mm"
  given.dollies[3].hitch.size = "50mm"
  given.trailers[2].hitch = none
  (spelled, message) = each(
    ("cattle,long+steel,hay+hay", "accepted"),
    ("cattle,tri+steel", `there's no dolly named "tri"`),
    ("cattle,+steel", `there's no dolly named ""`),
    ("cattle,long+long+steel", `there's no dolly named "long+long"`),
    ("cattle,long+", `there's no trailer named ""`),
    ("cattle,long,steel", `there's no trailer named "long"`),
    ("cattle,long+cattle", "cattle is in the order twice"),
    ("cattle,eye+steel", "dolly eye doesn't fit between cattle and steel"),
    ("cattle,plate+steel", "dolly plate doesn't fit between cattle and steel"),
    ("hay,long+steel", "dolly long doesn't fit between hay and steel"),
    ("hay,steel", "steel can't be coupled behind hay"),
    ("cattle,long+steel,long+hay", "dolly long is used more often than its count of 1"),
    ("cattle,spare+steel", "dolly spare is used more often than its count of 0"),
    ("long+cattle", "cattle couples directly behind the truck, without dolly long"),
    ("cattle,steel", "the order has to name all 3 trailers"),
    ("cattle,steel,hay", "accepted"),
    ("cattle,long+steel", "the order has to name all 3 trailers"),
  )

  expect refusal(given, spelled) == message
}

test "without dolly names, a plus sign is just part of a wrong name" {
  expect refusal(samples.triple().fleet(), "cattle,long+hay,long+steel")
    == `there's no trailer named "long+hay"`
}

type Few = Int where 0 <= it <= 3
data Stocked { eye: Fitting, plate: Fitting, count: Few }

// Three trailers with these ends, and a yard of dollies that are named a, b and c.
fn with_yard(truck: fleet.HitchKind, ends: [Ends], stock: [Stocked]) -> Fleet {
  var given = with_ends(ends)
  given.truck.hitch.kind = truck
  given.dollies = samples.yard([("a", 0), ("b", 0), ("c", 0)]).dollies
  for index, stocked in stock {
    given.dollies[index].eye = stocked.eye.name
    given.dollies[index].hitch.size = stocked.plate.name
    given.dollies[index].count = stocked.count
  }

  given
}

// Every way to line up three trailers, each with one of three dollies or none, in the order of
// ties.
fn lineups() -> List<Order> {
  var all = List<Order>()
  for trailers in [[0, 1, 2], [0, 2, 1], [1, 0, 2], [1, 2, 0], [2, 0, 1], [2, 1, 0]] {
    for number in 0..64 {
      picks = [number / 16, number / 4 % 4, number % 4]
      all.push(List.filled_by(3, at => Link {
        trailer: trailers[at],
        dolly: if picks[at] < 3 { picks[at] } else { none },
      }))
    }
  }

  all
}

// Couples the train as a driver would, taking each dolly out of the yard.
fn can_be_coupled(given: Fleet, order: [Link]) -> Bool {
  var hitch: Hitch? = given.truck.hitch, left = given.dollies.map(dolly => Int(dolly.count else 1))
  for link in order {
    var tow = hitch else return false
    if link.dolly is some(index) {
      dolly = given.dollies[index]
      if left[index] == 0 or tow.kind != :drawbar or tow.size != dolly.eye { return false }
      left[index] -= 1
      tow = dolly.hitch
    }

    trailer = given.trailers[link.trailer]
    if tow.kind != :fifth_wheel or tow.size != trailer.kingpin { return false }
    hitch = trailer.hitch
  }

  true
}

test "a yard's orders are just those that a driver could couple, and just those can be named" (
  truck: fleet.HitchKind,
  ends: [Ends; 3],
  stock: [Stocked; 3],
) {
  given = with_yard(truck, ends, stock)
  expected = lineups().filter(order => can_be_coupled(given, order))
  expect permitted(given) == expected

  var accepted = List<Order>()
  for order in lineups() {
    words = spell(given, order)
    full = filling.fill(given, named(given, words.split(',').list())) catch _ { continue }
    if full == order {
      accepted.push(order)
    } else {
      // This lineup left a dolly out, so it stands for the first order that agrees with it.
      expect full == expected.first_where(other => samples.agrees(other, order))
    }
  }

  expect accepted == expected
}

// Tries every way to add up to three of each dolly.
fn fewest_borrowed(given: Fleet) -> Int? {
  var enough = List<Int>(), more = copy given
  for number in 0..64 {
    extra = [number / 16, number / 4 % 4, number % 4]
    for at in 0..3 {
      more.dollies[at].count = given.dollies[at].stock() + extra[at]
    }

    if not permitted(more).is_empty() { enough.push(extra.sum()) }
  }

  enough.min()
}

test "the yard is short by the fewest dollies that a driver would have to borrow" (
  truck: fleet.HitchKind,
  ends: [Ends; 3],
  stock: [Stocked; 3],
) {
  given = with_yard(truck, ends, stock)
  expect fewest_extra(given) == fewest_borrowed(given)
}

// Few generated yards couple at all, so this tries all trailers with one that has a choice.
test "whatever ends the trailers have, the yard is short by what a driver would borrow" {
  var all_ends = List<Ends>()
  for kingpin in Fitting.all {
    all_ends.push(Ends { kingpin, hitch: none })
    for kind in fleet.HitchKind.all {
      for size in Fitting.all { all_ends.push(Ends { kingpin, hitch: (kind, size) }) }
    }
  }

  stock = [
    Stocked { eye: :large, plate: :large, count: 0 },
    Stocked { eye: :large, plate: :small, count: 0 },
    Stocked { eye: :large, plate: :large, count: 1 },
  ]
  truck = each(fleet.HitchKind.all)
  for number in 0..1000 {
    ends = [number / 100, number / 10 % 10, number % 10].map(at => all_ends[at])
    given = with_yard(truck, ends, stock)
    expect fewest_extra(given) == fewest_borrowed(given)
  }
}

// With the hay's fifth wheel last, the train needs two dollies. Anywhere else, it needs one.
test "the shortage is that of the order that needs least" {
  var given = samples.yard([("long", 0)])
  given.trailers[2].hitch = Hitch { kind: :fifth_wheel, size: "90mm", at_m: 10.0 }
  expect fewest_extra(given) == 1
  given.dollies[0].eye = "40mm"
  expect fewest_extra(given) == none
}

test "the shortage for many trailers is found without trying all of their orders" {
  var given = samples.yard([("long", 2), ("single", 1)])
  given.trailers = List.filled(30, given.trailers[0])
  expect fewest_extra(given) == 26
}
