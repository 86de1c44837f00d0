import ./filling
import ./fleet { Dolly, Hitch }
import ./sample_ends { DollyEnds, Ends, with_ends, with_yard }
import ./samples { cattle, hay, permitted, steel }
import ./spelling

fn spelled_orders(given: Fleet) -> List<Text> {
  permitted(given).map(order => spelling.spell(given, order))
}

// Every way to line up three trailers, each with one of three dollies or none, in the order of
// ties.
fn lineups() -> List<Order> {
  var all = List<Order>()
  for trailers in [
    [cattle, steel, hay],
    [cattle, hay, steel],
    [steel, cattle, hay],
    [steel, hay, cattle],
    [hay, cattle, steel],
    [hay, steel, cattle],
  ] {
    for number in 0..64 {
      picks = [number / 16, number / 4 % 4, number % 4]
      all.push(List.filled_by(3, at => Link {
        trailer: trailers[at],
        dolly: if picks[at] < 3 { picks[at] } else { none },
      }))
    }
  }

  all
}

// Couples the train as a driver would, taking each dolly out of the yard.
fn can_be_coupled(given: Fleet, order: [Link]) -> Bool {
  var hitch: Hitch? = given.truck.hitch, left = given.dollies.map(dolly => Int(dolly.count else 1))
  for link in order {
    var tow = hitch else return false
    if link.dolly is some(index) {
      dolly = given.dollies[index]
      if left[index] == 0 or tow.kind != :drawbar or tow.size != dolly.eye { return false }
      left[index] -= 1
      tow = dolly.hitch
    }

    trailer = given.trailers[link.trailer]
    if tow.kind != :fifth_wheel or tow.size != trailer.kingpin { return false }
    hitch = trailer.hitch
  }

  true
}

test "a trailer with no hitch goes last, and two of them can't be coupled" {
  var given = samples.triple()
  given.trailers[cattle].hitch = none
  expect spelled_orders(given) == ["steel,hay,cattle", "hay,steel,cattle"]
  given.trailers[steel].hitch = none
  expect permitted(given).is_empty()
}

test "a small kingpin needs a small fifth wheel, on a trailer or on a dolly" {
  var given = samples.triple()
  given.trailers[hay].kingpin = "50mm"
  expect permitted(given).is_empty()

  small = Hitch { kind: :fifth_wheel, size: "50mm", at_m: 4.5 }
  given.trailers[steel].hitch = small
  expect spelled_orders(given) == ["cattle,steel,hay", "steel,hay,cattle"]

  given.dollies.push(Dolly { ..given.dollies[0], hitch: small })
  expect spelled_orders(given) == ["cattle,steel,hay", "cattle,hay,steel", "steel,hay,cattle"]
}

test "a drawbar hitch needs a dolly whose eye fits" {
  var given = samples.triple()
  given.dollies[0].eye = "40mm"
  expect permitted(given).is_empty()
}

test "without dolly names, an order can be typed just if it's permitted, and reads back" (
  ends: [Ends; 3],
) {
  given = with_ends(ends)
  var accepted = List<Order>()
  for number in 0..27 {
    names = [number / 9, number / 3 % 3, number % 3].map(index => given.trailers[index].name[..])
    accepted.push(spelling.parse(given, names) catch _ { continue })
  }

  expect accepted == permitted(given)
  for order in accepted {
    expect samples.typed(given, spelling.spell(given, order)) == order
  }
}

test "a higher count of one dolly adds no orders, and a count of 1 is too few for three trailers" {
  expect permitted(samples.yard([("long", each(2, 99))])).size == 6
  expect permitted(samples.yard([("long", none)])).is_empty()
}

test "a yard's orders are just those that a driver could couple, and just those can be typed" (
  truck: fleet.HitchKind,
  ends: [Ends; 3],
  stock: [DollyEnds; 3],
) {
  given = with_yard(truck, ends, stock)
  expected = lineups().filter(order => can_be_coupled(given, order))
  expect permitted(given) == expected

  var accepted = List<Order>()
  for order in lineups() {
    text = spelling.spell(given, order)
    full = filling.fill(given, samples.typed(given, text)) catch _ { continue }
    if full == order {
      accepted.push(order)
    } else {
      // This lineup left a dolly out, so it stands for the first order that agrees with it.
      expect full == expected.first_where(other => samples.agrees(other, order))
    }
  }

  expect accepted == expected
}
