import ./fleet { Hitch }
import ./sample_ends { DollyEnds, Ends, Fitting, with_yard }
import ./samples { cattle, hay }

// With the hay's fifth wheel last, the train needs two dollies. Anywhere else, it needs one.
test "the shortage is that of the order that needs least" {
  var given = samples.yard([("long", 0)])
  given.trailers[hay].hitch = Hitch { kind: :fifth_wheel, size: "90mm", at_m: 10.0 }
  expect fewest_extra(given) == 1
  given.dollies[0].eye = "40mm"
  expect fewest_extra(given) == none
}

test "the shortage for many trailers is found without trying all of their orders" {
  var given = samples.yard([("long", 2), ("single", 1)])
  given.trailers = List.filled(30, given.trailers[cattle])
  expect fewest_extra(given) == 26
}

// Tries every way to add up to three of each dolly.
fn fewest_borrowed(given: Fleet) -> Int? {
  var enough = List<Int>(), more = copy given
  for number in 0..64 {
    extra = [number / 16, number / 4 % 4, number % 4]
    for at in 0..3 {
      more.dollies[at].count = given.dollies[at].stock() + extra[at]
    }

    if not samples.permitted(more).is_empty() { enough.push(extra.sum()) }
  }

  enough.min()
}

test "the yard is short by the fewest dollies that a driver would have to borrow" (
  truck: HitchKind,
  ends: [Ends; 3],
  stock: [DollyEnds; 3],
) {
  given = with_yard(truck, ends, stock)
  expect fewest_extra(given) == fewest_borrowed(given)
}

// Few generated yards couple at all, so this tries all trailers with one that has a choice.
test "whatever ends the trailers have, the yard is short by what a driver would borrow" {
  var all_ends = List<Ends>()
  for kingpin in Fitting.all {
    all_ends.push(Ends { kingpin, hitch: none })
    for kind in HitchKind.all {
      for size in Fitting.all { all_ends.push(Ends { kingpin, hitch: (kind, size) }) }
    }
  }

  stock = [
    DollyEnds { eye: :large, plate: :large, count: 0 },
    DollyEnds { eye: :large, plate: :small, count: 0 },
    DollyEnds { eye: :large, plate: :large, count: 1 },
  ]
  truck = each(HitchKind.all)
  for number in 0..1000 {
    ends = [number / 100, number / 10 % 10, number % 10].map(at => all_ends[at])
    given = with_yard(truck, ends, stock)
    expect fewest_extra(given) == fewest_borrowed(given)
  }
}
