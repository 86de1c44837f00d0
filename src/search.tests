import tasks
import ./sample_ends { Ends, with_ends }
import ./samples { cattle, steel }
import ./spelling

fn listed(given: Fleet) -> List<Text> {
  find(given).usable.map(order => spelling.spell(given, order))
}

// The example's dolly, or one that differs from it in just this field.
type Build = usual | max_load_kg | eye | axles_m | tare | hitch | wheels
type UpToTwo = Int where 0 <= it <= 2
data BuiltDolly { build: Build, count: UpToTwo? }

fn yard_of_builds(stock: [BuiltDolly]) -> Fleet {
  var given = samples.yard(List.filled_by(stock.size, at => ("d{at}", stock[at].count)))
  for at, built in stock {
    edit dolly = given.dollies[at]
    match built.build {
      :usual => {}
      :max_load_kg => dolly.max_load_kg = 12_000.0
      :eye => dolly.eye = "40mm"
      :axles_m => dolly.axles_m = [3.9, 5.3]
      :tare => dolly.tare.height_m = 0.9
      :hitch => dolly.hitch.at_m = 4.4
      :wheels => dolly.wheels.track_m = 1.9
    }
  }

  given
}

// The permitted orders come in the order of ties, so the first of each set of equivalent ones has
// the first dollies that are free.
fn expect_just_canonical_orders(
  stock: [BuiltDolly],
  has_rigid_truck: Bool,
  has_small_drawbar: Bool,
) {
  var given = yard_of_builds(stock)
  drawbar = fleet.Hitch { kind: :drawbar, size: "50mm", at_m: 7.0 }
  if has_rigid_truck { given.truck.hitch = drawbar }
  if has_small_drawbar {
    given.trailers[cattle].hitch = fleet.Hitch { ..drawbar, size: "40mm", at_m: 11.3 }
  }

  var seen = List<List<(Int, Build?)>>(), usable = List<Order>(), overloaded = 0
  for order in samples.permitted(given) {
    builds = order.map(link => (link.trailer, link.dolly.map(index => stock[index].build)))
    if seen.has(builds) { continue }
    seen.push(builds)
    if overloads.find(given, order) is none { usable.push(order) } else { overloaded += 1 }
  }

  expect find(given) == Found { usable, overloaded }
}

test "trailers with the same couplings go in any order, each listed once, and sorted" {
  expect listed(samples.triple()) == [
    "cattle,steel,hay",
    "cattle,hay,steel",
    "steel,cattle,hay",
    "steel,hay,cattle",
    "hay,cattle,steel",
    "hay,steel,cattle",
  ]
}

test "a yard's dollies go every way that their counts allow, sorted by trailers and then dollies" {
  var given = samples.yard([("y", none), ("none", 0), ("x", 2)])
  given.dollies[2].max_load_kg = 200_000.0  // Now x isn't like y.
  expect listed(given).first_items(4) == [
    "cattle,y+steel,x+hay",
    "cattle,x+steel,y+hay",
    "cattle,x+steel,x+hay",
    "cattle,y+hay,x+steel",
  ]
}

test "without dolly names, every permitted order is listed once, in the order of ties" (
  ends: [Ends; 3],
) {
  given = with_ends(ends)
  expect find(given) == Found { usable: samples.permitted(given), overloaded: 0 }
}

test "of equivalent orders, just the canonical one is listed or counted" (
  stock: [BuiltDolly; 5],
  has_rigid_truck: Bool,
  has_small_drawbar: Bool,
) {
  expect_just_canonical_orders(stock, has_rigid_truck, has_small_drawbar)
}

test "whichever field tells two pairs of dollies apart, just the canonical orders are found" {
  (one, other) = (each(Build.all), each(Build.all))
  stock = [
    BuiltDolly { build: one, count: 1 },
    BuiltDolly { build: other, count: none },
    BuiltDolly { build: one, count: 2 },
    BuiltDolly { build: other, count: 1 },
  ]
  expect_just_canonical_orders(stock, each(false, true), each(false, true))
}

// Four trailers of steel, and 20 different dollies, of which only a few can carry one. Their
// 164,160 orders would fill over 20 MB.
test "however many orders are left out, memory is needed only for those that are listed" {
  strong = each(0, 2, 3)
  first_strong = each(0, 17)
  var given = samples.yard(List.filled_by(20, at => ("d{at}", 1)))
  given.trailers = List.filled(4, given.trailers[steel])
  for at, edit dolly in given.dollies {
    dolly.tare.mass_kg += F64(at)
    if not (first_strong <= at < first_strong + strong) { dolly.max_load_kg = 9000.0 }
  }

  found = tasks.isolated(limits: tasks.Limits { memory: 2 << 20 }, () => find(given))
  expect found.usable.size == if strong == 3 { 144 } else { 0 }
  expect found.usable.size + found.overloaded == 164_160
}
