// Vehicles that several modules' tests share.
import ./couplings { Link }
import ./fleet { Fleet, Trailer }
import ./orders { Order }
import ./rig { Rig }
import ./spelling { Draft }
import ./study

pub const triple_json: Str = embed "../examples/triple.json"

// The places of the example's trailers in its file.
pub const cattle = 0
pub const steel = 1
pub const hay = 2

pub type LoadTonnes = Int where 0 <= it <= 30

// The example's vehicles.
pub fn triple() -> Fleet {
  study.parse(triple_json).fleet() catch e { panic("{e.message}") }
}

// One of the example's trailers, with a load of this mass in place of its own.
pub fn loaded(place: Int, mass_kg: fleet.Mass) -> Trailer {
  var trailer = triple().trailers[place]
  trailer.load.mass_kg = mass_kg
  trailer
}

// The example's truck with just this trailer. The truck oversteers once the cornering of its drive
// tires is low enough.
pub fn semi(
  trailer: Trailer,
  drive_cornering: fleet.Cornering = fleet.dual_wheels.cornering_per_rad,
) -> Fleet {
  var given = Fleet { ..triple(), trailers: [trailer] }
  given.truck.wheels.cornering_per_rad = drive_cornering
  given
}

// A semi with a 5 m wheelbase, and one axle 9.5 m behind its kingpin, for sums by hand.
pub fn single_axle_semi() -> Fleet {
  var given = semi(Trailer { ..triple().trailers[steel], axles_m: [9.5] })
  given.truck.drive_axles_m = [5.0]
  given
}

// The example, with a yard of dollies that are like its own but for these names and counts.
pub fn yard(stock: [(fleet.Name, fleet.DollyCount?)]) -> Fleet {
  given = triple()
  Fleet {
    ..given,
    dollies: stock.map(((name, count)) => fleet.Dolly { ..given.dollies[0], name, count }),
  }
}

// Every permitted order, equivalent ones too, in the order of ties. Some may overload a dolly.
pub fn permitted(given: Fleet) -> List<Order> {
  var found: List<Order> = [[]]
  for _ in given.trailers {
    found = found.flat_map(start => orders.next_links(given, start).map(link => start + [link]))
  }

  found.sorted_by(links => (trailers_of(links), links.filter_map(link => link.dolly)))
}

// The trailers at these places in the file, on the dollies that a file without dolly names gets.
pub fn order(given: Fleet, trailers: [Int]) -> Order {
  permitted(given).first_where(found => trailers_of(found) == trailers)
    else panic("those trailers don't couple")
}

pub fn train(given: Fleet, trailers: [Int]) -> Rig { rig.assemble(given, order(given, trailers)) }

// The train of all the trailers, as the file lists them.
pub fn train_as_listed(given: Fleet) -> Rig {
  train(given, List.filled_by(given.trailers.size, place => place))
}

// Reads an order as it's typed after --order, and fails if it's refused.
pub fn typed(given: Fleet, text: Str) -> Draft { spelling.parse(given, text.split(',').list()) }

pub fn trailers_of(links: [Link]) -> List<Int> { links.map(link => link.trailer) }

// Whether the order has the draft's trailers, and whichever dollies it gives.
pub fn agrees(full: [Link], draft: [Link]) -> Bool {
  trailers_of(full) == trailers_of(draft)
    and draft.all(link => link.dolly is none or full.has(link))
}
