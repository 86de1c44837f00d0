// Vehicles that several modules' tests share.
import ./couplings { Link }
import ./fleet
import ./orders { Order }
import ./rig { Rig }
import ./study { Study }

pub const triple_json: Str = embed "../examples/triple.json"

// The places of the example's trailers in its file.
pub const cattle = 0
pub const steel = 1
pub const hay = 2

pub fn triple() -> Study {
  study.parse(triple_json) catch e { panic("{e.message}") }
}

// The example's steel trailer on its own, behind a truck that oversteers once the cornering of its
// drive tires is low enough.
pub fn steel_semi(load_kg: fleet.Mass, drive_cornering: fleet.Cornering) -> fleet.Fleet {
  var semi = triple().fleet()
  semi.trailers = [semi.trailers[steel]]
  semi.trailers[0].load.mass_kg = load_kg
  semi.truck.wheels.cornering_per_rad = drive_cornering
  semi
}

// The example, with a yard of dollies that are like its own but for these names and counts.
pub fn yard(stock: [(fleet.Name, fleet.DollyCount?)]) -> fleet.Fleet {
  given = triple().fleet()
  fleet.Fleet {
    ..given,
    dollies: stock.map(((name, count)) => fleet.Dolly { ..given.dollies[0], name, count }),
  }
}

// Every permitted order, equivalent ones too, in the order of ties. Some may overload a dolly.
pub fn permitted(given: fleet.Fleet) -> List<Order> {
  var found: List<Order> = [[]]
  for _ in given.trailers {
    found = found.flat_map(start => orders.next_links(given, start).map(link => start + [link]))
  }

  found.sorted_by(links => (trailers_of(links), links.filter_map(link => link.dolly)))
}

// The trailers at these places in the file, on the dollies that a file without dolly names gets.
pub fn order(given: fleet.Fleet, trailers: [Int]) -> Order {
  permitted(given).first_where(found => trailers_of(found) == trailers)
    else panic("those trailers don't couple")
}

pub fn trailers_of(links: [Link]) -> List<Int> { links.map(link => link.trailer) }

// Whether the order has the draft's trailers, and whichever dollies it gives.
pub fn agrees(full: [Link], draft: [Link]) -> Bool {
  trailers_of(full) == trailers_of(draft)
    and draft.all(link => link.dolly is none or full.has(link))
}

pub fn train(given: fleet.Fleet, trailers: [Int]) -> Rig {
  rig.assemble(given, order(given, trailers))
}
