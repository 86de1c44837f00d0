// The example's vehicles with couplings of any kind and size, for tests with generated inputs.
import ./fleet { Fleet, Hitch, HitchKind }
import ./samples

pub type Fitting = large | small
pub data Ends { kingpin: Fitting, hitch: (HitchKind, Fitting)? }

// The triple, with other couplings. Its dolly has a large eye and a large fifth wheel.
pub fn with_ends(ends: [Ends]) -> Fleet {
  var given = samples.triple()
  given.truck.hitch.size = "large"
  given.dollies[0].eye = "large"
  given.dollies[0].hitch.size = "large"
  for index, end in ends {
    given.trailers[index].kingpin = end.kingpin.name
    given.trailers[index].hitch =
      end.hitch.map(((kind, size)) => Hitch { kind, size: size.name, at_m: 10.0 })
  }

  given
}

type UpToThree = Int where 0 <= it <= 3
pub data DollyEnds { eye: Fitting, plate: Fitting, count: UpToThree }

// Three trailers with these ends, and a yard of dollies that are named a, b and c.
pub fn with_yard(truck: HitchKind, ends: [Ends], stock: [DollyEnds]) -> Fleet {
  var given = with_ends(ends)
  given.truck.hitch.kind = truck
  given.dollies = samples.yard([("a", 0), ("b", 0), ("c", 0)]).dollies
  for index, dolly in stock {
    given.dollies[index].eye = dolly.eye.name
    given.dollies[index].hitch.size = dolly.plate.name
    given.dollies[index].count = dolly.count
  }

  given
}
