// The counts of a yard's dollies: whether there are enough for an order, and how many more it would
// take. What a dolly may carry is in overloads.stet.
import ./couplings { Link }
import ./fleet { Fleet, HitchKind, Trailer }

pub spec fn uses(order: [Link], dolly: Int) -> Int { order.count(link => link.dolly == dolly) }

pub spec fn is_in_stock(fleet: Fleet, order: [Link]) -> Bool {
  not fleet.has_yard()
    or every index, dolly in fleet.dollies { uses(order, index) <= (dolly.count else 1) }
}

// Whether the link needs another of a dolly that `start` has used up.
pub fn is_short(fleet: Fleet, start: [Link], link: Link) -> Bool {
  fleet.has_yard()
    and link.dolly is some(index)
    and start.count(used => used.dolly == index) >= fleet.dollies[index].stock()
}

// Returns the fewest dollies that the yard would need besides its stock to couple some order, loads
// aside. It's none if higher counts wouldn't do.
pub fn fewest_extra(fleet: Fleet, start: [Link] = []) -> Int? {
  if start.size == fleet.trailers.size { return 0 }

  var tried = List<(Text, (HitchKind, Text)?)>(), totals = List<Int>()
  for trailer in 0..fleet.trailers.size {
    // Trailers with the same ends need the same dollies, so it's enough to try one of them.
    ends = ends_of(fleet.trailers[trailer])
    if couplings.has_trailer(start, trailer) or tried.has(ends) { continue }
    tried.push(ends)

    // Dollies that fit the same coupling fit all the same ones, so any that's left is as good.
    fitting = couplings.fitting_links(fleet, start, trailer)
    link = fitting.min_by(way => is_short(fleet, start, way)) else continue
    behind = fewest_extra(fleet, start + [link]) else continue
    totals.push(behind + Int(is_short(fleet, start, link)))
  }

  totals.min()
}

fn ends_of(trailer: Trailer) -> (Text, (HitchKind, Text)?) {
  (trailer.kingpin, trailer.hitch.map(hitch => (hitch.kind, hitch.size)))
}
