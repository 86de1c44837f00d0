// How one trailer can be hitched behind the vehicle ahead: directly, or on a dolly that fits both.
import ./fleet { Dolly, Fleet, Hitch, Trailer }

// A trailer and the dolly that carries it, as indexes into a fleet's lists. A trailer that couples
// directly has no dolly.
pub data Link { trailer: Int, dolly: Int? }

spec fn is_fifth_wheel_for(hitch: Hitch, trailer: Trailer) -> Bool {
  hitch.kind == :fifth_wheel and hitch.size == trailer.kingpin
}

spec fn dolly_joins(hitch: Hitch, dolly: Dolly, trailer: Trailer) -> Bool {
  hitch.kind == :drawbar and hitch.size == dolly.eye and is_fifth_wheel_for(dolly.hitch, trailer)
}

// Any of a yard's dollies that fits may be used. Of dollies without names, only the first is.
pub spec fn fits(fleet: Fleet, hitch: Hitch?, link: Link) -> Bool {
  tow = hitch else return false
  trailer = fleet.trailers.get(link.trailer) else return false
  index = link.dolly else return is_fifth_wheel_for(tow, trailer)
  fleet.dollies.get(index) is some(dolly)
    and dolly_joins(tow, dolly, trailer)
    and (fleet.has_yard()
      or every earlier in 0..index { not dolly_joins(tow, fleet.dollies[earlier], trailer) })
}

pub spec fn hitch_ahead(fleet: Fleet, order: [Link], place: Int) -> Hitch? {
  if place == 0 { return fleet.truck.hitch }
  ahead = try order.get(place - 1)
  fleet.trailers.get(ahead.trailer)?.hitch
}

// Returns the ways that the trailer fits behind `start`, whether or not their dollies are in stock.
pub fn fitting_links(fleet: Fleet, start: [Link], trailer: Int) -> List<Link> {
  require 0 <= trailer < fleet.trailers.size
  claim every link: Link {
    result.has(link)
      == (link.trailer == trailer and fits(fleet, hitch_ahead(fleet, start, start.size), link))
  }

  claim every link: Link { result.count_of(link) <= 1 }

  kingpin = fleet.trailers[trailer].kingpin
  hitch = if start.last() is some(last) {
    fleet.trailers[last.trailer].hitch else return []
  } else {
    fleet.truck.hitch
  }

  if hitch.kind == :fifth_wheel {
    return if hitch.size == kingpin { [Link { trailer, dolly: none }] } else { [] }
  }

  var links = List<Link>()
  for index, dolly in fleet.dollies {
    invariant fleet.has_yard() or every earlier in 0..index {
      not dolly_joins(hitch, fleet.dollies[earlier], fleet.trailers[trailer])
    }

    invariant every link: Link {
      links.has(link)
        == (link.trailer == trailer
          and link.dolly is some(used)
          and used < index
          and fits(fleet, hitch, link))
    }

    if dolly.eye == hitch.size and dolly.hitch.size == kingpin {
      links.push(Link { trailer, dolly: index })
      if not fleet.has_yard() { break }
    }
  }

  links
}

pub fn has_trailer(order: [Link], trailer: Int) -> Bool {
  order.any(link => link.trailer == trailer)
}
