// Which orders the trailers and their dollies can be coupled in.
import ./fleet { Dolly, Fleet, Hitch, HitchKind, Trailer, are_alike }

// A trailer and the dolly that carries it, as indexes into a fleet's lists. A trailer that couples
// directly has no dolly.
pub data Link { trailer: Int, dolly: Int? }

// From the front of the train to the back.
pub type Order = List<Link>

// Why an order that was typed can't be driven.
pub data Refusal { message: Text }

spec fn is_fifth_wheel_for(hitch: Hitch, trailer: Trailer) -> Bool {
  hitch.kind == :fifth_wheel and hitch.size == trailer.kingpin
}

spec fn dolly_joins(hitch: Hitch, dolly: Dolly, trailer: Trailer) -> Bool {
  hitch.kind == :drawbar and hitch.size == dolly.eye and is_fifth_wheel_for(dolly.hitch, trailer)
}

// Any of a yard's dollies that fits may be used. Of dollies without names, only the first is.
pub spec fn fits(fleet: Fleet, hitch: Hitch?, link: Link) -> Bool {
  tow = hitch else return false
  trailer = fleet.trailers.get(link.trailer) else return false
  index = link.dolly else return is_fifth_wheel_for(tow, trailer)
  fleet.dollies.get(index) is some(dolly)
    and dolly_joins(tow, dolly, trailer)
    and (fleet.has_yard()
      or every earlier in 0..index { not dolly_joins(tow, fleet.dollies[earlier], trailer) })
}

pub spec fn hitch_ahead(fleet: Fleet, order: [Link], place: Int) -> Hitch? {
  if place == 0 { return fleet.truck.hitch }
  ahead = try order.get(place - 1)
  fleet.trailers.get(ahead.trailer)?.hitch
}

pub spec fn uses(order: [Link], dolly: Int) -> Int { order.count(link => link.dolly == dolly) }

pub spec fn is_in_stock(fleet: Fleet, order: [Link]) -> Bool {
  not fleet.has_yard()
    or every index, dolly in fleet.dollies { uses(order, index) <= (dolly.count else 1) }
}

// Whether these links can start a train: no trailer is used twice, each fits the hitch ahead, and
// there are enough dollies.
pub spec fn is_start_of_order(fleet: Fleet, order: [Link]) -> Bool {
  (every i in 0..order.size {
    every j in 0..i { order[j].trailer != order[i].trailer }
  })
    and every i in 0..order.size { fits(fleet, hitch_ahead(fleet, order, i), order[i]) }
    and is_in_stock(fleet, order)
}

// Whether the order can be coupled, whatever its loads.
pub spec fn is_permitted(fleet: Fleet, order: [Link]) -> Bool {
  order.size == fleet.trailers.size and is_start_of_order(fleet, order)
}

// Whether the two links have the same trailer, on alike dollies or on none.
pub spec fn is_same_link(fleet: Fleet, one: Link, other: Link) -> Bool {
  if one.trailer != other.trailer { return false }
  index = one.dolly else return other.dolly is none
  other_index = other.dolly else return false
  fleet.dollies.get(index) is some(dolly)
    and fleet.dollies.get(other_index) is some(other_dolly)
    and are_alike(dolly, other_dolly)
}

// Whether the two orders differ only in which alike dolly goes where.
pub spec fn is_same_train(fleet: Fleet, one: [Link], other: [Link]) -> Bool {
  one.size == other.size and every place, link in one { is_same_link(fleet, link, other[place]) }
}

// Returns the ways that the trailer fits behind `start`, whether or not their dollies are in stock.
pub fn couplings(fleet: Fleet, start: [Link], trailer: Int) -> List<Link> {
  require 0 <= trailer < fleet.trailers.size
  claim every link: Link {
    result.has(link)
      == (link.trailer == trailer and fits(fleet, hitch_ahead(fleet, start, start.size), link))
  }

  claim every link: Link { result.count_of(link) <= 1 }

  kingpin = fleet.trailers[trailer].kingpin
  hitch = if start.last() is some(last) {
    fleet.trailers[last.trailer].hitch else return []
  } else {
    fleet.truck.hitch
  }

  if hitch.kind == :fifth_wheel {
    return if hitch.size == kingpin { [Link { trailer, dolly: none }] } else { [] }
  }

  var links = List<Link>()
  for index, dolly in fleet.dollies {
    invariant fleet.has_yard() or every earlier in 0..index {
      not dolly_joins(hitch, fleet.dollies[earlier], fleet.trailers[trailer])
    }

    invariant every link: Link {
      links.has(link)
        == (link.trailer == trailer
          and link.dolly is some(used)
          and used < index
          and fits(fleet, hitch, link))
    }

    if dolly.eye == hitch.size and dolly.hitch.size == kingpin {
      links.push(Link { trailer, dolly: index })
      if not fleet.has_yard() { break }
    }
  }

  links
}

pub fn has_trailer(order: [Link], trailer: Int) -> Bool {
  order.any(link => link.trailer == trailer)
}

// Whether the link needs another of a dolly that `start` has used up.
pub fn is_short(fleet: Fleet, start: [Link], link: Link) -> Bool {
  fleet.has_yard()
    and link.dolly is some(index)
    and start.count(used => used.dolly == index) >= fleet.dollies[index].stock()
}

// A link can be added to the start of a train just if it can follow that.
pub proof fn one_more(fleet: Fleet, start: [Link], link: Link) {
  require is_start_of_order(fleet, start)
  claim is_start_of_order(fleet, start + [link]) == can_follow(fleet, start, link)
}

pub spec fn can_follow(fleet: Fleet, start: [Link], link: Link) -> Bool {
  (every used in start { used.trailer != link.trailer })
    and fits(fleet, hitch_ahead(fleet, start, start.size), link)
    and if fleet.has_yard() and link.dolly is some(index) {
      uses(start, index) < (fleet.dollies[index].count else 1)
    }
}

pub proof fn each_follows(fleet: Fleet, order: [Link], place: Int) {
  claim if is_permitted(fleet, order) and 0 <= place < order.size {
    can_follow(fleet, order[..place], order[place])
  }
}

pub fn next_links(fleet: Fleet, start: [Link]) -> List<Link> {
  claim every link: Link { result.has(link) == can_follow(fleet, start, link) }
  claim every link: Link { result.count_of(link) <= 1 }

  var links = List<Link>()
  for trailer in 0..fleet.trailers.size {
    invariant every link: Link {
      links.has(link)
        == (link.trailer < trailer
          and not has_trailer(start, link.trailer)
          and fits(fleet, hitch_ahead(fleet, start, start.size), link))
    }

    invariant every link: Link { links.count_of(link) <= 1 }

    if not has_trailer(start, trailer) { links.append(couplings(fleet, start, trailer)) }
  }

  links.filter(link => not is_short(fleet, start, link))
}

// Returns the fewest dollies that the yard would need besides its stock to couple some order, loads
// aside. It's none if higher counts wouldn't do.
pub fn fewest_extra(fleet: Fleet, start: [Link] = []) -> Int? {
  if start.size == fleet.trailers.size { return 0 }

  var tried = List<(Text, (HitchKind, Text)?)>(), totals = List<Int>()
  for trailer in 0..fleet.trailers.size {
    // Trailers with the same ends need the same dollies, so it's enough to try one of them.
    ends = ends_of(fleet.trailers[trailer])
    if has_trailer(start, trailer) or tried.has(ends) { continue }
    tried.push(ends)

    // Dollies that fit the same coupling fit all the same ones, so any that's left is as good.
    fitting = couplings(fleet, start, trailer)
    link = fitting.min_by(way => is_short(fleet, start, way)) else continue
    behind = fewest_extra(fleet, start + [link]) else continue
    totals.push(behind + Int(is_short(fleet, start, link)))
  }

  totals.min()
}

fn ends_of(trailer: Trailer) -> (Text, (HitchKind, Text)?) {
  (trailer.kingpin, trailer.hitch.map(hitch => (hitch.kind, hitch.size)))
}

// No trailer is left in the yard, or needed in two places.
pub proof fn uses_each_trailer_once(fleet: Fleet, order: [Link], trailer: Int) {
  require is_permitted(fleet, order), 0 <= trailer < fleet.trailers.size
  claim order.map(link => link.trailer).count_of(trailer) == 1

  pigeonhole_in_range(order.map(link => link.trailer), index => index, 0, fleet.trailers.size)
}
