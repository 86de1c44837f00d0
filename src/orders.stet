// Which orders the trailers and their dollies can be coupled in.
import ./fleet { Dolly, Fleet, Hitch, Trailer }

// A trailer and the dolly that carries it, as indexes into a fleet's lists. A trailer that couples
// directly has no dolly.
pub data Link { trailer: Int, dolly: Int? }

// From the front of the train to the back.
pub type Order = List<Link>

spec fn is_fifth_wheel_for(hitch: Hitch, trailer: Trailer) -> Bool {
  hitch.kind == :fifth_wheel and hitch.size == trailer.kingpin
}

spec fn dolly_joins(hitch: Hitch, dolly: Dolly, trailer: Trailer) -> Bool {
  hitch.kind == :drawbar and hitch.size == dolly.eye and is_fifth_wheel_for(dolly.hitch, trailer)
}

// If several dollies fit, the first in the file is used.
spec fn can_tow(fleet: Fleet, hitch: Hitch?, link: Link) -> Bool {
  tow = hitch else return false
  trailer = fleet.trailers.get(link.trailer) else return false
  index = link.dolly else return is_fifth_wheel_for(tow, trailer)
  fleet.dollies.get(index) is some(dolly)
    and dolly_joins(tow, dolly, trailer)
    and every earlier in 0..index { not dolly_joins(tow, fleet.dollies[earlier], trailer) }
}

spec fn hitch_ahead(fleet: Fleet, order: [Link], place: Int) -> Hitch? {
  if place == 0 { return fleet.truck.hitch }
  ahead = try order.get(place - 1)
  fleet.trailers.get(ahead.trailer)?.hitch
}

// Whether these links can start a train: no trailer is used twice, and each fits the hitch ahead.
spec fn can_start(fleet: Fleet, order: [Link]) -> Bool {
  (every i in 0..order.size {
    every j in 0..i { order[j].trailer != order[i].trailer }
  }) and every i in 0..order.size { can_tow(fleet, hitch_ahead(fleet, order, i), order[i]) }
}

pub spec fn is_permitted(fleet: Fleet, order: [Link]) -> Bool {
  order.size == fleet.trailers.size and can_start(fleet, order)
}

// Returns the ways that the trailer fits behind `start`.
fn couplings(fleet: Fleet, start: [Link], trailer: Int) -> List<Link> {
  require 0 <= trailer < fleet.trailers.size
  claim every link: Link {
    result.has(link)
      == (link.trailer == trailer and can_tow(fleet, hitch_ahead(fleet, start, start.size), link))
  }

  kingpin = fleet.trailers[trailer].kingpin
  hitch = if start.last() is some(last) {
    fleet.trailers[last.trailer].hitch else return []
  } else {
    fleet.truck.hitch
  }

  if hitch.kind == :fifth_wheel {
    return if hitch.size == kingpin { [Link { trailer, dolly: none }] } else { [] }
  }

  for index, dolly in fleet.dollies {
    if dolly.eye == hitch.size and dolly.hitch.size == kingpin {
      return [Link { trailer, dolly: index }]
    }
  }

  []
}

fn has_trailer(order: [Link], trailer: Int) -> Bool { order.any(link => link.trailer == trailer) }

fn next_links(fleet: Fleet, start: [Link]) -> List<Link> {
  proved require can_start(fleet, start)
  claim every link: Link { result.has(link) == can_start(fleet, start + [link]) }

  var links = List<Link>()
  for trailer in 0..fleet.trailers.size {
    if not has_trailer(start, trailer) { links.append(couplings(fleet, start, trailer)) }
  }

  links
}

// Returns every permitted order that begins with `start`.
fn completions(fleet: Fleet, start: [Link]) -> List<Order> {
  proved require can_start(fleet, start)
  claim every order in result { is_permitted(fleet, order) }
  claim every order: Order {
    if is_permitted(fleet, order) and start.is_prefix_of(order) { result.has(order) }
  }

  if start.size == fleet.trailers.size { return [copy start] }

  var found = List<Order>()
  for link in next_links(fleet, start) { found.append(completions(fleet, start + [link])) }
  found
}

pub fn permitted(fleet: Fleet) -> List<Order> {
  claim every order in result { is_permitted(fleet, order) }
  claim every order: Order {
    if is_permitted(fleet, order) { result.has(order) }
  }

  completions(fleet, [])
}

// No trailer is left in the yard, or needed in two places.
pub proof fn uses_each_trailer_once(fleet: Fleet, order: [Link], trailer: Int) {
  require is_permitted(fleet, order), 0 <= trailer < fleet.trailers.size
  claim order.map(link => link.trailer).count_of(trailer) == 1

  pigeonhole_in_range(order.map(link => link.trailer), index => index, 0, fleet.trailers.size)
}

pub spec fn has_names(fleet: Fleet, order: [Link], names: [Str]) -> Bool {
  order.size == names.size and every place, link in order {
    fleet.trailers.get(link.trailer) is some(trailer) and trailer.name == names[place]
  }
}

pub data Refusal { message: Text }

// Returns the order that the operator spelled out, if it's permitted.
pub fn named(fleet: Fleet, names: [Str]) -> Order {
  claim if succeeds {
    is_permitted(fleet, result) and has_names(fleet, result, names)
  }

  var order = Order()
  for name in names {
    trailer = fleet.trailers.find_where(known => known.name == name)
      else fail Refusal { message: "there's no trailer named \"{name}\"" }
    if has_trailer(order, trailer) { fail Refusal { message: "{name} is in the order twice" } }

    fitting = couplings(fleet, order, trailer)
    link = fitting.first()
      else fail Refusal { message: "{name} can't be coupled behind {last_name(fleet, order)}" }
    order.push(link)
  }

  if order.size != fleet.trailers.size {
    fail Refusal { message: "the order has to name all {fleet.trailers.size} trailers" }
  }

  order
}

fn last_name(fleet: Fleet, start: [Link]) -> Text {
  if start.last() is some(last) { "{fleet.trailers[last.trailer].name}" } else { "the truck" }
}

// Spells an order as `named` reads it, with commas.
pub fn spell(fleet: Fleet, order: [Link]) -> Text {
  order.map(link => fleet.trailers[link.trailer].name).join(",")
}
