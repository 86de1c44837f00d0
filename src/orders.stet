// Which orders the trailers can be coupled in.
import ./fleet { Dolly, Fleet, Hitch, Trailer }

// Indexes into a fleet's trailers, from the front of the train to the back.
pub type Order = List<Int>

pub type Coupling = direct | through(Dolly)

spec fn is_fifth_wheel_for(hitch: Hitch, trailer: Trailer) -> Bool {
  hitch.kind == :fifth_wheel and hitch.size == trailer.kingpin
}

spec fn dolly_joins(hitch: Hitch, dolly: Dolly, trailer: Trailer) -> Bool {
  hitch.kind == :drawbar and hitch.size == dolly.eye and is_fifth_wheel_for(dolly.hitch, trailer)
}

// If several dollies fit, the first in the file is used.
pub spec fn first_dolly(hitch: Hitch, trailer: Trailer, dollies: [Dolly]) -> Dolly? {
  dollies[try dollies.find_where(dolly => dolly_joins(hitch, dolly, trailer))]
}

spec fn can_tow(hitch: Hitch?, trailer: Trailer, dollies: [Dolly]) -> Bool {
  hitch is some(tow)
    and (is_fifth_wheel_for(tow, trailer) or dollies.any(dolly => dolly_joins(tow, dolly, trailer)))
}

// Whether these trailers can start a train: none is used twice, and each fits the hitch ahead.
spec fn can_start(fleet: Fleet, order: [Int]) -> Bool {
  (every i in 0..order.size { 0 <= order[i] < fleet.trailers.size })
    and (every i in 0..order.size {
      every j in 0..i { order[j] != order[i] }
    })
    and (order.size == 0 or can_tow(fleet.truck.hitch, fleet.trailers[order[0]], fleet.dollies))
    and every i in 1..order.size {
      can_tow(fleet.trailers[order[i - 1]].hitch, fleet.trailers[order[i]], fleet.dollies)
    }
}

pub spec fn is_permitted(fleet: Fleet, order: [Int]) -> Bool {
  order.size == fleet.trailers.size and can_start(fleet, order)
}

// Returns how the trailer joins the hitch, or none if it can't.
pub fn coupling(hitch: Hitch, trailer: Trailer, dollies: [Dolly]) -> Coupling? {
  claim (result is not none) == can_tow(hitch, trailer, dollies)
  claim if result is some(:direct) { is_fifth_wheel_for(hitch, trailer) }
  claim if result is some(:through(dolly)) { dolly_joins(hitch, dolly, trailer) }
  claim if result is some(:through(dolly)) {
    first_dolly(hitch, trailer, dollies) is some(first) and identical(dolly, first)
  }

  match hitch.kind {
    :fifth_wheel => if hitch.size == trailer.kingpin { :direct } else { none }
    :drawbar => :through(
      try dollies.first_where(
        dolly => dolly.eye == hitch.size and dolly.hitch.size == trailer.kingpin
      )
    )
  }
}

fn can_follow(fleet: Fleet, start: [Int], next: Int) -> Bool {
  require 0 <= next < fleet.trailers.size
  proved require can_start(fleet, start)
  claim result == can_start(fleet, start + [next])

  hitch: Hitch? = if start.last() is some(last) {
    fleet.trailers[last].hitch
  } else {
    fleet.truck.hitch
  }

  not start.has(next)
    and hitch is some(tow)
    and coupling(tow, fleet.trailers[next], fleet.dollies) is not none
}

// Returns every permitted order that begins with `start`.
fn completions(fleet: Fleet, start: [Int]) -> List<Order> {
  proved require can_start(fleet, start)
  claim every order in result { is_permitted(fleet, order) }
  claim every order: Order {
    if is_permitted(fleet, order) and start.is_prefix_of(order) { result.has(order) }
  }

  if start.size == fleet.trailers.size { return [copy start] }

  var found = List<Order>()
  for next in 0..fleet.trailers.size {
    invariant every order: Order {
      if is_permitted(fleet, order) and start.is_prefix_of(order) and order[start.size] < next {
        found.has(order)
      }
    }

    if can_follow(fleet, start, next) { found.append(completions(fleet, start + [next])) }
  }

  found
}

pub fn permitted(fleet: Fleet) -> List<Order> {
  claim every order in result { is_permitted(fleet, order) }
  claim every order: Order {
    if is_permitted(fleet, order) { result.has(order) }
  }

  completions(fleet, [])
}

// No trailer is left in the yard, or needed in two places.
pub proof fn uses_each_trailer_once(fleet: Fleet, order: [Int], trailer: Int) {
  require is_permitted(fleet, order), 0 <= trailer < fleet.trailers.size
  claim order.count_of(trailer) == 1

  pigeonhole_in_range(order, index => index, 0, fleet.trailers.size)
}

pub spec fn has_names(fleet: Fleet, order: [Int], names: [Str]) -> Bool {
  order.size == names.size and every place, index in order {
    fleet.trailers.get(index) is some(trailer) and trailer.name == names[place]
  }
}

pub data Refusal { message: Text }

// Returns the order that the operator spelled out, if it's permitted.
pub fn named(fleet: Fleet, names: [Str]) -> Order {
  claim if succeeds {
    is_permitted(fleet, result) and has_names(fleet, result, names)
  }

  var order = Order()
  for name in names {
    next = fleet.trailers.find_where(trailer => trailer.name == name)
      else fail Refusal { message: "there's no trailer named \"{name}\"" }
    if order.has(next) { fail Refusal { message: "{name} is in the order twice" } }
    if not can_follow(fleet, order, next) {
      ahead = if order.last() is some(last) { "{fleet.trailers[last].name}" } else { "the truck" }
      fail Refusal { message: "{name} can't be coupled behind {ahead}" }
    }

    order.push(next)
  }

  if order.size != fleet.trailers.size {
    fail Refusal { message: "the order has to name all {fleet.trailers.size} trailers" }
  }

  order
}

// Spells an order as `named` reads it, with commas.
pub fn spell(fleet: Fleet, order: [Int]) -> Text {
  order.map(index => fleet.trailers[index].name).join(",")
}
