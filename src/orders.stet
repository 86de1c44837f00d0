// Which orders can be coupled: those that use each trailer once, with couplings that fit, and no
// more dollies than the yard has.
import ./couplings { Link, fits, has_trailer, hitch_ahead }
import ./fleet { Fleet }
import ./yard

// From the front of the train to the back.
pub type Order = List<Link>

// Why an order that was typed can't be driven.
pub data Refusal { message: Text }

// Whether these links can start a train: no trailer is used twice, each fits the hitch ahead, and
// there are enough dollies.
pub spec fn is_start_of_order(fleet: Fleet, order: [Link]) -> Bool {
  (every i in 0..order.size {
    every j in 0..i { order[j].trailer != order[i].trailer }
  })
    and every i in 0..order.size { fits(fleet, hitch_ahead(fleet, order, i), order[i]) }
    and yard.is_in_stock(fleet, order)
}

// Whether the order can be coupled, whatever its loads.
pub spec fn is_permitted(fleet: Fleet, order: [Link]) -> Bool {
  order.size == fleet.trailers.size and is_start_of_order(fleet, order)
}

// A link can be added to the start of a train just if it can follow that.
pub proof fn one_more(fleet: Fleet, start: [Link], link: Link) {
  require is_start_of_order(fleet, start)
  claim is_start_of_order(fleet, start + [link]) == can_follow(fleet, start, link)
}

pub spec fn can_follow(fleet: Fleet, start: [Link], link: Link) -> Bool {
  (every used in start { used.trailer != link.trailer })
    and fits(fleet, hitch_ahead(fleet, start, start.size), link)
    and if fleet.has_yard() and link.dolly is some(index) {
      yard.uses(start, index) < (fleet.dollies[index].count else 1)
    }
}

pub proof fn each_follows(fleet: Fleet, order: [Link], place: Int) {
  claim if is_permitted(fleet, order) and 0 <= place < order.size {
    can_follow(fleet, order[..place], order[place])
  }
}

pub fn next_links(fleet: Fleet, start: [Link]) -> List<Link> {
  claim every link: Link { result.has(link) == can_follow(fleet, start, link) }
  claim every link: Link { result.count_of(link) <= 1 }

  var links = List<Link>()
  for trailer in 0..fleet.trailers.size {
    invariant every link: Link {
      links.has(link)
        == (link.trailer < trailer
          and not has_trailer(start, link.trailer)
          and fits(fleet, hitch_ahead(fleet, start, start.size), link))
    }

    invariant every link: Link { links.count_of(link) <= 1 }

    if not has_trailer(start, trailer) {
      links.append(couplings.fitting_links(fleet, start, trailer))
    }
  }

  links.filter(link => not yard.is_short(fleet, start, link))
}

// No trailer is left in the yard, or needed in two places.
pub proof fn uses_each_trailer_once(fleet: Fleet, order: [Link], trailer: Int) {
  require is_permitted(fleet, order), 0 <= trailer < fleet.trailers.size
  claim order.map(link => link.trailer).count_of(trailer) == 1

  pigeonhole_in_range(order.map(link => link.trailer), index => index, 0, fleet.trailers.size)
}
