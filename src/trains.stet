// The different trains that a fleet can make. Orders that differ only in which alike dolly goes
// where are spellings of one train.
import ./fleet { Dolly, Fleet }
import ./orders { Link, Order }

spec fn are_alike(one: Dolly, other: Dolly) -> Bool {
  one.max_load_kg == other.max_load_kg
    and one.eye == other.eye
    and one.axles_m == other.axles_m
    and one.tare == other.tare
    and one.hitch == other.hitch
    and one.wheels == other.wheels
}

// Whether no dolly that's like the link's, and earlier in the file, could take its place.
spec fn has_first_free(fleet: Fleet, start: [Link], link: Link) -> Bool {
  index = link.dolly else return true
  fleet.dollies.get(index) is some(dolly) and every earlier in 0..index {
    if are_alike(fleet.dollies[earlier], dolly) {
      not orders.can_follow(fleet, start, Link { ..link, dolly: earlier })
    }
  }
}

pub spec fn is_first_spelling(fleet: Fleet, order: [Link]) -> Bool {
  every place, link in order { has_first_free(fleet, order[..place], link) }
}

// Returns each dolly's kind, which is the place of the first in the file that's like it.
fn kinds_of(dollies: [Dolly]) -> List<Int> {
  dollies.map(dolly => {
    dollies.find_where(other => dolly.is_like(other)) else panic("a dolly is like itself")
  })
}

// Whether `start` has used up the dollies of this one's kind that are earlier in the file.
fn is_next_of_kind(fleet: Fleet, kinds: [Int], start: [Link], link: Link) -> Bool {
  index = link.dolly else return true
  for earlier in kinds[index]..index {
    if kinds[earlier] == kinds[index]
        and not orders.is_short(fleet, start, Link { ..link, dolly: earlier }) {
      return false
    }
  }

  true
}

// Returns the first spellings that begin with `start`.
fn completions(fleet: Fleet, kinds: [Int], start: [Link]) -> List<Order> {
  proved require orders.can_start(fleet, start)
  claim every order in result { orders.is_permitted(fleet, order) }
  claim every order: Order {
    if orders.is_permitted(fleet, order)
        and is_first_spelling(fleet, order)
        and start.is_prefix_of(order) {
      result.has(order)
    }
  }

  if start.size == fleet.trailers.size { return [copy start] }

  var found = List<Order>()
  links = orders.next_links(fleet, start).filter(link => is_next_of_kind(fleet, kinds, start, link))

  for at, link in links {
    invariant every order: Order {
      if orders.is_permitted(fleet, order)
          and is_first_spelling(fleet, order)
          and start.is_prefix_of(order)
          and links[..at].has(order[start.size]) {
        found.has(order)
      }
    }

    proof orders.one_more(fleet, start, link)
    found.append(completions(fleet, kinds, start + [link]))
  }

  found
}

// Returns each train in its first spelling. They're sorted by all of their trailers' places in the
// file, and then by their dollies'.
pub fn find(fleet: Fleet) -> List<Order> {
  claim every order in result { orders.is_permitted(fleet, order) }
  claim every order: Order {
    if orders.is_permitted(fleet, order) and is_first_spelling(fleet, order) { result.has(order) }
  }

  completions(fleet, kinds_of(fleet.dollies), [])
    .sorted_by(order => (order.map(link => link.trailer), order.filter_map(link => link.dolly)))
}
