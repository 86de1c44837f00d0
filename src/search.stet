// Finds the orders that `compare` drives. Of those that differ only in their alike dollies, it
// finds just the canonical one. alike.stet says what that is, and why no other is needed.
import ./alike { are_alike, are_equivalent, has_first_free, is_canonical }
import ./couplings { Link }
import ./fleet { Dolly, Fleet }
import ./orders { Order }
import ./overloads
import ./rig
import ./yard

// The canonical orders. Those that overload a dolly are only counted, since there can be many
// millions.
pub data Found { usable: List<Order>, overloaded: Int }

spec fn are_kinds_of(kinds: [Int], dollies: [Dolly]) -> Bool {
  kinds.size == dollies.size and every index, kind in kinds {
    0 <= kind <= index
      and are_alike(dollies[kind], dollies[index])
      and every earlier in 0..kind { not are_alike(dollies[earlier], dollies[index]) }
  }
}

fn is_like(one: Dolly, other: Dolly) -> Bool {
  claim result == are_alike(other, one)

  one == Dolly { ..other, name: one.name, count: one.count }
}

// Returns each dolly's kind, which is the place of the first in the file that's like it.
fn kinds_of(dollies: [Dolly]) -> List<Int> {
  claim are_kinds_of(result, dollies)

  dollies.map(dolly => {
    dollies.find_where(other => is_like(dolly, other)) else panic("a dolly is like itself")
  })
}

// Whether `start` has used up the dollies of this one's kind that are earlier in the file.
fn is_next_of_kind(fleet: Fleet, kinds: [Int], start: [Link], link: Link) -> Bool {
  claim if are_kinds_of(kinds, fleet.dollies) and orders.can_follow(fleet, start, link) {
    result == has_first_free(fleet, start, link)
  }

  index = link.dolly else return true
  for earlier in kinds[index]..index {
    if kinds[earlier] == kinds[index]
        and not yard.is_short(fleet, start, Link { ..link, dolly: earlier }) {
      return false
    }
  }

  true
}

// Returns the links that can follow `start` in a canonical order.
fn canonical_links(fleet: Fleet, kinds: [Int], start: [Link]) -> List<Link> {
  proved require are_kinds_of(kinds, fleet.dollies)
  claim every link: Link {
    result.has(link)
      == (orders.can_follow(fleet, start, link) and has_first_free(fleet, start, link))
  }

  claim every link: Link { result.count_of(link) <= 1 }

  orders.next_links(fleet, start).filter(link => is_next_of_kind(fleet, kinds, start, link))
}

spec fn completes(fleet: Fleet, start: [Link], order: [Link]) -> Bool {
  orders.is_permitted(fleet, order) and is_canonical(fleet, order) and start.is_prefix_of(order)
}

// Whether the order was weighed, and is in the list just if it overloads no dolly.
spec fn is_weighed(fleet: Fleet, order: [Link], usable: [Order]) -> Bool {
  not order.is_empty()
    and orders.is_permitted(fleet, order)
    and rig.assemble(fleet, order) returns _
    and usable.any(kept => kept == order)
      == overloads.is_within_limits(rig.assemble(fleet, order), fleet, order)
}

// Returns the canonical orders that begin with `start`.
fn completions(fleet: Fleet, kinds: [Int], start: [Link]) -> Found {
  proved require not fleet.trailers.is_empty() and are_kinds_of(kinds, fleet.dollies)
  proved require orders.is_start_of_order(fleet, start) and is_canonical(fleet, start)
  claim every order in result.usable { completes(fleet, start, order) }
  claim every order: Order { result.usable.count_of(order) <= 1 }
  claim every order: Order {
    if completes(fleet, start, order) { is_weighed(fleet, order, result.usable) }
  }

  if start.size == fleet.trailers.size {
    if overloads.find(fleet, start) is not none { return Found { usable: [], overloaded: 1 } }
    return Found { usable: [copy start], overloaded: 0 }
  }

  var found = Found { usable: [], overloaded: 0 }
  links = canonical_links(fleet, kinds, start)

  for at, link in links {
    invariant every order in found.usable {
      completes(fleet, start, order) and links[..at].has(order[start.size])
    }

    invariant every order: Order { found.usable.count_of(order) <= 1 }
    invariant every order: Order {
      if completes(fleet, start, order) and links[..at].has(order[start.size]) {
        is_weighed(fleet, order, found.usable)
      }
    }

    prove not links[..at].has(link)
    proof orders.one_more(fleet, start, link)
    behind = completions(fleet, kinds, start + [link])
    found.overloaded += behind.overloaded
    found.usable.append(take behind.usable)
  }

  found
}

// If a list has just the canonical orders that overload no dolly, each once, then it has one
// equivalent of every order that overloads none. alike.stet gives the steps.
proof fn is_listed_once(fleet: Fleet, usable: [Order], order: Order, train: rig.Rig) {
  require every listed in usable { completes(fleet, [], listed) }
  require every listed: Order { usable.count_of(listed) <= 1 }
  require every listed: Order {
    if completes(fleet, [], listed) { is_weighed(fleet, listed, usable) }
  }

  require orders.is_permitted(fleet, order), overloads.is_within_limits(train, fleet, order)
  require rig.is_train_of(train, fleet, order), rig.has_hitch_loads(train.bodies)
  claim usable.count(listed => are_equivalent(fleet, listed, order)) == 1

  canonical = alike.made_canonical(fleet, order, 0)
  prove is_weighed(fleet, canonical, usable)
  alike.equivalent_keeps_limits(fleet, canonical, order, rig.assemble(fleet, canonical), train)
  prove every listed in usable {
    if are_equivalent(fleet, listed, order) { listed == canonical }
  } by {
    alike.share_an_equivalent(fleet, listed, canonical, order)
    alike.canonical_orders_agree(fleet, listed, canonical, canonical.size)
  }

  count_same(usable, listed => are_equivalent(fleet, listed, order), listed => listed == canonical)
}

// The usable ones are sorted by all of their trailers' places in the file, and then by their
// dollies'.
pub fn find(fleet: Fleet) -> Found {
  require not fleet.trailers.is_empty()
  claim every order in result.usable {
    orders.is_permitted(fleet, order)
      and is_canonical(fleet, order)
      and overloads.is_within_limits(rig.assemble(fleet, order), fleet, order)
  }

  claim every order: Order {
    if orders.is_permitted(fleet, order)
        and rig.assemble(fleet, order) returns train
        and overloads.is_within_limits(train, fleet, order) {
      result.usable.count(listed => are_equivalent(fleet, listed, order)) == 1
    }
  }

  // Comparing dollies at each step of the search would be slow, so their kinds are found first.
  var found = completions(fleet, kinds_of(fleet.dollies), [])
  prove every order: Order {
    if orders.is_permitted(fleet, order)
        and rig.assemble(fleet, order) returns train
        and overloads.is_within_limits(train, fleet, order) {
      found.usable.count(listed => are_equivalent(fleet, listed, order)) == 1
    }
  } by {
    is_listed_once(fleet, found.usable, order, rig.assemble(fleet, order))
  }

  found.usable.sort_by(
    order => (order.map(link => link.trailer), order.filter_map(link => link.dolly))
  )
  found
}
