// Puts in the dollies that the operator left out of an order.
import ./couplings { Link, fits, hitch_ahead }
import ./fleet { Fleet }
import ./orders { Order, Refusal }
import ./overloads
import ./rig
import ./spelling { Draft }
import ./yard

// Whether the order has the draft's trailers, and the dollies that it names, in the same places.
pub spec fn keeps(order: [Link], draft: [Link]) -> Bool {
  order.size == draft.size and every place, link in draft {
    order[place].trailer == link.trailer
      and if link.dolly is not none { order[place].dolly == link.dolly }
  }
}

// Returns the first way to fill in the draft that keeps to the yard's counts and limits. A trailer
// nearer the front chooses first, and prefers a dolly that's earlier in the file.
pub fn fill(fleet: Fleet, draft: [Link]) -> Order {
  proved require spelling.is_draft(fleet, draft)
  claim if succeeds {
    keeps(result, draft)
      and orders.is_permitted(fleet, result)
      and overloads.is_within_limits(rig.assemble(fleet, result), fleet, result)
  }

  // An order that names all of its dollies is left as it is, and refused just if it overloads one.
  claim if orders.is_permitted(fleet, draft) {
    succeeds == overloads.is_within_limits(rig.assemble(fleet, draft), fleet, draft)
      and if succeeds { result == draft }
  }

  first = first_in_stock(fleet, draft)
  overloads.refuse_overload(fleet, first) catch e {
    if first == draft { fail e }
    return first_within_limits(fleet, draft, 0) else fail Refusal {
      message: "{e.message}. That's in {spelling.spell(fleet, first)},"
        + " and no other way to fill in the order avoids an overload",
    }
  }

  first
}

// Whether this is a draft whose first `count` trailers have all the dollies that they need.
spec fn is_filled_to(fleet: Fleet, draft: [Link], count: Int) -> Bool {
  spelling.is_draft(fleet, draft)
    and 0 <= count <= draft.size
    and every i in 0..count { fits(fleet, hitch_ahead(fleet, draft, i), draft[i]) }
}

spec fn is_option(fleet: Fleet, draft: [Link], place: Int, link: Link) -> Bool {
  draft.get(place) is some(given)
    and link.trailer == given.trailer
    and fits(fleet, hitch_ahead(fleet, draft, place), link)
    and (link == given
      or (given.dolly is none
        and link.dolly is some(index)
        and yard.uses(draft, index) < (fleet.dollies[index].count else 1)))
}

// Returns the links that could take this place in the draft, in the file's order. A dolly that the
// draft has anywhere isn't free for another place.
fn options(fleet: Fleet, draft: [Link], place: Int) -> List<Link> {
  proved require spelling.is_draft(fleet, draft)
  claim every link in result { is_option(fleet, draft, place, link) }
  claim if orders.is_permitted(fleet, draft) { result.first() == draft[place] }

  link = draft[place]
  if link.dolly is not none { return [link] }
  couplings.fitting_links(fleet, draft[..place], link.trailer)
    .filter(way => not yard.is_short(fleet, draft, way))
}

fn with_link(fleet: Fleet, draft: [Link], place: Int, link: Link) -> Draft {
  proved require is_filled_to(fleet, draft, place) and is_option(fleet, draft, place, link)
  claim is_filled_to(fleet, result, place + 1)

  var next: Draft = copy draft
  next[place] = link
  next
}

// Dollies that fit the same coupling fit all the same ones. So, loads aside, no choice here could
// leave more for the trailers behind.
fn first_in_stock(fleet: Fleet, draft: [Link]) -> Order {
  proved require spelling.is_draft(fleet, draft)
  claim if succeeds { keeps(result, draft) and orders.is_permitted(fleet, result) }
  claim if orders.is_permitted(fleet, draft) { succeeds and result == draft }

  var order: Order = copy draft
  for place, link in draft {
    invariant keeps(order, draft) and is_filled_to(fleet, order, place)
    invariant if orders.is_permitted(fleet, draft) { order == draft }

    way = options(fleet, order, place).first() else fail Refusal {
      message: "the yard has no dolly left for {fleet.trailers[link.trailer].name}",
    }

    order = with_link(fleet, order, place, way)
  }

  order
}

// The places ahead of `place` are filled in already. A dolly's load depends on the dollies behind
// it, and a trailer behind may need this one's first choice, so a choice may have to be undone.
fn first_within_limits(fleet: Fleet, draft: [Link], place: Int) -> Order? {
  proved require is_filled_to(fleet, draft, place)
  claim if result is some(order) {
    keeps(order, draft)
      and orders.is_permitted(fleet, order)
      and overloads.is_within_limits(rig.assemble(fleet, order), fleet, order)
  }

  if place == draft.size {
    return if overloads.find(fleet, draft) is none { copy draft } else { none }
  }

  // Without these two shortcuts, a large yard would take hours.
  ways = try bearable_options(fleet, draft)
  if not has_enough_dollies(fleet, ways) { return none }

  for link in ways[place] {
    next = with_link(fleet, draft, place, link)
    if first_within_limits(fleet, next, place + 1) is some(order) { return order }
  }

  none
}

// Returns each place's options, without the dollies that would be overloaded whatever went behind
// them. It's none if that leaves a place with no option.
fn bearable_options(fleet: Fleet, draft: [Link]) -> List<List<Link>>? {
  proved require spelling.is_draft(fleet, draft)
  claim if result is some(ways) {
    every place, links in ways {
      every link in links { is_option(fleet, draft, place, link) }
    }
  }

  var ways = List.filled_by(draft.size, place => options(fleet, draft, place))

  // Loads pass forward by levers, so the two extremes on a hitch give the two at the pivot.
  var on_hitch_n = [0.0, 0.0]
  for place, link in reverse draft {
    on_kingpin_n =
      extremes(on_hitch_n.map(load_n => rig.kingpin_load_n(fleet.trailers[link.trailer], load_n)))
    ways[place].retain(way => {
      index = way.dolly else return true
      overloads.can_carry(fleet.dollies[index], on_kingpin_n[0])
    })

    if ways[place].is_empty() { return none }
    on_hitch_n = extremes(ways[place].flat_map(way => on_kingpin_n.map(load_n => {
      index = way.dolly else return load_n
      rig.eye_load_n(fleet.dollies[index], load_n)
    })))
  }

  ways
}

// Returns the least and the most.
fn extremes(loads_n: [F64]) -> [F64; 2] {
  require not loads_n.is_empty()

  sorted = loads_n.sorted_by(load_n => load_n)
  [sorted[0], sorted[sorted.size - 1]]
}

// Whether each place's dollies are enough for all the places that can take no others.
fn has_enough_dollies(fleet: Fleet, ways: [List<Link>]) -> Bool {
  needs = ways
    .map(links => Set.of(links.filter_map(link => link.dolly)))
    .filter(need => not need.is_empty())
  needs.all(pool => {
    needs.count(need => pool.has_all(need))
      <= pool.keys().sum(index => Int(fleet.dollies[index].stock()))
  })
}
