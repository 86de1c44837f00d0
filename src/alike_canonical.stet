// Why each permitted order is equivalent to just one that's canonical: steps 1 and 4 in alike.stet.
part of alike

spec fn is_canonical_to(fleet: Fleet, order: [Link], count: Int) -> Bool {
  every place, link in order {
    if place < count { has_first_free(fleet, order[..place], link) }
  }
}

// Puts an alike dolly that's still free at this place. If the order has that one farther back, the
// two trade places.
spec fn traded(fleet: Fleet, order: [Link], place: Int, free: Int) -> [Link] {
  require orders.is_permitted(fleet, order), 0 <= place < order.size, order[place].dolly != free
  require are_equivalent_links(fleet, Link { ..order[place], dolly: free }, order[place])
  require orders.can_follow(fleet, order[..place], Link { ..order[place], dolly: free })
  claim are_equivalent(fleet, result, order)
  claim result[..place] == order[..place] and result[place].dolly == free
  claim orders.is_permitted(fleet, result)

  proof orders.each_follows(fleet, order, place)
  prove fleet.has_yard()

  moved = order.with_item_at(place, Link { ..order[place], dolly: free })
  behind = order[place..].find_where(link => link.dolly == free) else {
    prove yard.uses(order, free) == yard.uses(order[..place], free)
    prove yard.is_in_stock(fleet, moved)
    return moved
  }

  swapped =
    moved.with_item_at(place + behind, Link { ..order[place + behind], dolly: order[place].dolly })

  prove yard.is_in_stock(fleet, swapped)
  prove are_equivalent_links(fleet, swapped[place], order[place])
  prove are_equivalent_links(fleet, swapped[place + behind], order[place + behind])
  prove every link in order { are_equivalent_links(fleet, link, link) }
  swapped
}

// The canonical equivalent of an order that's canonical already ahead of `place`.
pub spec fn made_canonical(fleet: Fleet, order: [Link], place: Int) -> [Link] {
  require orders.is_permitted(fleet, order),
    0 <= place <= order.size,
    is_canonical_to(fleet, order, place)
  decreases (order.size - place, order.get(place)?.dolly else 0)
  claim orders.is_permitted(fleet, result)
  claim is_canonical(fleet, result)
  claim are_equivalent(fleet, result, order)

  link = order.get(place) else return order
  index = link.dolly else return made_canonical(fleet, order, place + 1)
  free = range_list(0, index).first_where(earlier => {
    are_alike(fleet.dollies[earlier], fleet.dollies[index])
      and orders.can_follow(fleet, order[..place], Link { ..link, dolly: earlier })
  }) else return made_canonical(fleet, order, place + 1)

  made_canonical(fleet, traded(fleet, order, place, free), place)
}

// Two equivalent orders that are both canonical can't differ, since the later dolly wouldn't be the
// first that's free.
pub proof fn canonical_orders_agree(fleet: Fleet, one: [Link], other: [Link], count: Int) {
  require orders.is_permitted(fleet, one), orders.is_permitted(fleet, other)
  require is_canonical(fleet, one), is_canonical(fleet, other)
  require are_equivalent(fleet, one, other), 0 <= count <= one.size
  claim one[..count] == other[..count]

  if count > 0 {
    canonical_orders_agree(fleet, one, other, count - 1)
    orders.each_follows(fleet, one, count - 1)
    orders.each_follows(fleet, other, count - 1)
    prove has_first_free(fleet, one[..count - 1], one[count - 1])
    prove has_first_free(fleet, other[..count - 1], other[count - 1])
    prove one[count - 1] == other[count - 1]
  }
}
