// Why each train has just one first spelling. Only claims use this.
part of trains

import ./couplings
import ./yard

spec fn is_first_to(fleet: Fleet, order: [Link], count: Int) -> Bool {
  every place, link in order {
    if place < count { has_first_free(fleet, order[..place], link) }
  }
}

// Two first spellings of one train can't differ, since the later dolly wouldn't be the first free.
proof fn first_spellings_agree(fleet: Fleet, one: [Link], other: [Link], count: Int) {
  require orders.is_permitted(fleet, one), orders.is_permitted(fleet, other)
  require is_first_spelling(fleet, one), is_first_spelling(fleet, other)
  require is_same_train(fleet, one, other), 0 <= count <= one.size
  claim one[..count] == other[..count]

  if count > 0 {
    first_spellings_agree(fleet, one, other, count - 1)
    orders.each_follows(fleet, one, count - 1)
    orders.each_follows(fleet, other, count - 1)
    prove has_first_free(fleet, one[..count - 1], one[count - 1])
    prove has_first_free(fleet, other[..count - 1], other[count - 1])
    prove one[count - 1] == other[count - 1]
  }
}

// Puts an alike dolly that's still free at this place. If the order has that one farther back, the
// two trade places.
spec fn traded(fleet: Fleet, order: [Link], place: Int, free: Int) -> [Link] {
  require orders.is_permitted(fleet, order), 0 <= place < order.size, order[place].dolly != free
  require is_same_link(fleet, Link { ..order[place], dolly: free }, order[place])
  require orders.can_follow(fleet, order[..place], Link { ..order[place], dolly: free })
  claim is_same_train(fleet, result, order)
  claim result[..place] == order[..place] and result[place].dolly == free
  claim orders.is_permitted(fleet, result)

  proof orders.each_follows(fleet, order, place)
  prove fleet.has_yard()

  moved = order.with_item_at(place, Link { ..order[place], dolly: free })
  behind = order[place..].find_where(link => link.dolly == free) else {
    prove yard.uses(order, free) == yard.uses(order[..place], free)
    prove yard.is_in_stock(fleet, moved)
    return moved
  }

  swapped =
    moved.with_item_at(place + behind, Link { ..order[place + behind], dolly: order[place].dolly })

  prove yard.is_in_stock(fleet, swapped)
  prove is_same_link(fleet, swapped[place], order[place])
  prove is_same_link(fleet, swapped[place + behind], order[place + behind])
  prove every link in order { is_same_link(fleet, link, link) }
  swapped
}

// The first spelling of an order whose links ahead of `place` are spelled that way already.
spec fn respelled(fleet: Fleet, order: [Link], place: Int) -> [Link] {
  require orders.is_permitted(fleet, order),
    0 <= place <= order.size,
    is_first_to(fleet, order, place)
  decreases (order.size - place, order.get(place)?.dolly else 0)
  claim orders.is_permitted(fleet, result)
  claim is_first_spelling(fleet, result)
  claim is_same_train(fleet, result, order)

  link = order.get(place) else return order
  index = link.dolly else return respelled(fleet, order, place + 1)
  free = range_list(0, index).first_where(earlier => {
    are_alike(fleet.dollies[earlier], fleet.dollies[index])
      and orders.can_follow(fleet, order[..place], Link { ..link, dolly: earlier })
  }) else return respelled(fleet, order, place + 1)

  respelled(fleet, traded(fleet, order, place, free), place)
}

// If a list has just the first spellings that overload no dolly, each once, then it has each usable
// train once.
proof fn is_listed_once(fleet: Fleet, usable: [Order], order: Order, train: rig.Rig) {
  require every listed in usable { completes(fleet, [], listed) }
  require every listed: Order { usable.count_of(listed) <= 1 }
  require every listed: Order {
    if completes(fleet, [], listed) { is_weighed(fleet, listed, usable) }
  }

  require orders.is_permitted(fleet, order), overloads.is_within_limits(train, fleet, order)
  require rig.is_train_of(train, fleet, order), rig.has_hitch_loads(train.bodies)
  claim usable.count(listed => is_same_train(fleet, listed, order)) == 1

  first = respelled(fleet, order, 0)
  prove is_weighed(fleet, first, usable)
  overloads.spelling_keeps_limits(fleet, first, order, rig.assemble(fleet, first), train)
  prove every listed in usable {
    if is_same_train(fleet, listed, order) { listed == first }
  } by {
    first_spellings_agree(fleet, listed, first, first.size)
  }

  count_same(usable, listed => is_same_train(fleet, listed, order), listed => listed == first)
}
