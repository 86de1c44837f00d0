// Puts in the dollies that the operator left out of an order.
import ./fleet { Fleet }
import ./orders { Link, Order, Refusal }
import ./rig
import ./yard

// Whether the order has the draft's trailers, and the dollies that it names, in the same places.
pub spec fn keeps(order: [Link], draft: [Link]) -> Bool {
  order.size == draft.size and every place, link in draft {
    order[place].trailer == link.trailer
      and if link.dolly is not none { order[place].dolly == link.dolly }
  }
}

pub fn fill(fleet: Fleet, draft: [Link]) -> Order {
  proved require orders.is_draft(fleet, draft)
  claim if succeeds {
    keeps(result, draft)
      and orders.is_permitted(fleet, result)
      and yard.is_within_limits(rig.assemble(fleet, result), fleet, result)
  }

  first = first_in_stock(fleet, draft)
  yard.refuse_overload(fleet, first)
  first
}

// Dollies that fit the same coupling fit all the same ones. So, loads aside, no choice here could
// leave more for the trailers behind.
fn first_in_stock(fleet: Fleet, draft: [Link]) -> Order {
  var order: Order = copy draft
  for place, link in draft {
    order[place] = orders.options(fleet, order, place).first() else fail Refusal {
      message: "the yard has no dolly left for {fleet.trailers[link.trailer].name}",
    }
  }

  order
}
