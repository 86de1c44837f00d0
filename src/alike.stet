// What it means for dollies to be alike, and why `compare` loses no order by not telling them
// apart. Only claims use this.
//
// Two orders are *equivalent* if they differ only in which alike dolly goes where. An order is
// *canonical* if each place has the first of its alike dollies that's still free. The search visits
// only canonical orders. Yet any permitted order that overloads no dolly has exactly one equivalent
// in its list, for these reasons:
//
// 1. The order is equivalent to a canonical one (`made_canonical`, in alike_canonical.stet).
// 2. That one has the same load on each dolly, so it overloads none either
//    (`equivalent_keeps_limits`, in alike_loads.stet).
// 3. The search lists each canonical order that overloads no dolly, once, and nothing else (the
//    claims of `completions`, in search.stet). So it lists that one.
// 4. No other canonical order is equivalent to it (`canonical_orders_agree`, in
//    alike_canonical.stet).
//
// `is_listed_once`, in search.stet, joins these steps. That equivalent orders also drive the same
// is only tested, in ranking.tests.
part alike_canonical, alike_loads

import ./couplings { Link }
import ./fleet { Dolly, Fleet, Trailer }
import ./orders
import ./overloads { is_within_limits, load_kg, nearest_kg }
import ./rig { Body, Rig, dolly_count, has_hitch_loads, is_train_of, pivot_load_n }
import ./yard

// Whether the two differ in nothing but their names and counts.
pub spec fn are_alike(one: Dolly, other: Dolly) -> Bool {
  one.max_load_kg == other.max_load_kg
    and one.eye == other.eye
    and one.axles_m == other.axles_m
    and one.tare == other.tare
    and one.hitch == other.hitch
    and one.wheels == other.wheels
}

// Whether the two links have the same trailer, on alike dollies or on none.
spec fn are_equivalent_links(fleet: Fleet, one: Link, other: Link) -> Bool {
  if one.trailer != other.trailer { return false }
  index = one.dolly else return other.dolly is none
  other_index = other.dolly else return false
  fleet.dollies.get(index) is some(dolly)
    and fleet.dollies.get(other_index) is some(other_dolly)
    and are_alike(dolly, other_dolly)
}

// Whether the two orders differ only in which alike dolly goes where.
pub spec fn are_equivalent(fleet: Fleet, one: [Link], other: [Link]) -> Bool {
  one.size == other.size
    and every place, link in one { are_equivalent_links(fleet, link, other[place]) }
}

// Two orders that are equivalent to a third are equivalent to each other.
pub proof fn share_an_equivalent(fleet: Fleet, one: [Link], other: [Link], third: [Link]) {
  require are_equivalent(fleet, one, third), are_equivalent(fleet, other, third)
  claim are_equivalent(fleet, one, other)
}

// Whether no dolly that's like the link's, and earlier in the file, could take its place.
pub spec fn has_first_free(fleet: Fleet, start: [Link], link: Link) -> Bool {
  index = link.dolly else return true
  fleet.dollies.get(index) is some(dolly) and every earlier in 0..index {
    if are_alike(fleet.dollies[earlier], dolly) {
      not orders.can_follow(fleet, start, Link { ..link, dolly: earlier })
    }
  }
}

// Whether each place has the first of its alike dollies that the places ahead leave free.
pub spec fn is_canonical(fleet: Fleet, order: [Link]) -> Bool {
  every place, link in order { has_first_free(fleet, order[..place], link) }
}
