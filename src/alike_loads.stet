// Why equivalent orders put the same load on each dolly: step 2 in alike.stet. From the tail
// forward, each body has the same load on its hitch in both, and so passes the same load on.
part of alike

// Equal loads, even if one is 0 and the other -0, or neither is a number.
spec fn is_same_load(one_n: F64, other_n: F64) -> Bool {
  one_n == other_n or (one_n.is_nan() and other_n.is_nan())
}

proof fn trailers_pass_the_same(one: Body, other: Body, trailer: Trailer) {
  require rig.is_trailer(one, trailer), rig.is_trailer(other, trailer)
  require is_same_load(one.hitch_load_n, other.hitch_load_n)
  claim is_same_load(pivot_load_n(one), pivot_load_n(other))

  prove identical(one.axles.map(axle => axle.at_m), other.axles.map(axle => axle.at_m))
}

proof fn dollies_pass_the_same(one: Body, other: Body, dolly: Dolly, twin: Dolly) {
  require rig.is_dolly(one, dolly), rig.is_dolly(other, twin), are_alike(dolly, twin)
  require is_same_load(one.hitch_load_n, other.hitch_load_n)
  claim is_same_load(pivot_load_n(one), pivot_load_n(other))

  prove identical(dolly.axles_m, twin.axles_m)
  prove identical(one.axles.map(axle => axle.at_m), other.axles.map(axle => axle.at_m))
  prove identical(one.mass_kg(), other.mass_kg())
  prove is_same_load(
    one.weights.sum(weight => weight.mass_kg * weight.at_m),
    other.weights.sum(weight => weight.mass_kg * weight.at_m),
  )
  prove is_same_load(one.hitch_load_n * one.hitch_m, other.hitch_load_n * other.hitch_m)
}

proof fn same_dolly_count(fleet: Fleet, order: [Link], twin: [Link], count: Int) {
  require are_equivalent(fleet, order, twin)
  claim dolly_count(order, count) == dolly_count(twin, count)

  if count > 0 { same_dolly_count(fleet, order, twin, count - 1) }
}

// Whichever alike dollies a train has, the link at `place` puts the same load on the hitch ahead of
// it, and on its own dolly.
proof fn same_hitch_loads(
  fleet: Fleet,
  order: [Link],
  twin: [Link],
  one: Rig,
  other: Rig,
  place: Int,
) {
  require are_equivalent(fleet, order, twin), 0 <= place <= order.size
  require is_train_of(one, fleet, order), has_hitch_loads(one.bodies)
  require is_train_of(other, fleet, twin), has_hitch_loads(other.bodies)
  decreases order.size - place

  spec ahead = place + dolly_count(order, place)
  spec carrier = place + dolly_count(order, place + 1)
  claim is_same_load(one.bodies[ahead].hitch_load_n, other.bodies[ahead].hitch_load_n)
  claim is_same_load(one.bodies[carrier].hitch_load_n, other.bodies[carrier].hitch_load_n)

  same_dolly_count(fleet, order, twin, place + 1)
  if order.get(place) is some(link) {
    same_hitch_loads(fleet, order, twin, one, other, place + 1)
    prove rig.is_in_place(one.bodies, fleet, order, place)
      and rig.is_in_place(other.bodies, fleet, twin, place)
    trailers_pass_the_same(
      one.bodies[carrier + 1],
      other.bodies[carrier + 1],
      fleet.trailers[link.trailer],
    )
    if link.dolly is some(index) and twin[place].dolly is some(twin_index) {
      dollies_pass_the_same(
        one.bodies[carrier],
        other.bodies[carrier],
        fleet.dollies[index],
        fleet.dollies[twin_index],
      )
    }
  }
}

proof fn same_nearest_kg(one_n: F64, other_n: F64) {
  require is_same_load(one_n, other_n)
  claim is_same_load(nearest_kg(one_n), nearest_kg(other_n))
}

// Which alike dolly goes where doesn't decide whether one is overloaded.
pub proof fn equivalent_keeps_limits(
  fleet: Fleet,
  order: [Link],
  twin: [Link],
  one: Rig,
  other: Rig,
) {
  require are_equivalent(fleet, order, twin)
  require is_train_of(one, fleet, order), has_hitch_loads(one.bodies)
  require is_train_of(other, fleet, twin), has_hitch_loads(other.bodies)
  require is_within_limits(other, fleet, twin)
  claim is_within_limits(one, fleet, order)

  same_dolly_count(fleet, order, twin, order.size)
  prove every place, link in order {
    if link.dolly is some(index) and fleet.dollies.get(index)?.max_load_kg is some(limit_kg) {
      one.bodies.get(place + dolly_count(order, place + 1)) is some(dolly)
        and load_kg(dolly) <= limit_kg
    }
  } by {
    same_hitch_loads(fleet, order, twin, one, other, place)
    carrier = place + dolly_count(order, place + 1)
    same_nearest_kg(one.bodies[carrier].hitch_load_n, other.bodies[carrier].hitch_load_n)
  }
}
