// What it means for a rig to be the train of an order, with the right load on each hitch. Only
// claims use this.
part of rig

import ./couplings

spec fn has_axles(axles: [Axle], positions: [AxlePosition], wheels: Wheels) -> Bool {
  sorted = positions.sorted_by(at_m => at_m)
  axles.size == sorted.size
    and every at, axle in axles { axle.at_m == sorted[at] and identical(axle.wheels, wheels) }
}

spec fn is_truck(body: Body, truck: Truck) -> Bool {
  identical(body.weights, [truck.tare])
    and body.hitch_m == truck.hitch.at_m
    and body.lean_group == 0
    and body.axles.size > 0
    and body.axles[0].at_m == 0.0
    and identical(body.axles[0].wheels, truck.steer_wheels)
    and has_axles(body.axles[1..], truck.drive_axles_m, truck.wheels)
}

pub spec fn is_dolly(body: Body, dolly: Dolly) -> Bool {
  identical(body.weights, [dolly.tare])
    and body.hitch_m == dolly.hitch.at_m
    and has_axles(body.axles, dolly.axles_m, dolly.wheels)
}

pub spec fn is_trailer(body: Body, trailer: Trailer) -> Bool {
  body.name == trailer.name
    and not body.is_dolly
    and identical(body.weights, [trailer.tare, trailer.load])
    and body.length_m == trailer.tail_m
    and body.hitch_m == (trailer.hitch?.at_m else trailer.tail_m)
    and has_axles(body.axles, trailer.axles_m, trailer.wheels)
}

spec fn trailer_at(fleet: Fleet, order: [Link], place: Int) -> Trailer? {
  fleet.trailers.get(try order.get(place)?.trailer)
}

// How many dollies the order has under its first `count` trailers.
pub spec fn dolly_count(order: [Link], count: Int) -> Int {
  claim result >= 0

  if count <= 0 { return 0 }
  dolly_count(order, count - 1) + if order.get(count - 1)?.dolly is none { 0 } else { 1 }
}

// Whether the trailer is in its place, with the dolly that the order gives it just ahead.
pub spec fn is_in_place(bodies: [Body], fleet: Fleet, order: [Link], place: Int) -> Bool {
  dollies = dolly_count(order, place + 1)
  at = 1 + place + dollies
  1 <= at < bodies.size
    and trailer_at(fleet, order, place) is some(trailer)
    and is_trailer(bodies[at], trailer)
    and bodies[at].lean_group == dollies
    and if order[place].dolly is some(index) {
      fleet.dollies.get(index) is some(dolly)
        and is_dolly(bodies[at - 1], dolly)
        and bodies[at - 1].lean_group == dollies
    }
}

// Whether the rig is the truck, then the order's trailers and their dollies, and nothing else.
pub spec fn is_train_of(rig: Rig, fleet: Fleet, order: [Link]) -> Bool {
  rig.bodies.size == 1 + order.size + dolly_count(order, order.size)
    and is_truck(rig.bodies[0], fleet.truck)
    and (every place in 0..order.size { is_in_place(rig.bodies, fleet, order, place) })
    and trailer_at(fleet, order, order.size - 1) is some(last)
    and rig.tail_width_m == last.width_m
}

// What a body passes forward: all that it carries, less its axles' share by the lever rule.
pub spec fn pivot_load_n(body: Body) -> F64 {
  moment = gravity * body.weights.sum(weight => weight.mass_kg * weight.at_m)
    + body.hitch_load_n * body.hitch_m
  on_axles_n = moment / body.axles.map(axle => axle.at_m).sum() * F64(body.axles.size)
  body.hitch_load_n + (gravity * body.mass_kg() - on_axles_n)
}

spec fn has_hitch_load(bodies: [Body], at: Int) -> Bool {
  0 <= at < bodies.size
    and identical(
      bodies[at].hitch_load_n,
      if bodies.get(at + 1) is some(behind) { pivot_load_n(behind) } else { 0.0 },
    )
}

pub spec fn has_hitch_loads(bodies: [Body]) -> Bool {
  every at in 0..bodies.size { has_hitch_load(bodies, at) }
}
