// A coupled train: a chain of rigid bodies, and the load on each axle while it stands still.
part rig_layout

import ./couplings { Link }
import ./fleet { AxlePosition, Dolly, Fleet, Trailer, Truck, Weight, Wheels }
import ./orders

pub const gravity = 9.80665

pub data Axle { at_m: F64, wheels: Wheels, load_n: F64 = 0.0 }

// In newton meters per radian.
pub fn Axle.roll_stiffness(self) -> F64 {
  @wheels.roll_stiffness_knm_per_deg * 1000.0 / F64(1).to_radians()
}

// A truck, a dolly or a trailer. Its front pivot rides on the hitch of the body ahead.
pub data Body {
  name: Text,  // A dolly has that of the trailer that it carries.
  is_dolly: Bool = false,
  length_m: F64,
  hitch_m: F64,
  hitch_load_n: F64 = 0.0,  // what the bodies behind press down with
  weights: List<Weight>,
  axles: List<Axle>,
  // A fifth wheel makes two bodies lean together, and a drawbar doesn't. So each dolly starts a new
  // group, and the groups are numbered from the front.
  lean_group: Int,
}

pub fn Body.mass_kg(self) -> F64 { @weights.sum(weight => weight.mass_kg) }

// The truck is the first body, and its steer axle is its first axle.
pub data Rig { bodies: List<Body>, tail_width_m: F64 }

pub fn Rig.last(self) -> read Body { @bodies[@bodies.size - 1] }

pub fn Rig.lean_groups(self) -> Int { @last().lean_group + 1 }

pub spec fn Rig.axle_count(self) -> Int { @bodies.sum(body => body.axles.size) }

// The distance from the steer axle to the last trailer's tail.
pub fn Rig.length_m(self) -> F64 {
  @bodies[..@bodies.size - 1].sum(body => body.hitch_m) + @last().length_m
}

pub fn assemble(fleet: Fleet, order: [Link]) -> Rig {
  require not order.is_empty()
  proved require orders.is_permitted(fleet, order)
  claim is_train_of(result, fleet, order)
  claim has_hitch_loads(result.bodies)

  var bodies: List<Body> = [truck_body(fleet.truck)]
  var lean_group = 0
  for place, link in order {
    invariant lean_group == dolly_count(order, place) and bodies.size == 1 + place + lean_group
    invariant every done in 0..place { is_in_place(bodies, fleet, order, done) }

    trailer = fleet.trailers[link.trailer]
    if link.dolly is some(index) {
      lean_group += 1
      bodies.push(dolly_body(fleet.dollies[index], trailer.name, lean_group))
    }

    bodies.push(trailer_body(trailer, lean_group))
  }

  steer_load_n = load_axles(edit bodies)
  bodies[0].axles.insert(0, Axle {
    at_m: 0.0,
    wheels: fleet.truck.steer_wheels,
    load_n: steer_load_n,
  })

  Rig { bodies, tail_width_m: fleet.trailers[order[order.size - 1].trailer].width_m }
}

spec fn differs_only_in_loads(body: Body, other: Body) -> Bool {
  identical(body, Body { ..other, axles: body.axles, hitch_load_n: body.hitch_load_n })
    and body.axles.size == other.axles.size
    and every at, axle in body.axles {
      identical(axle, Axle { ..other.axles[at], load_n: axle.load_n })
    }
}

// Working from the tail, this loads each hitch and group, and returns what's left for the truck's
// steer axle.
fn load_axles(edit bodies: List<Body>) -> F64 {
  claim bodies.size == old bodies.size
  claim every at, body in bodies { differs_only_in_loads(body, (old bodies)[at]) }
  claim has_hitch_loads(bodies)

  var on_hitch_n = 0.0
  for index in reverse 0..bodies.size {
    invariant identical(
      on_hitch_n,
      if index == bodies.size { 0.0 } else { pivot_load_n(bodies[index]) },
    )

    // The bodies behind have their loads already.
    invariant every at in index..bodies.size { has_hitch_load(bodies, at) }

    on_hitch_n = bodies[index].bear(on_hitch_n)
  }

  on_hitch_n
}

// The body is a beam that rests on its front pivot and on the middle of its axle group. This loads
// its hitch and its group, and returns what's left for the pivot.
fn Body.bear(edit self, on_hitch_n: F64) -> F64 {
  claim differs_only_in_loads(self, old self) and identical(@hitch_load_n, on_hitch_n)
  claim identical(result, pivot_load_n(self))

  @hitch_load_n = on_hitch_n
  moment = gravity * @weights.sum(weight => weight.mass_kg * weight.at_m) + on_hitch_n * @hitch_m
  each_n = moment / @axles.map(axle => axle.at_m).sum()
  spec unloaded = @axles
  for edit axle in @axles { axle.load_n = each_n }
  prove identical(@axles.map(axle => axle.at_m).sum(), unloaded.map(axle => axle.at_m).sum())
  on_hitch_n + (gravity * @mass_kg() - each_n * F64(@axles.size))
}

// What a trailer passes forward at rest, with this load on its hitch.
pub fn kingpin_load_n(trailer: Trailer, on_hitch_n: F64) -> F64 {
  var body = trailer_body(trailer, 0)
  body.bear(on_hitch_n)
}

// What a dolly passes forward at rest, with this load on its fifth wheel.
pub fn eye_load_n(dolly: Dolly, on_hitch_n: F64) -> F64 {
  var body = dolly_body(dolly, "", 0)
  body.bear(on_hitch_n)
}

fn axle_group(positions: [AxlePosition], wheels: Wheels) -> List<Axle> {
  claim has_axles(result, positions, wheels)

  positions.sorted_by(at_m => at_m).map(at_m => Axle { at_m, wheels })
}

fn truck_body(truck: Truck) -> Body {
  axles = axle_group(truck.drive_axles_m, truck.wheels)
  Body {
    name: fleet.truck_name,
    length_m: axles[axles.size - 1].at_m,
    hitch_m: truck.hitch.at_m,
    weights: [truck.tare],
    axles,
    lean_group: 0,
  }
}

fn dolly_body(dolly: Dolly, trailer_name: Str, lean_group: Int) -> Body {
  axles = axle_group(dolly.axles_m, dolly.wheels)
  Body {
    name: trailer_name,
    is_dolly: true,
    length_m: axles[axles.size - 1].at_m,
    hitch_m: dolly.hitch.at_m,
    weights: [dolly.tare],
    axles,
    lean_group,
  }
}

fn trailer_body(trailer: Trailer, lean_group: Int) -> Body {
  Body {
    name: trailer.name,
    length_m: trailer.tail_m,
    hitch_m: trailer.hitch?.at_m else trailer.tail_m,  // A trailer with no hitch tows nothing.
    weights: [trailer.tare, trailer.load],
    axles: axle_group(trailer.axles_m, trailer.wheels),
    lean_group,
  }
}
