// Whether a dolly carries more than its limit.
import ./couplings { Link }
import ./fleet { Dolly, Fleet, Mass }
import ./orders { Refusal }
import ./rig { Body, Rig }

// As a float, a load that's exactly halfway between two kg can be a little under.
const rounding_kg = 1e-6

pub fn nearest_kg(load_n: F64) -> F64 { (load_n / rig.gravity + rounding_kg).round() }

// The weight on the body's hitch while the train stands still, to the nearest kg.
pub fn load_kg(body: Body) -> F64 { nearest_kg(body.hitch_load_n) }

pub fn can_carry(dolly: Dolly, load_n: F64) -> Bool {
  limit_kg = dolly.max_load_kg else return true
  nearest_kg(load_n) <= limit_kg
}

// Whether no dolly in the order's train carries more than its limit.
pub spec fn is_within_limits(train: Rig, fleet: Fleet, order: [Link]) -> Bool {
  every place, link in order {
    if link.dolly is some(index) and fleet.dollies.get(index)?.max_load_kg is some(limit_kg) {
      train.bodies.get(place + rig.dolly_count(order, place + 1)) is some(dolly)
        and load_kg(dolly) <= limit_kg
    }
  }
}

pub data Overload { dolly: Text, trailer: Text, load_kg: F64, limit_kg: Mass }

// Returns the overloaded dolly that's nearest the front.
pub fn find(fleet: Fleet, order: [Link]) -> Overload? {
  proved require orders.is_permitted(fleet, order)
  claim (result is none) == is_within_limits(rig.assemble(fleet, order), fleet, order)

  train = rig.assemble(fleet, order)
  var dollies = 0
  for place, link in order {
    dolly = fleet.dollies[link.dolly else continue]
    dollies += 1
    limit_kg = dolly.max_load_kg else continue
    carried_kg = load_kg(train.bodies[place + dollies])
    if not (carried_kg <= limit_kg) {
      return Overload {
        dolly: dolly.name else panic("a dolly with a limit has a name"),
        trailer: fleet.trailers[link.trailer].name,
        load_kg: carried_kg,
        limit_kg,
      }
    }
  }

  none
}

pub fn refuse_overload(fleet: Fleet, order: [Link]) {
  proved require orders.is_permitted(fleet, order)
  claim succeeds == is_within_limits(rig.assemble(fleet, order), fleet, order)

  over = find(fleet, order) else return
  fail Refusal {
    message: "dolly {over.dolly} carries {over.load_kg.to_fixed(0)} kg under {over.trailer},"
      + " which is over its limit of {over.limit_kg} kg",
  }
}
