// The vehicles, as the operator describes them.
//
// A position is in meters behind the vehicle's front pivot: a truck's steer axle, a trailer's
// kingpin or a dolly's drawbar eye. The ranges are far wider than any real vehicle needs. They
// catch a number in the wrong unit, and keep the equations of motion solvable.
import json { Json }

pub type Position = F64 where 0.0 <= it <= 30.0, "must be 0 to 30 m"
pub type AxlePosition = F64 where 1.0 <= it <= 30.0, "must be 1 to 30 m"
pub type Height = F64 where 0.1 <= it <= 6.0, "must be 0.1 to 6 m"
pub type Mass = F64 where 0.0 <= it <= 200_000.0, "must be 0 to 200000 kg"
pub type Width = F64 where 1.0 <= it <= 5.0, "must be 1 to 5 m"
pub type RollStiffness = F64 where 1.0 <= it <= 200.0, "must be 1 to 200 kN m per degree"
pub type Cornering = F64 where 1.0 <= it <= 20.0, "must be 1 to 20 per radian"
pub type TireCount = Int where 1 <= it <= 4
pub type DollyCount = Int where 0 <= it <= 99

// The positions of axles that share their load equally.
pub type AxleGroup = List<AxlePosition> where not it.is_empty(), "must have an axle"

// Names are typed on the command line, between commas and plus signs.
pub type Name = Text where is_name(it), "must be letters, digits, - or _"

const name_bytes = ascii_set_where(c => c is 'a'..='z' | 'A'..='Z' | '0'..='9' | '-' | '_')

fn is_name(text: Str) -> Bool {
  not text.is_empty() and text.bytes.all(c => name_bytes.has(c))
}

// A mass, and where its center of gravity is.
pub data Weight is Json { mass_kg: Mass, at_m: Position, height_m: Height }

pub type Tare = Weight where it.mass_kg >= 500.0, "must weigh at least 500 kg"

// A lighter load was most likely typed in tonnes.
pub type Load = Weight
  where it.mass_kg == 0.0 or it.mass_kg >= 100.0,
    "must weigh at least 100 kg. Loads are in kg, and an empty trailer's is 0"

// What each axle of a group is like.
pub data Wheels is Json {
  track_m: Width,
  tires_per_side: TireCount,
  roll_stiffness_knm_per_deg: RollStiffness,  // of the springs and the tires together
  cornering_per_rad: Cornering,               // side force per unit of load and of slip
}

pub const dual_wheels = Wheels {
  track_m: 1.84,
  tires_per_side: 2,
  roll_stiffness_knm_per_deg: 21.0,
  cornering_per_rad: 6.5,
}

pub const single_wheels = Wheels {
  track_m: 2.05,
  tires_per_side: 1,
  roll_stiffness_knm_per_deg: 8.0,
  cornering_per_rad: 6.0,
}

// A fifth wheel takes a trailer's kingpin, and a drawbar hitch takes a dolly's eye.
pub type HitchKind = fifth_wheel | drawbar

// The size is any label. It fits a kingpin or an eye that has the same one.
pub data Hitch is Json { kind: HitchKind, size: Name, at_m: Position }

// What reports call the truck, so no trailer may have this name.
pub const truck_name = "truck"

pub data Truck is Json {
  drive_axles_m: AxleGroup,
  tare: Tare,
  hitch: Hitch,
  wheels: Wheels = dual_wheels,
  steer_wheels: Wheels = single_wheels,
}

// A converter dolly, which turns a drawbar hitch into a fifth wheel.
pub data Dolly {
  name: Name?,
  count: DollyCount?,
  max_load_kg: Mass?,  // the most that its fifth wheel may carry
  eye: Name,
  axles_m: AxleGroup,
  tare: Tare,
  hitch: Hitch,
  wheels: Wheels = dual_wheels,
}
  where hitch.kind == :fifth_wheel, "a dolly's hitch must be a fifth_wheel",
    name is not none or count is none, "a dolly needs a name to have a count",
    name is not none or max_load_kg is none, "a dolly needs a name to have a max_load_kg"

Dolly is Json { null_is_none = false }

// How many of a named dolly the operator has.
pub fn Dolly.stock(self) -> DollyCount { @count else 1 }

// As floats, two positions that are exactly 1 m apart can differ by more, as 16.1 and 15.1 do.
const rounding_m = 1e-14

pub data Trailer is Json {
  name: Name,
  kingpin: Name,
  tail_m: AxlePosition,
  axles_m: AxleGroup,
  tare: Tare,
  load: Load,
  hitch: Hitch?,
  width_m: Width = 2.5,
  wheels: Wheels = dual_wheels,
}
  where axles_m.all(at => at <= tail_m) and load.at_m <= tail_m and tare.at_m <= tail_m,
    "its axles, tare and load can't be behind its tail",
    if hitch is some(tow) { tow.at_m - tail_m <= 1.0 + rounding_m },
    "its hitch can't be more than 1 m behind its tail",
    if hitch is some(tow) and tow.kind == :drawbar { axles_m.any(at => at <= tow.at_m) },
    "its drawbar hitch can't be ahead of its foremost axle"

pub data Fleet { truck: Truck, dollies: List<Dolly>, trailers: List<Trailer> }

// Named dollies are the stock of a yard. Without names, there are as many of each as an order
// needs.
pub fn Fleet.has_yard(self) -> Bool {
  claim result == not every dolly in @dollies { dolly.name is none }

  @dollies.any(dolly => dolly.name is not none)
}
