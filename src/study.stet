// The operator's file: the vehicles, the road, and what to try on it.
import json { Json }
import ./fleet { Dolly, Fleet, Trailer, Truck }
import ./moves { Move }
import ./runs { Speed }
import ./trials { GripPercent, Margins, Percent, Plan }

pub type Grip = F64 where 0.05 <= it <= 1.5, "must be 0.05 to 1.5"
type LaneWidth = F64 where 2.0 <= it <= 20.0, "must be 2 to 20 m"
type Speeds = List<Speed> where not it.is_empty(), "must have a speed"
type Trailers = List<Trailer> where not it.is_empty(), "must have a trailer"

pub data Study is Json {
  grip: Grip,  // the friction coefficient between the tires and the road
  lane_width_m: LaneWidth = 3.5,
  speeds_kmh: Speeds = [40, 45, 50, 55, 60, 65, 70, 75, 80, 85, 90, 95, 100, 105, 110],
  max_transfer_percent: Percent = 60,
  max_grip_percent: GripPercent = 60,
  truck: Truck,
  dollies: List<Dolly> = [],
  trailers: Trailers,
  moves: List<Move> = [],  // the operator's own
}

pub data Invalid { message: Text }

pub fn parse(source: [u8]) -> Study {
  study = json.decode_strict<Study>(source) catch e { fail Invalid { message: "{e}" } }
  if first_repeat(study.trailers.map(trailer => trailer.name)) is some(name) {
    fail Invalid { message: "two trailers are named {name}" }
  }

  if study.trailers.any(trailer => trailer.name == fleet.truck_name) {
    fail Invalid {
      message: "a trailer can't be named {fleet.truck_name}, which is the truck's name",
    }
  }

  dolly_names = study.dollies.filter_map(dolly => dolly.name)
  if not dolly_names.is_empty()
      and study.dollies.find_where(dolly => dolly.name is none) is some(at) {
    fail Invalid { message: "\"dollies[{at}]\": needs a name, since another dolly has one" }
  }

  if first_repeat(dolly_names) is some(name) {
    fail Invalid { message: "two dollies are named {name}" }
  }

  if first_repeat(study.all_moves().map(move => move.name)) is some(name) {
    fail Invalid { message: "there's already a move named {name}" }
  }

  for move in study.moves {
    if move.problem() is some(problem) { fail Invalid { message: "move {move.name}: {problem}" } }
  }

  study
}

pub fn Study.all_moves(self) -> List<Move> { moves.standard + @moves }

pub spec fn Study.has_move(self, move: Move, name: Str) -> Bool {
  move.name == name and any known in moves.standard + @moves { identical(known, move) }
}

pub fn Study.move_named(self, name: Str) -> Move {
  claim if succeeds { @has_move(result, name) }

  known = @all_moves()
  known.first_where(move => move.name == name) else fail Invalid {
    message: "there's no move named \"{name}\". There are: {known.map(move => move.name).join(", ")}",
  }
}

pub spec fn Study.has_plan(self, plan: Plan, move_names: [Text]) -> Bool {
  plan.grip == @grip
    and plan.lane_width_m == @lane_width_m
    and plan.speeds_kmh == @speeds_kmh
    and plan.margins.transfer_percent == @max_transfer_percent
    and plan.margins.grip_percent == @max_grip_percent
    and if move_names.is_empty() {
      identical(plan.moves, moves.standard + @moves)
    } else {
      plan.moves.size == move_names.size
        and every at, name in move_names { @has_move(plan.moves[at], name) }
    }
}

// With no names, the plan has every move.
pub fn Study.plan(self, move_names: [Text]) -> Plan {
  claim if succeeds { @has_plan(result, move_names) }

  Plan {
    grip: @grip,
    lane_width_m: @lane_width_m,
    speeds_kmh: @speeds_kmh,
    moves: if move_names.is_empty() {
      @all_moves()
    } else {
      move_names.map(name => @move_named(name))
    },
    margins: Margins { transfer_percent: @max_transfer_percent, grip_percent: @max_grip_percent },
  }
}

pub spec fn Study.has_fleet(self, vehicles: Fleet) -> Bool {
  identical(vehicles.truck, @truck)
    and identical(vehicles.dollies, @dollies)
    and identical(vehicles.trailers, @trailers)
}

pub fn Study.fleet(self) -> Fleet {
  Fleet { truck: @truck, dollies: @dollies, trailers: @trailers }
}

fn first_repeat(names: [fleet.Name]) -> Text? {
  for at, name in names {
    if names[..at].has(name) { return name }
  }

  none
}
