import ./samples { triple_json }

// Returns why the example is refused once `from` is replaced by `to`.
fn refusal(from: Str, to: Str) -> Text {
  _ = parse(triple_json.replace(from, to)) catch e { return e.message }
  "accepted"
}

test "the example is read, with defaults for what it leaves out" {
  triple = parse(triple_json)
  expect triple.trailers.map(trailer => trailer.name) == ["cattle", "steel", "hay"]
  expect triple.trailers[0].load.height_m == 2.6
  expect triple.trailers[0].wheels == fleet.dual_wheels
  expect triple.truck.steer_wheels == fleet.single_wheels
}

test "a mistake is refused with its place and its reason" {
  expect refusal(`"hay"`, `"steel"`) == "two trailers are named steel"
  expect refusal(`"hay"`, `"hay,straw"`) == `"trailers[2].name": must be letters, digits, - or _`
  expect refusal(`"height_m": 2.6`, `"height_m": 260`)
    == `"trailers[0].load.height_m": must be 0.1 to 6 m`
  expect refusal(`"grip": 0.8`, `"grip": "NaN"`) == `"grip": must be 0.05 to 1.5`
  expect refusal(`"mass_kg": 2600`, `"mass_kg": 2.6`)
    == `"dollies[0].tare": must weigh at least 500 kg`
  expect refusal("[3.9, 5.2]", "[]") == `"dollies[0].axles_m": must have an axle`
  expect refusal(`"tail_m": 11.6`, `"tail_m": 9`)
    == `"trailers[0]": its axles, tare and load can't be behind its tail`
  expect refusal(`"dollies"`, `"dolies"`)
    == "line 8: dolies isn't allowed here. Did you mean dollies?"
}

test "a damaged file is read or refused, without a panic" (position: u16, new_byte: u8?) {
  var source = copy triple_json.bytes
  index = Int(position) % source.size
  if new_byte is some(byte) { source[index] = byte } else { source.truncate(index) }
  _ = parse(source) catch _ {}
}

test "the operator's moves join the standard ones" {
  expect parse(triple_json).all_moves().map(move => move.name)
    == ["lane-change", "swerve", "flick", "kangaroo", "doze"]
  expect refusal(`"doze"`, `"flick"`) == "there's already a move named flick"
  expect refusal("[65, 1.0]", "[45, 1.0]") == "move kangaroo: point 3 must come after point 2"
}
