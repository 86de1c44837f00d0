import ./display
import ./run_report
import ./runs
import ./samples { triple_json }

// Returns why the example is refused once `from` is replaced by `to`.
fn refusal(from: Str, to: Str) -> Text {
  _ = parse(triple_json.replace(from, to)) catch e { return e.message }
  "accepted"
}

test "the example is read, with defaults for what it leaves out" {
  triple = parse(triple_json)
  expect triple.trailers.map(trailer => trailer.name) == ["cattle", "steel", "hay"]
  expect triple.trailers[0].load.height_m == 2.6
  expect triple.trailers[0].wheels == fleet.dual_wheels
  expect triple.truck.steer_wheels == fleet.single_wheels
  expect triple.speeds_kmh == List.filled_by(15, step => 40 + 5 * step)
}

test "a mistake is refused with its place and its reason" {
  expect refusal(`"hay"`, `"steel"`) == "two trailers are named steel"
  expect refusal(`"hay"`, `"hay,straw"`) == `"trailers[2].name": must be letters, digits, - or _`
  expect refusal(`"height_m": 2.6`, `"height_m": 260`)
    == `"trailers[0].load.height_m": must be 0.1 to 6 m`
  expect refusal(`"grip": 0.8`, `"grip": "NaN"`) == `"grip": must be 0.05 to 1.5`
  expect refusal(`"mass_kg": 2600`, `"mass_kg": 2.6`)
    == `"dollies[0].tare": must weigh at least 500 kg`
  expect refusal("[3.9, 5.2]", "[]") == `"dollies[0].axles_m": must have an axle`
  expect refusal(`"tail_m": 11.6`, `"tail_m": 9`)
    == `"trailers[0]": its axles, tare and load can't be behind its tail`
  expect refusal(`"dollies"`, `"dolies"`)
    == "line 8: dolies isn't allowed here. Did you mean dollies?"
}

// Each case replaces a piece of the example by a template, whose # stands for the number.
test "each number is accepted at the ends of its range, and refused just outside them" {
  road = `"grip": 0.8`
  hay = `"name": "hay"`
  wheels = `"name": "hay", "wheels": {"track_m": 2, "tires_per_side": 2, "roll_stiffness_knm_per_deg": 2, "cornering_per_rad": 2}`
  (from, template, below, low, high, above) = each(
    (road, `"grip": #`, 0.04, 0.05, 1.5, 1.51),
    (road, `"grip": 1, "lane_width_m": #`, 1.9, 2.0, 20.0, 20.1),
    (road, `"grip": 1, "speeds_kmh": [#]`, 9.0, 10.0, 200.0, 201.0),
    (road, `"grip": 1, "max_transfer_percent": #`, 0.0, 1.0, 100.0, 101.0),
    (road, `"grip": 1, "max_grip_percent": #`, 0.0, 1.0, 90.0, 91.0),
    (`"mass_kg": 17000`, `"mass_kg": #`, -1.0, 0.0, 200_000.0, 200_001.0),
    (`"mass_kg": 2600`, `"mass_kg": #`, 499.0, 500.0, 200_000.0, 200_001.0),
    (`"height_m": 2.7`, `"height_m": #`, 0.09, 0.1, 6.0, 6.1),
    (`"at_m": 5.1`, `"at_m": #`, -0.1, 0.0, 30.0, 30.1),
    ("[3.9, 5.2]", "[#]", 0.9, 1.0, 30.0, 30.1),
    (`"eye"`, `"name": "long", "count": #, "eye"`, -1.0, 0.0, 99.0, 100.0),
    (`"eye"`, `"name": "long", "max_load_kg": #, "eye"`, -0.1, 0.0, 200_000.0, 200_000.1),
    (hay, `"name": "hay", "width_m": #`, 0.9, 1.0, 5.0, 5.1),
    (hay, wheels.replace(`_m": 2`, `_m": #`), 0.9, 1.0, 5.0, 5.1),
    (hay, wheels.replace(`side": 2`, `side": #`), 0.0, 1.0, 4.0, 5.0),
    (hay, wheels.replace(`deg": 2`, `deg": #`), 0.9, 1.0, 200.0, 201.0),
    (hay, wheels.replace(`rad": 2`, `rad": #`), 0.9, 1.0, 20.0, 20.1),
    // The cattle trailer's axles, tare and load have to be ahead of its tail.
    ("[7.2, 8.5, 9.8]", "[7.2, #]", 0.9, 1.0, 11.6, 11.7),
    (`"at_m": 6.0`, `"at_m": #`, -0.1, 0.0, 11.6, 11.7),
    (`"at_m": 4.9`, `"at_m": #`, -0.1, 0.0, 11.6, 11.7),
  )

  accepted = [below, low, high, above].filter(
    number => refusal(from, template.replace("#", "{number}")) == "accepted"
  )
  expect accepted == [low, high]
}

type LoadKg = Int where 100 <= it < 100_000

test "any trailer's load is read as it's given in kg, and refused if it's given in tonnes" (
  drawn_kg: LoadKg,
) {
  for index, trailer in samples.triple().trailers {
    from = "\"mass_kg\": {trailer.load.mass_kg}"
    for load_kg in [100.0, F64(drawn_kg), 99_999.999] {
      in_kg = parse(triple_json.replace(from, "\"mass_kg\": {load_kg}"))
      expect in_kg.trailers[index].load.mass_kg == load_kg
      expect refusal(from, "\"mass_kg\": {load_kg / 1000.0}")
        .starts_with("\"trailers[{index}].load\": ")
    }

    expect refusal(from, `"mass_kg": 0`) == "accepted"
    expect refusal(from, `"mass_kg": 1e-300`) != "accepted"
  }
}

test "the margin for grip has to be a whole number" {
  value = each("60.5", `"60"`, "null", "true")
  expect refusal(`"grip": 0.8`, `"grip": 0.8, "max_grip_percent": ` + value)
    .starts_with(`"max_grip_percent": `)
}

type Millimeters = Int where 1000 <= it <= 29_000

fn meters(mm: Int) -> Text { "{mm / 1000}.{(mm % 1000).zero_pad(3)}" }

// Whether the example is accepted with another trailer at its end. A refusal has to name that one.
fn accepts_trailer(tail_mm: Int, axles_mm: [Int], kind: fleet.HitchKind, hitch_mm: Int) -> Bool {
  weight = `{"mass_kg": 7000, "at_m": 1, "height_m": 1}`
  trailer = """
    \{"name": "extra", "kingpin": "90mm", "tare": {weight}, "load": {weight},
    "tail_m": {meters(tail_mm)}, "axles_m": [{axles_mm.map(meters).join(", ")}],
    "hitch": \{"kind": "{kind.name}", "size": "50mm", "at_m": {meters(hitch_mm)}}}
    """
  answer = refusal("\n  ],\n  \"moves\"", ", {trailer}], \"moves\"")
  expect answer == "accepted" or answer.starts_with(`"trailers[3]": `)
  answer == "accepted"
}

test "a hitch is accepted just where a trailer could have it, however its axles are listed" (
  axles_mm: [Millimeters; 3],
  end_mm: Millimeters,
  anywhere_mm: Millimeters,
  kind: fleet.HitchKind,
) {
  tail_mm = max(end_mm, axles_mm.max() else panic("no axles"))
  near_limits = [axles_mm[0], axles_mm[1], axles_mm[2], tail_mm + 1000].flat_map(at_mm => [
    at_mm - 1,
    at_mm,
    at_mm + 1,
  ])
  for hitch_mm in near_limits + [0, anywhere_mm] {
    if hitch_mm > 30_000 { continue }  // No position may be, so it's refused as out of range.

    is_ahead = axles_mm.all(axle_mm => hitch_mm < axle_mm)
    expect accepts_trailer(tail_mm, axles_mm, kind, hitch_mm)
      == (hitch_mm <= tail_mm + 1000 and not (kind == :drawbar and is_ahead))
  }
}

// Floats make some of these a little over 1 m, such as 16.1 - 15.1.
test "a hitch may be exactly 1 m behind a tail of any length, and no farther" {
  for tail_mm in 1000..29_000 by 10 {
    expect accepts_trailer(tail_mm, [1000], :drawbar, tail_mm + 1000)
    expect not accepts_trailer(tail_mm, [1000], :drawbar, tail_mm + 1001)
  }
}

test "a study needs a trailer, a name for each, and a fifth wheel on each dolly" {
  (before_trailers, _) = triple_json.cut_text(`"trailers"`)
  expect parse(before_trailers + `"trailers": []}`) fails Invalid {
    message: `"trailers": must have a trailer`,
  }

  expect refusal(`"hay"`, `""`) == `"trailers[2].name": must be letters, digits, - or _`
  expect refusal(
    `"fifth_wheel", "size": "90mm", "at_m": 4.5`,
    `"drawbar", "size": "90mm", "at_m": 4.5`,
  ) == `"dollies[0]": a dolly's hitch must be a fifth_wheel`
}

// Returns why the example is refused with a copy of its dolly for each of these sets of fields.
fn yard_refusal(fields: [Str]) -> Text {
  (_, some(rest)) = triple_json.cut_text("\"dollies\": [\n    \{") else panic("no dollies")
  (dolly, _) = rest.cut_text("\n  ],")
  refusal(dolly, fields.map(extra => extra + dolly).join(", \{"))
}

test "every dolly has a name of its own, or none has a name, a count or a limit" {
  expect yard_refusal([`"name": "hay",`, `"name": "truck", "count": 0,`]) == "accepted"
  expect yard_refusal(["", ""]) == "accepted"
  expect yard_refusal([`"name": "a",`, `"name": "a",`]) == "two dollies are named a"
  expect yard_refusal([`"name": "a",`, ""])
    == `"dollies[1]": needs a name, since another dolly has one`
  expect yard_refusal(["", `"name": "a",`])
    == `"dollies[0]": needs a name, since another dolly has one`
  expect yard_refusal([`"name": "a+b",`]) == `"dollies[0].name": must be letters, digits, - or _`
  expect yard_refusal([`"count": 1,`]) == `"dollies[0]": a dolly needs a name to have a count`
  expect yard_refusal([`"max_load_kg": 9000,`])
    == `"dollies[0]": a dolly needs a name to have a max_load_kg`
}

test "a count has to be a whole number" {
  value = each("1.5", `"1"`, "null", "true")
  expect yard_refusal([`"name": "a", "count": ` + value + ","]).starts_with(`"dollies[0].count": `)
}

test "a trailer can't be named truck" {
  expect refusal(`"hay"`, `"truck"`) == "a trailer can't be named truck, which is the truck's name"
}

// Each body's name as a summary shows it, and then as the CSV's headings do.
fn shown_names(given: Study) -> List<List<Text>> {
  train = samples.train_as_listed(given.fleet())
  trace = run_report.csv(runs.drive(train, 0.8, moves.flick, 60), train, 60)
  headings = trace.lines()[0].split(',').list()
  [
    train.bodies.map(display.body_name),
    headings.filter_map(heading => heading.strip_suffix(".transfer")).map(name => "{name}"),
  ]
}

test "whatever a trailer is named, no two bodies are shown by the same name" {
  for name in shown_names(parse(triple_json)).flat_map(names => names) {
    renamed = parse(triple_json.replace(`"hay"`, "\"{name}\"")) catch _ { continue }
    for names in shown_names(renamed) { expect Set.of(names).size == 6 }
  }
}

test "a damaged file is read or refused, without a panic" (position: u16, new_byte: u8?) {
  var source = copy triple_json.bytes
  index = Int(position) % source.size
  if new_byte is some(byte) { source[index] = byte } else { source.truncate(index) }
  _ = parse(source) catch _ {}
}

test "the operator's moves join the standard ones" {
  expect parse(triple_json).all_moves().map(move => move.name)
    == ["lane-change", "swerve", "flick", "kangaroo", "doze"]
  expect refusal(`"doze"`, `"flick"`) == "there's already a move named flick"
  expect refusal("[65, 1.0]", "[45, 1.0]") == "move kangaroo: point 3 must come after point 2"
}
