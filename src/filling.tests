import ./samples { cattle, hay, steel }
import ./spelling

// Returns the order in full, or why it's refused.
fn filled(given: Fleet, text: Str) -> Text {
  spelling.spell(given, fill(given, samples.typed(given, text))) catch e { e.message }
}

test "each trailer gets the first dolly that's left, from the front" {
  expect filled(samples.yard([("b", 2), ("a", 2)]), "cattle,hay,steel") == "cattle,b+hay,b+steel"
  expect filled(samples.yard([("none", 0), ("b", none), ("a", 2)]), "cattle,hay,steel")
    == "cattle,b+hay,a+steel"
}

test "a dolly that's named farther back isn't taken for a trailer ahead" {
  expect filled(samples.yard([("a", 1), ("b", 1)]), "cattle,hay,a+steel") == "cattle,b+hay,a+steel"
  expect filled(samples.yard([("a", 2), ("b", 1)]), "cattle,hay,a+steel") == "cattle,a+hay,a+steel"
}

test "a dolly has to fit at both ends, and a trailer that couples directly gets none" {
  var given = samples.yard([("eye", 2), ("plate", 2), ("long", 2)])
  given.dollies[0].eye = "40mm"
  given.dollies[1].hitch.size = "50mm"
  given.trailers[cattle].hitch = fleet.Hitch { kind: :fifth_wheel, size: "90mm", at_m: 10.0 }
  expect filled(given, "cattle,hay,steel") == "cattle,hay,long+steel"

  given.dollies.truncate(2)
  expect filled(given, "cattle,hay,steel") == "steel can't be coupled behind hay"
}

test "a trailer that has a dolly's name is still a trailer" {
  expect filled(samples.yard([("steel", 1), ("hay", 1)]), "cattle,hay,steel")
    == "cattle,steel+hay,hay+steel"
}

test "a yard that runs out names the trailer that goes without" {
  given = samples.yard([("none", 0), ("long", 1)])
  expect filled(given, "cattle,hay,steel") == "the yard has no dolly left for steel"
  expect filled(given, "cattle,hay,long+steel") == "the yard has no dolly left for hay"
}

// Dollies that are alike but for these names and limits, and one of each.
fn with_limits(limits: [(fleet.Name, fleet.Mass?)]) -> Fleet {
  var given = samples.yard(limits.map(((name, _)) => (name, 1)))
  for index, (_, limit_kg) in limits { given.dollies[index].max_load_kg = limit_kg }
  given
}

// The hay puts nearly 9 t on its dolly, and the steel nearly 13 t.
test "a dolly that would be overloaded is passed over" {
  given = with_limits([("weak", 9000.0), ("a", none), ("b", none)])
  expect filled(given, "cattle,steel,hay") == "cattle,a+steel,weak+hay"
  expect filled(given, "cattle,hay,steel") == "cattle,weak+hay,a+steel"
}

test "a trailer gives up its first choice if one behind can't do without it" {
  given = with_limits([("strong", none), ("weak", 9000.0)])
  expect filled(given, "cattle,hay,steel") == "cattle,weak+hay,strong+steel"
}

// A nose-heavy dolly presses on the hay's tail, which takes weight off the hay's kingpin.
test "a dolly is passed over if it would leave the one ahead overloaded" {
  var given = with_limits([("weak", 8700.0), ("even", none), ("nose", none)])
  given.dollies[2].tare.at_m = 2.0
  expect filled(given, "cattle,weak+hay,steel") == "cattle,weak+hay,nose+steel"
  expect filled(given, "cattle,hay,steel") == "cattle,weak+hay,nose+steel"
}

test "a dolly that's exactly at its limit isn't passed over" {
  (limit_kg, chosen) = each((8835.0, "edge"), (8834.9, "b"))
  given = with_limits([("weak", 0.0), ("a", none), ("edge", limit_kg), ("b", none)])
  expect filled(given, "cattle,steel,hay") == "cattle,a+steel,{chosen}+hay"
}

test "a named dolly isn't moved to avoid an overload" {
  given = with_limits([("strong", none), ("weak", 9000.0)])
  overload = "dolly weak carries 12779 kg under steel, which is over its limit of 9000 kg"
  expect filled(given, "cattle,strong+hay,weak+steel") == overload
  expect filled(given, each("cattle,strong+hay,steel", "cattle,hay,weak+steel"))
    == "{overload}. That's in cattle,strong+hay,weak+steel,"
      + " and no other way to fill in the order avoids an overload"
}

type Pick = Int where 0 <= it <= 3
data RatedDolly { count: Pick, limit: Pick, nose: Pick }

// The limits are close to the three trailers' loads, so the dollies behind often decide.
fn yard_near_limits(stock: [RatedDolly]) -> Fleet {
  var given = samples.yard([("a", 0), ("b", 0), ("c", 0)])
  given.truck.hitch = fleet.Hitch { kind: :drawbar, size: "50mm", at_m: 7.0 }
  limits_kg: [fleet.Mass?; 4] = [none, 12_780.0, 11_700.0, 8800.0]
  for index, rated in stock {
    given.dollies[index].count = rated.count
    given.dollies[index].max_load_kg = limits_kg[rated.limit]
    given.dollies[index].hitch.at_m = 5.0 - 0.4 * F64(rated.nose)
  }

  given
}

test "a draft gets the first usable order that agrees with it, and is refused if none does" (
  stock: [RatedDolly; 3],
  has_lead: Bool,
) {
  var given = yard_near_limits(stock)
  if has_lead {
    given.trailers[hay].hitch = fleet.Hitch { kind: :fifth_wheel, size: "90mm", at_m: 9.5 }
  }

  permitted = samples.permitted(given)
  usable = permitted.filter(order => overloads.find(given, order) is none)
  for order in permitted {
    for left_out in 0..8 {
      var draft = copy order
      for place in 0..3 {
        if (left_out >> place) % 2 == 1 { draft[place].dolly = none }
      }

      expected = usable.first_where(other => samples.agrees(other, draft)) else {
        expect fill(given, draft) fails Refusal { .. }
        continue
      }

      spelled = spelling.spell(given, expected)
      expect filled(given, spelling.spell(given, draft)) == spelled
      expect filled(given, spelled) == spelled
    }
  }
}

// Twelve trailers, of which the last three are too heavy for all but the first few of 40 dollies.
test "a large yard is filled in, or refused, without trying all of its orders" {
  strong = each(2, 3)
  var given =
    with_limits(List.filled_by(40, at => ("d{at}", if at < strong { none } else { 9000.0 })))
  given.trailers = List.filled_by(12, at => fleet.Trailer {
    ..given.trailers[if at < 9 { hay } else { steel }],
    name: "t{at}",
  })

  draft = List.filled_by(12, trailer => Link { trailer, dolly: none })
  if strong == 2 {
    expect fill(given, draft) fails Refusal { .. }
  } else {
    expect fill(given, draft).filter_map(link => link.dolly) == [3, 4, 5, 6, 7, 8, 9, 10, 0, 1, 2]
  }
}
