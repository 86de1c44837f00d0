import ./samples

// Returns the order in full, or why it's refused.
fn filled(given: Fleet, typed: Str) -> Text {
  orders.spell(given, fill(given, orders.named(given, typed.split(',').list()))) catch e {
    e.message
  }
}

test "each trailer gets the first dolly that's left, from the front" {
  expect filled(samples.yard([("b", 2), ("a", 2)]), "cattle,hay,steel") == "cattle,b+hay,b+steel"
  expect filled(samples.yard([("none", 0), ("b", none), ("a", 2)]), "cattle,hay,steel")
    == "cattle,b+hay,a+steel"
}

test "a dolly that's named farther back isn't taken for a trailer ahead" {
  expect filled(samples.yard([("a", 1), ("b", 1)]), "cattle,hay,a+steel") == "cattle,b+hay,a+steel"
  expect filled(samples.yard([("a", 2), ("b", 1)]), "cattle,hay,a+steel") == "cattle,a+hay,a+steel"
}

test "a dolly has to fit at both ends, and a trailer that couples directly gets none" {
  var given = samples.yard([("eye", 2), ("plate", 2), ("long", 2)])
  given.dollies[0].eye = "40mm"
  given.dollies[1].hitch.size = "50mm"
  given.trailers[0].hitch = fleet.Hitch { kind: :fifth_wheel, size: "90mm", at_m: 10.0 }
  expect filled(given, "cattle,hay,steel") == "cattle,hay,long+steel"

  given.dollies.truncate(2)
  expect filled(given, "cattle,hay,steel") == "steel can't be coupled behind hay"
}

test "a trailer that has a dolly's name is still a trailer" {
  expect filled(samples.yard([("steel", 1), ("hay", 1)]), "cattle,hay,steel")
    == "cattle,steel+hay,hay+steel"
}

test "a yard that runs out names the trailer that goes without" {
  given = samples.yard([("none", 0), ("long", 1)])
  expect filled(given, "cattle,hay,steel") == "the yard has no dolly left for steel"
  expect filled(given, "cattle,hay,long+steel") == "the yard has no dolly left for hay"
}
