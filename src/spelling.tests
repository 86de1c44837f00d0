import ./samples { cattle, hay, steel, typed }

fn order_refusal(given: Fleet, spelled: Str) -> Text {
  _ = typed(given, spelled) catch e { return e.message }
  "accepted"
}

test "an order that's spelled out is checked" {
  var given = samples.triple()
  given.trailers[cattle].hitch = none
  expect typed(given, "hay,steel,cattle") == [
    Link { trailer: hay, dolly: none },
    Link { trailer: steel, dolly: 0 },
    Link { trailer: cattle, dolly: 0 },
  ]
  expect typed(given, "hay,steel") fails Refusal { message: "the order has to name all 3 trailers" }

  expect typed(given, "hay,hay,cattle") fails Refusal { message: "hay is in the order twice" }

  expect typed(given, "ore") fails Refusal { message: `there's no trailer named "ore"` }
  expect typed(given, "cattle,hay,steel") fails Refusal {
    message: "hay can't be coupled behind cattle",
  }
}

test "a trailer that doesn't fit the truck can't be named first" {
  var given = samples.triple()
  given.trailers[hay].kingpin = "50mm"
  expect typed(given, "hay,steel,cattle") fails Refusal {
    message: "hay can't be coupled behind the truck",
  }
}

test "a wrong dolly is refused by its name, and a trailer that none fits by its own" {
  var given = samples.yard([("long", none), ("spare", 0), ("eye", 2), ("plate", 2), ("hay", 1)])
  given.dollies[2].eye = "40mm"
  given.dollies[3].hitch.size = "50mm"
  given.trailers[hay].hitch = none
  (spelled, message) = each(
    ("cattle,long+steel,hay+hay", "accepted"),
    ("cattle,tri+steel", `there's no dolly named "tri"`),
    ("cattle,+steel", `there's no dolly named ""`),
    ("cattle,long+long+steel", `there's no dolly named "long+long"`),
    ("cattle,long+", `there's no trailer named ""`),
    ("cattle,long,steel", `there's no trailer named "long"`),
    ("cattle,long+cattle", "cattle is in the order twice"),
    ("cattle,eye+steel", "dolly eye doesn't fit between cattle and steel"),
    ("cattle,plate+steel", "dolly plate doesn't fit between cattle and steel"),
    ("hay,long+steel", "dolly long doesn't fit between hay and steel"),
    ("hay,steel", "steel can't be coupled behind hay"),
    ("cattle,long+steel,long+hay", "dolly long is used more often than its count of 1"),
    ("cattle,spare+steel", "dolly spare is used more often than its count of 0"),
    ("long+cattle", "cattle couples directly behind the truck, without dolly long"),
    ("cattle,steel", "the order has to name all 3 trailers"),
    ("cattle,steel,hay", "accepted"),
    ("cattle,long+steel", "the order has to name all 3 trailers"),
  )

  expect order_refusal(given, spelled) == message
}

test "without dolly names, a plus sign is just part of a wrong name" {
  expect order_refusal(samples.triple(), "cattle,long+hay,long+steel")
    == `there's no trailer named "long+hay"`
}
