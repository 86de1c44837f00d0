import ./samples { cattle, steel }

test "of several dollies that fit, the first is used" {
  var given = samples.triple()
  usual = given.dollies[0]
  wrong_eye = Dolly { ..usual, eye: "40mm" }
  wrong_plate = Dolly { ..usual, hitch: Hitch { ..usual.hitch, size: "50mm" } }
  long = Dolly { ..usual, axles_m: [6.0] }
  (first, second) = each((usual, long), (long, usual))
  given.dollies = [wrong_eye, wrong_plate, first, second]
  expect fitting_links(given, [Link { trailer: steel, dolly: none }], cattle)
    == [Link { trailer: cattle, dolly: 2 }]
}
