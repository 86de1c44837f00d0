test "load transfer shows as the lowest whole percent that it doesn't exceed, up to 99" {
  whole = each(1..=99)
  lowest = (F64(whole - 1) / 100.0).nextafter(1.0)
  highest = F64(whole) / 100.0
  expect transfer_percent(each(lowest, (lowest + highest) / 2.0, highest)) == "{whole}%"
}

test "load transfer shows as 0% only if there's none, and as 100% only for a lift" {
  expect transfer_percent(0.0) == "0%"
  expect transfer_percent(each(F64(0.99).nextafter(1.0), 0.9999, F64(1).nextafter(0.0))) == ">99%"
  expect transfer_percent(1.0) == "100%"
}

test "grip used is rounded up too, and shows as >89% from there until it slides" {
  whole = each(0..=89)
  highest = F64(whole) / 100.0
  expect grip_percent(highest) == "{whole}%"
  expect grip_percent(highest.nextafter(1.0)) == if whole == 89 { ">89%" } else { "{whole + 1}%" }
}
