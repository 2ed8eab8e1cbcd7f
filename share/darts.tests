test "the way out prefers singles, and begins with its biggest dart" {
  expect way_out(1)?.join(" ") == "1"
  expect way_out(41)?.join(" ") == "20 20 1"
  expect way_out(100)?.join(" ") == "T20 20 20"
  expect way_out(170)?.join(" ") == "T20 T20 Bull"
}

fn points_of(name: Str) -> Int {
  if name == "Bull" { return 50 }
  if name.strip_prefix("T") is some(bed) { return 3 * points_of(bed) }
  if name.strip_prefix("D") is some(bed) { return 2 * points_of(bed) }
  name.to_int() else panic("not a dart")
}

test "a total is accepted just when some darts add up to it" {
  for number in -1..=200 {
    expect way_out(number)?.sum(name => points_of(name)) == Total.of(number)
  }
}
