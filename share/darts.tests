test "the way out prefers singles, and begins with its biggest dart" {
  expect way_out(1)?.join(" ") == "1"
  expect way_out(41)?.join(" ") == "20 20 1"
  expect way_out(100)?.join(" ") == "T20 20 20"
  expect way_out(170)?.join(" ") == "T20 T20 Bull"
}

pub fn points_of(name: Str) -> Int {
  if name == "Bull" { return 50 }
  if name.strip_prefix("T") is some(bed) { return 3 * points_of(bed) }
  if name.strip_prefix("D") is some(bed) { return 2 * points_of(bed) }
  name.to_int() else panic("not a dart")
}

test "a total is accepted just when some darts add up to it" {
  for number in -1..=200 {
    expect way_out(number)?.sum(name => points_of(name)) == Total.of(number)
  }
}

test "a way out on a double takes the fewest darts, and then prefers singles and trebles" {
  ways = [2, 3, 40, 41, 50, 61, 65, 100, 110, 125, 170].map(
    left => way_out_on_double(left)?.join(" ") else ""
  )
  expect ways == [
    "D1", "1 D1", "D20", "1 D20", "Bull", "T7 D20", "T9 D19", "T20 D20", "T20 Bull", "T20 T9 D19",
    "T20 T20 Bull",
  ]
  expect way_out_on_double(each(0, 1, 159, 171, 180)) is none
}

// How many darts a way takes, and how many of those that set it up aren't singles or trebles.
fn cost_of(set_up: [Text]) -> (Int, Int) {
  (set_up.size + 1, set_up.count(name => name.starts_with("D") or name is "25" | "Bull"))
}

test "no other way out on a double is better than the one that's suggested" {
  var names: List<Text> = ["25", "Bull"]
  for bed in 1..=20 { names += ["{bed}", "D{bed}", "T{bed}"] }
  var every_set_up: List<List<Text>> = [[]]
  for first in names {
    every_set_up.push([first])
    for second in names { every_set_up.push([first, second]) }
  }

  var least = Map<Int, (Int, Int)>()
  for set_up in every_set_up {
    (points, cost) = (set_up.sum(name => points_of(name)), cost_of(set_up))
    for last in names.filter(name => name.starts_with("D") or name == "Bull") {
      edit best = least.get_or_insert(points + points_of(last), cost)
      if cost < best { best = cost }
    }
  }

  for left in 0..=200 {
    expect way_out_on_double(left).map(way => cost_of(way[..way.size - 1])) == least.get(left)
  }
}
