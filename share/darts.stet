// What three darts can score.
import ./doubles { Double, possible_doubles }

// No three darts add up to one of these.
const impossible_totals = [163, 166, 169, 172, 173, 175, 176, 178, 179]

pub type Total = Int
  where 0 <= it <= 180 and not impossible_totals.has(it), "Three darts can't score that."

// `difficulty` is a rough guess at how hard each is to hit.
table Ring | prefix: Str | multiple: Int | difficulty: Int {
  single   | ""          | 1             | 2
  double   | "D"         | 2             | 7
  treble   | "T"         | 3             | 8
}

data Dart { name: Text, points: Int, difficulty: Int, is_single_or_treble: Bool = false }

fn all_darts() -> List<Dart> {
  var darts = List<Dart>()
  for ring in reverse Ring.all {
    for bed in reverse 1..=20 {
      darts.push(Dart {
        name: "{ring.prefix}{bed}",
        points: ring.multiple * bed,
        difficulty: ring.difficulty,
        is_single_or_treble: ring is not :double,
      })
    }
  }

  darts.push(Dart { name: "25", points: 25, difficulty: 9 })
  darts.push(Dart { name: "Bull", points: 50, difficulty: 12 })
  darts
}

const possible_darts = all_darts()

// Returns the easiest way to score exactly `left` in one turn. It needn't end on a double.
pub fn way_out(left: Int) -> List<Text>? { (try easiest_way(left, 3)).map(dart => dart.name) }

fn easiest_way(left: Int, in_hand: Int) -> List<Dart>? {
  claim terminates

  if left == 0 { return List<Dart>() }
  if left < 0 or left > 60 * in_hand { return none }
  var ways = List<List<Dart>>()
  for dart in possible_darts {
    // allow(deep-input): each call has one dart fewer in hand.
    var way = easiest_way(left - dart.points, in_hand - 1) else continue
    way.insert(0, dart)
    ways.push(way)
  }

  ways.min_by(way => way.sum(dart => dart.difficulty))
}

data DoubleOut { set_up: List<Dart>, double: Double }

// Returns a way to score exactly `left` in one turn that ends on a double, in the fewest darts.
// Of ways that are equally good, it takes the one with the highest double.
pub fn way_out_on_double(left: Int) -> List<Text>? {
  var ways = List<DoubleOut>()
  for double in reverse possible_doubles(left) {
    for set_up in set_ups(left - double.points()) { ways.push(DoubleOut { set_up, double }) }
  }

  best = try ways.min_by(
    way => (
      way.set_up.size,
      way.set_up.count(dart => not dart.is_single_or_treble),
      way.double is :bull,
      way.set_up.sum(dart => dart.difficulty),
    )
  )
  best.set_up.map(dart => dart.name) + [best.double.label()]
}

// Every way to score these points with at most two darts.
fn set_ups(points: Int) -> List<List<Dart>> {
  if points == 0 { return [[]] }
  var ways = List<List<Dart>>()
  for first in possible_darts {
    if first.points == points { ways.push([first]) }
    for second in possible_darts {
      if first.points + second.points == points { ways.push([first, second]) }
    }
  }

  ways
}
