// What three darts can score.

// No three darts add up to one of these.
const impossible_totals = [163, 166, 169, 172, 173, 175, 176, 178, 179]

pub type Total = Int
  where 0 <= it <= 180 and not impossible_totals.has(it), "Three darts can't score that."

// `difficulty` is a rough guess at how hard each is to hit.
table Ring | prefix: Str | multiple: Int | difficulty: Int {
  single   | ""          | 1             | 2
  double   | "D"         | 2             | 7
  treble   | "T"         | 3             | 8
}

data Dart { name: Text, points: Int, difficulty: Int }

fn all_darts() -> List<Dart> {
  var darts = List<Dart>()
  for ring in reverse Ring.all {
    for bed in reverse 1..=20 {
      darts.push(Dart {
        name: "{ring.prefix}{bed}",
        points: ring.multiple * bed,
        difficulty: ring.difficulty,
      })
    }
  }

  darts.push(Dart { name: "25", points: 25, difficulty: 9 })
  darts.push(Dart { name: "Bull", points: 50, difficulty: 12 })
  darts
}

const possible_darts = all_darts()

// Returns the easiest way to score exactly `left` in one turn. It needn't end on a double.
pub fn way_out(left: Int) -> List<Text>? { (try easiest_way(left, 3)).map(dart => dart.name) }

fn easiest_way(left: Int, in_hand: Int) -> List<Dart>? {
  claim terminates

  if left == 0 { return List<Dart>() }
  if left < 0 or left > 60 * in_hand { return none }
  var ways = List<List<Dart>>()
  for dart in possible_darts {
    // allow(deep-input): each call has one dart fewer in hand.
    var way = easiest_way(left - dart.points, in_hand - 1) else continue
    way.insert(0, dart)
    ways.push(way)
  }

  ways.min_by(way => way.sum(dart => dart.difficulty))
}
