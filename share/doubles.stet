// The doubles, and what needing one does to a turn. The keypad and the server both go by this.

pub type Bed = Int where 1 <= it <= 20, "The doubles are D1 to D20, and the Bull."
pub type Double = bed(Bed) | bull

// What a player says of their last dart, when their total is just what they had left.
pub type Answer = hit(Double) | no_double

pub fn Answer.double(self) -> Double? {
  if self is :hit(double) { double } else { none }
}

pub fn Double.points(self) -> Int {
  if self is :bed(bed) { 2 * bed } else { 50 }
}

pub fn Double.label(self) -> Text {
  if self is :bed(bed) { "D{bed}" } else { "Bull" }
}

// No two darts add up to one of these.
const impossible_pairs = [103, 106, 109, 112, 113, 115, 116, 118, 119]

// Whether a turn with this total could have ended on this double.
pub fn Double.can_end(self, total: Int) -> Bool {
  claim result == three_darts_end_on(self, total)

  rest = total - @points()
  0 <= rest <= 120 and not impossible_pairs.has(rest)
}

pub fn possible_doubles(total: Int) -> List<Double> {
  claim every double: Double { result.has(double) == three_darts_end_on(double, total) }

  all_doubles = List.filled_by(20, i => Double.bed(i + 1)) + [Double.bull]
  all_doubles.filter(double => double.can_end(total))
}

// The doubles that a player has to choose from. If there are none, they aren't asked.
pub fn doubles_to_offer(left: Int, total: Int, needs_double: Bool) -> List<Double> {
  claim every double: Double {
    result.has(double) == (needs_double and total == left and three_darts_end_on(double, total))
  }

  if needs_double and total == left { possible_doubles(total) } else { [] }
}

pub type Bust = below_zero | leaves_one | no_double | no_possible_double

// Returns why a turn is bust, or none if it scores.
pub fn bust_of(left: Int, total: Int, needs_double: Bool, has_hit_double: Bool) -> Bust? {
  claim (result is not none)
    == (total > left
      or (needs_double and (total == left - 1 or (total == left and not has_hit_double))))

  if total > left { return :below_zero }
  if not needs_double { return none }
  if total == left - 1 { return :leaves_one }
  if total < left or has_hit_double { return none }
  if possible_doubles(total).is_empty() { :no_possible_double } else { :no_double }
}

// This goes by the board itself, so that a slip in the code above can't pass here.
pub spec fn three_darts_end_on(double: Double, total: Int) -> Bool {
  last = match double {
    :bed(bed) => bed + bed
    :bull => 50
  }

  any first in 0..=60 { is_one_dart(first) and is_one_dart(total - last - first) }
}

// A dart that misses, or isn't thrown, scores 0.
spec fn is_one_dart(points: Int) -> Bool {
  0 <= points <= 20
    or (0 <= points <= 40 and points % 2 == 0)
    or (0 <= points <= 60 and points % 3 == 0)
    or points == 25
    or points == 50
}
